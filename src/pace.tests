// Picks that come faster than the page can take them.
import test_tabs { BrowserTab, css }
import server/scenarios { wait }
import /share/problem { Pick, Problem }
import ./classroom { Classroom }
import ./main { play }
import ./tutor/policies { picks_of, problem_of }

with scenarios, test_tabs

// Its right picks are A, B and C.
fn quick() -> Problem { problem_of(:first_come, [(0, 2), (2, 2), (4, 2)]) }

type Input = key | click

fn make_pick(tab: BrowserTab, pick: Pick, input: Input) {
  match input {
    :key => tab.press(pick.label().first_bytes(1).lower_ascii())
    :click => tab.click(if pick is :idle { "Stay idle" } else { "Run {pick.label()}" })
  }
}

fn has_notice(tab: BrowserTab) -> Bool { tab.has_text(css("[role=alert]"), "came too soon") }

test "after a pick that came too soon, she's told, and carries on to full marks" {
  input = each(Input.key, Input.click)
  (gaps, reply) =
    each(([300ms, 300ms, 0s], 0s), ([100ms, 3s, 0s], 0s), ([1200ms, 1200ms, 0s], 1500ms))

  play(() => {
    room = Classroom()
    tab = room.enroll("ann").open_tab("/exercises/{room.publish("Quick", quick())}")
    if reply > 0s { tab.set_network(:late_reply(reply)) }
    for i, pick in picks_of("ABC") {
      make_pick(tab, pick, input)
      wait(gaps[i])
    }

    wait(2s)
    expect tab.texts(css(".score")) == ["1 / 1 so far"] and has_notice(tab)
    if input == :key { tab.press("escape") } else { tab.click("Dismiss") }
    for pick in picks_of("BC") {
      make_pick(tab, pick, input)
      wait(1s)
    }

    expect tab.is_visible("3 / 3 final mark") and not has_notice(tab)
    expect tab.count(css(".finding")) == 0
  })
}
