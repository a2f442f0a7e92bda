// These need a layout, so they run in Chromium.
import test_tabs { BrowserTab, css }
import server/scenarios { TestClient, wait }
import /share/problem { Pick, Policy, Problem }
import ./account { joined }
import ./attempts
import ./classroom { Classroom }
import ./main { play }
import ./practice
import ./tutor/board { Board }
import ./tutor/policies { problem_of }

with scenarios, test_tabs

fn problem_with(count: Size, policy: Policy = :shortest_job) -> Problem {
  problem_of(policy, [(0, 5), (1, 3), (3, 2), (4, 1), (5, 1), (6, 1)][..count])
}

fn open_on_phone(student: TestClient, address: Str) -> BrowserTab {
  tab = student.open_tab(address)
  tab.resize(390, 800)
  tab
}

// All of it is between the bar at the top of a phone and the one at the bottom.
fn is_in_view(tab: BrowserTab, selector: Str) -> Bool {
  (box, header) = (tab.bounding_box(css(selector)), tab.bounding_box(css(".shell > header")))
  box.y >= max(0.0, header.y + header.height)
    and box.y + box.height <= tab.bounding_box(css(".shell nav")).y
}

test "on a phone, a student sees why she was wrong without scrolling" {
  count = each(3, 6)
  play(() => {
    room = Classroom()
    id = room.publish("Shortest", problem_with(count))
    tab = open_on_phone(room.enroll("ann"), "/exercises/{id}")
    for place, letter in ["A", "B"] {
      expect is_in_view(tab, ".choice.process-{place}")
      tab.tap("Run {letter}")
      wait(1s)
    }

    expect tab.has_text(css(".feedback"), "B was wrong at t = 1. A keeps the CPU")
    expect tab.has_text(css(".feedback"), "Uses shortest remaining time?")
    expect is_in_view(tab, ".feedback")
  })
}

// Answers every step, rightly and wrongly. Before some picks she has scrolled up to the timeline,
// or down to her earlier decisions.
fn expect_each_verdict_in_view(tab: BrowserTab, current: fn() -> Board) {
  while current().question is some(question) {
    step = current().decisions.size
    if step % 3 > 0 {
      tab.scroll_by(css(".question"), 0.0, if step % 3 == 1 { -999.0 } else { 999.0 })
    }

    pick = question.choices[step % question.choices.size]
    tab.tap(if pick is :idle { "Stay idle" } else { "Run {pick.label()}" })
    wait(1s)
    expect tab.has_text(css(".feedback"), current().decisions[step].reason)
    expect is_in_view(tab, ".feedback")
  }
}

test "each verdict in an exercise is in view, for two to six processes" {
  set_time_limit(3m)
  (count, policy) = (each(2..=6), each(Policy.shortest_remaining, Policy.round_robin))
  play(() => {
    room = Classroom()
    (ann, id) = (room.enroll("ann"), room.publish("Quiz", problem_with(count, policy)))
    tab = open_on_phone(ann, "/exercises/{id}")
    expect_each_verdict_in_view(tab, () => ann.send(Server.attempts.mine(id)).board)
  })
}

test "each verdict in practice is in view, under every policy" {
  set_time_limit(3m)
  play(() => {
    ann = joined("ann")
    for policy in Policy.all {
      ann.send(Server.practice.start(policy))
      tab = open_on_phone(ann, "/practice")
      expect_each_verdict_in_view(tab, () => (ann.send(Server.practice.current()) else never).board)
      tab.close()
    }
  })
}
