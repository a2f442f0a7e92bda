// Each verdict is in view on a phone. These need a layout, so they run in Chromium.
import test_tabs { BrowserTab, css }
import server/scenarios { TestClient, wait }
import /share/problem { Policy, Problem }
import ./account { joined }
import ./classroom { Classroom, answer_all, board_of, button_for, practice_board }
import ./main { play }
import ./practice
import ./tutor/board { Board }
import ./tutor/policies { problem_of }

with scenarios, test_tabs

pub fn problem_with(count: Size, policy: Policy = :shortest_job) -> Problem {
  problem_of(policy, [(0, 5), (1, 3), (3, 2), (4, 1), (5, 1), (6, 1)][..count])
}

pub fn open_on_phone(student: TestClient, address: Str) -> BrowserTab {
  tab = student.open_tab(address)
  tab.resize(390, 800)
  tab
}

// All of it is between the bar at the top of a phone and the one at the bottom.
pub fn is_in_view(tab: BrowserTab, selector: Str) -> Bool {
  (box, header) = (tab.bounding_box(css(selector)), tab.bounding_box(css(".shell > header")))
  box.y >= max(0.0, header.y + header.height)
    and box.y + box.height <= tab.bounding_box(css(".shell nav")).y
}

test "on a phone, a student sees why she was wrong without scrolling" {
  set_time_limit(3m)
  count = each(3, 6)
  play(() => {
    room = Classroom()
    id = room.publish("Shortest", problem_with(count))
    tab = open_on_phone(room.enroll("ann"), "/exercises/{id}")
    for place, letter in ["A", "B"] {
      expect is_in_view(tab, ".choice.process-{place}")
      tab.tap("Run {letter}")
      wait(1s)
    }

    expect tab.has_text(css(".feedback"), "B was wrong at t = 1. A keeps the CPU")
    expect tab.has_text(css(".feedback"), "Uses shortest remaining time?")
    expect is_in_view(tab, ".feedback")
  })
}

// Answers every step, rightly and wrongly. Before some picks she has scrolled up to the timeline,
// or down to her earlier decisions.
fn expect_each_verdict_in_view(tab: BrowserTab, current: fn() -> Board) {
  while current().question is some(question) {
    step = current().decisions.size
    if step % 3 > 0 {
      tab.scroll_by(css(".question"), 0.0, if step % 3 == 1 { -999.0 } else { 999.0 })
    }

    pick = question.choices[step % question.choices.size]
    tab.tap(button_for(pick))
    wait(1s)
    expect tab.has_text(css(".feedback"), current().decisions[step].reason)
    expect is_in_view(tab, ".feedback")
  }
}

test "each verdict in an exercise is in view, for two to six processes" {
  set_time_limit(3m)
  (count, policy) = (each(2..=6), each(Policy.shortest_remaining, Policy.round_robin))
  play(() => {
    room = Classroom()
    (ann, id) = (room.enroll("ann"), room.publish("Quiz", problem_with(count, policy)))
    tab = open_on_phone(ann, "/exercises/{id}")
    expect_each_verdict_in_view(tab, () => board_of(ann, id))
  })
}

test "each verdict in practice is in view, under every policy" {
  set_time_limit(3m)
  play(() => {
    ann = joined("ann")
    for policy in Policy.all {
      ann.send(Server.practice.start(policy))
      tab = open_on_phone(ann, "/practice")
      expect_each_verdict_in_view(tab, () => practice_board(ann))
      tab.close()
    }
  })
}

test "the last verdict is in view, though the choices above it have gone" {
  set_time_limit(3m)

  // She has scrolled her pick to just below the top bar, or just above the bottom one.
  (target, top) = (each("Run B", "Stay idle"), each(60.0, 640.0))
  play(() => {
    room = Classroom()
    (ann, id) = (room.enroll("ann"), room.publish("Shortest", problem_with(6)))
    answer_all(ann, id, "AAAADEFC")
    tab = open_on_phone(ann, "/exercises/{id}")
    tab.scroll_by(css("h1"), 0.0, tab.bounding_box(target).y - top)
    tab.tap(target)
    wait(1s)
    expect tab.count(css(".choice")) == 0 and is_in_view(tab, ".feedback")
  })
}
