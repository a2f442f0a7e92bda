// These need a layout, so they run in Chromium.
import calls { Edit }
import test_tabs { BoundingBox, BrowserTab, css }
import server/scenarios { TestClient, becomes_true, wait }
import /share/problem { Pick, Policy, Problem }
import ./account { joined }
import ./classroom { Classroom, answer_all, board_of, button_for, practice_board }
import ./exercises { Details }
import ./main { play }
import ./practice
import ./tutor/board { Board }
import ./tutor/policies { problem_of }

with scenarios, test_tabs

fn problem_with(count: Size, policy: Policy = :shortest_job) -> Problem {
  problem_of(policy, [(0, 5), (1, 3), (3, 2), (4, 1), (5, 1), (6, 1)][..count])
}

fn open_on_phone(student: TestClient, address: Str) -> BrowserTab {
  tab = student.open_tab(address)
  tab.resize(390, 800)
  tab
}

// All of it is between the bar at the top of a phone and the one at the bottom.
fn is_in_view(tab: BrowserTab, selector: Str) -> Bool {
  (box, header) = (tab.bounding_box(css(selector)), tab.bounding_box(css(".shell > header")))
  box.y >= max(0.0, header.y + header.height)
    and box.y + box.height <= tab.bounding_box(css(".shell nav")).y
}

test "on a phone, a student sees why she was wrong without scrolling" {
  set_time_limit(3m)
  count = each(3, 6)
  play(() => {
    room = Classroom()
    id = room.publish("Shortest", problem_with(count))
    tab = open_on_phone(room.enroll("ann"), "/exercises/{id}")
    for place, letter in ["A", "B"] {
      expect is_in_view(tab, ".choice.process-{place}")
      tab.tap("Run {letter}")
      wait(1s)
    }

    expect tab.has_text(css(".feedback"), "B was wrong at t = 1. A keeps the CPU")
    expect tab.has_text(css(".feedback"), "Uses shortest remaining time?")
    expect is_in_view(tab, ".feedback")
  })
}

// Answers every step, rightly and wrongly. Before some picks she has scrolled up to the timeline,
// or down to her earlier decisions.
fn expect_each_verdict_in_view(tab: BrowserTab, current: fn() -> Board) {
  while current().question is some(question) {
    step = current().decisions.size
    if step % 3 > 0 {
      tab.scroll_by(css(".question"), 0.0, if step % 3 == 1 { -999.0 } else { 999.0 })
    }

    pick = question.choices[step % question.choices.size]
    tab.tap(button_for(pick))
    wait(1s)
    expect tab.has_text(css(".feedback"), current().decisions[step].reason)
    expect is_in_view(tab, ".feedback")
  }
}

test "each verdict in an exercise is in view, for two to six processes" {
  set_time_limit(3m)
  (count, policy) = (each(2..=6), each(Policy.shortest_remaining, Policy.round_robin))
  play(() => {
    room = Classroom()
    (ann, id) = (room.enroll("ann"), room.publish("Quiz", problem_with(count, policy)))
    tab = open_on_phone(ann, "/exercises/{id}")
    expect_each_verdict_in_view(tab, () => board_of(ann, id))
  })
}

test "each verdict in practice is in view, under every policy" {
  set_time_limit(3m)
  play(() => {
    ann = joined("ann")
    for policy in Policy.all {
      ann.send(Server.practice.start(policy))
      tab = open_on_phone(ann, "/practice")
      expect_each_verdict_in_view(tab, () => practice_board(ann))
      tab.close()
    }
  })
}

test "the last verdict is in view, though the choices above it have gone" {
  set_time_limit(3m)

  // She has scrolled her pick to just below the top bar, or just above the bottom one.
  (target, top) = (each("Run B", "Stay idle"), each(60.0, 640.0))
  play(() => {
    room = Classroom()
    (ann, id) = (room.enroll("ann"), room.publish("Shortest", problem_with(6)))
    answer_all(ann, id, "AAAADEFC")
    tab = open_on_phone(ann, "/exercises/{id}")
    tab.scroll_by(css("h1"), 0.0, tab.bounding_box(target).y - top)
    tab.tap(target)
    wait(1s)
    expect tab.count(css(".choice")) == 0 and is_in_view(tab, ".feedback")
  })
}

// The tap lands on whatever has moved under her finger since the box was measured.
fn tap_where(tab: BrowserTab, box: BoundingBox) {
  page = tab.bounding_box(css("body"))
  (x, y) = (box.x + box.width / 2.0, box.y + box.height / 2.0)
  tab.finger_down(css("body"), x - page.x, y - page.y)
  tab.finger_up()
}

fn is_notice_in_view(tab: BrowserTab) -> Bool {
  notice = tab.bounding_box(css("[role=alert]", showing: "came too soon"))
  notice.y >= 0.0 and notice.y + notice.height <= tab.bounding_box(css(".feedback")).y
}

test "a double tap answers one step, though the first tap scrolls the page" {
  set_time_limit(3m)
  (count, pause) = (each(3, 6), each(0ms, 100ms))
  play(() => {
    room = Classroom()
    (ann, id) = (room.enroll("ann"), room.publish("Shortest", problem_with(count)))
    tab = open_on_phone(ann, "/exercises/{id}")
    (button, began) = (tab.bounding_box("Run A"), Clock.now())
    tab.tap("Run A")
    wait(pause)

    tap_where(tab, button)
    expect Clock.now() - began < 500ms  // After a longer pause, the test's browser puts it off.
    wait(1s)
    expect tab.is_visible("1 / 1 so far") and is_in_view(tab, ".feedback")
    expect is_notice_in_view(tab)
  })
}

test "after a double tap, picks wait for the notice, and dismissing it answers no step" {
  set_time_limit(3m)
  play(() => {
    room = Classroom()
    (bo, id) = (room.enroll("bo"), room.publish("Shortest"))
    tab = open_on_phone(bo, "/exercises/{id}")
    button = tab.bounding_box("Run A")
    for _ in 0..2 { tap_where(tab, button) }
    wait(3s)
    tab.tap("Run C")
    wait(1s)
    expect tab.is_visible("1 / 1 so far") and is_in_view(tab, ".feedback")
    expect is_notice_in_view(tab)

    dismiss = tab.bounding_box("Dismiss")
    for _ in 0..2 { tap_where(tab, dismiss) }
    wait(1s)
    expect tab.is_visible("1 / 1 so far") and not tab.is_visible("Dismiss")
    for letter in "AACB".chars {
      tab.tap("Run {letter}")
      wait(1s)
    }

    expect tab.is_visible("5 / 5 final mark")
  })
}

test "wherever she has scrolled to, tapping on where the choices were leaves the notice up" {
  set_time_limit(3m)
  (count, top) = (each(3, 6), each(56.0, 640.0))
  play(() => {
    room = Classroom()
    given = problem_of(:first_come, [(0, 2), (2, 2), (4, 2), (6, 2), (8, 2), (10, 2)][..count])
    tab = open_on_phone(room.enroll("ann"), "/exercises/{room.publish("Quick", given)}")
    tab.scroll_by(css("h1"), 0.0, tab.bounding_box("Run A").y - top)
    row = tab.bounding_boxes(css(".choice"))
    tap_where(tab, row[0])
    for place in [0, 1, 2, 2] {
      tap_where(tab, row[place])
      wait(300ms)
    }

    expect tab.is_visible("1 / 1 so far") and is_in_view(tab, ".feedback")
    expect is_notice_in_view(tab)
  })
}

test "if her instructor's change moves a choice as she clicks, her next pick isn't taken for it" {
  set_time_limit(3m)
  play(() => {
    room = Classroom()
    id = room.publish("Shortest")
    tab = room.enroll("ann").open_tab("/exercises/{id}")
    (button, was) = (tab.bounding_box("Run A"), room.exercise(id).details)
    page = tab.bounding_box(css("body"))
    tab.point_at(css("body"), button.x + 20.0 - page.x, button.y + button.height + 5.0 - page.y)

    // The line that gives the due date pushes the choices down, under her pointer.
    due = Moment.checked_from_ms(Clock.now().ms() + 3_600_000)
    _ = room.ida.send(Server.exercises.update(id, Edit.of(was, Details { ..was, due })))
    expect becomes_true(3s, () => tab.bounding_box("Run A").y > button.y)
    tab.pointer_down()
    tab.pointer_up()
    wait(1s)
    tab.press("b")
    expect tab.count(css(".score")) == 0 and tab.has_text(css(".hold"), "may not have been saved")
  })
}
