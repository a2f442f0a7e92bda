// Picks that come faster than the page can take them, or that get lost on their way.
import calls { Edit }
import test_tabs { BoundingBox, BrowserTab, css }
import server/scenarios { becomes_true, wait }
import /share/problem { Pick, Problem }
import ./classroom {
  Classroom, Input, board_of, make_picks, picks_on, practice_board, shortest_first,
}
import ./exercises { Details }
import ./feedback { is_in_view, open_on_phone, problem_with }
import ./main { play }
import ./practice
import ./tutor/marking
import ./tutor/policies { picks_of, problem_of }

with scenarios, test_tabs

// Its right picks are A, B and C.
fn quick() -> Problem { problem_of(:first_come, [(0, 2), (2, 2), (4, 2)]) }

fn has_notice(tab: BrowserTab) -> Bool {
  tab.count(css("[role=alert]"), showing: "came too soon") > 0
}

// ## Too soon

test "keys answer too, and a double press answers only one step" {
  play(() => {
    room = Classroom()
    (ann, id) = (room.enroll("ann"), room.publish("Warm-up"))
    tab = ann.open_tab("/exercises/{id}")
    tab.press("a")
    tab.press("a")
    wait(1s)
    tab.press("escape")
    tab.press("i")
    wait(1s)
    tab.double_click("Run A")
    wait(1s)
    tab.press("escape")

    // The button that has the focus is now disabled.
    tab.press("c")
    expect picks_on(board_of(ann, id)) == picks_of("A-AC")
  })
}

test "after a pick that came too soon, she's told, and carries on to full marks" {
  input = each(Input.key, Input.click)
  (gaps, reply) =
    each(([300ms, 300ms, 0s], 0s), ([100ms, 3s, 0s], 0s), ([1200ms, 1200ms, 0s], 1500ms))

  play(() => {
    room = Classroom()
    tab = room.enroll("ann").open_tab("/exercises/{room.publish("Quick", quick())}")
    if reply > 0s { tab.set_network(:late_reply(reply)) }
    for i, pick in picks_of("ABC") { make_picks(tab, [pick], input, gaps[i]) }
    wait(2s)
    expect tab.texts(css(".score")) == ["1 / 1 so far"] and has_notice(tab)
    if input == :key { tab.press("escape") } else { tab.click("Dismiss") }
    make_picks(tab, picks_of("BC"), input)
    expect tab.is_visible("3 / 3 final mark") and not has_notice(tab)
    expect tab.count(css(".finding")) == 0
  })
}

test "a student who picks a second apart sees no notice, and one who is quicker has no slip" {
  (input, gap) = (each(Input.key, Input.click), each(400ms, 1s))
  play(() => {
    room = Classroom()
    tab = room.enroll("cy").open_tab("/exercises/{room.publish("Shortest")}")
    make_picks(tab, picks_of("AAACB"), input, gap)
    expect has_notice(tab) == (gap < 1s)
    expect tab.is_visible(if gap < 1s { "1 / 1 so far" } else { "5 / 5 final mark" })
  })
}

test "a double press raises the notice, even if it finishes its process, and no pick dismisses it" {
  play(() => {
    room = Classroom()
    tab = room.enroll("ann").open_tab("/exercises/{room.publish("Quick", quick())}")
    for _ in 0..2 { tab.press("a") }
    wait(1s)

    // Enter and Space pick whichever choice has the focus.
    tab.focus("Run B")
    for key in ["b", "enter", "space", "enter", "i"] {
      tab.press(key)
      wait(1s)
    }

    expect has_notice(tab) and tab.is_visible("1 / 1 so far")
    tab.press_in("Dismiss", "enter")
    tab.press("b")
    expect not has_notice(tab) and tab.is_visible("2 / 2 so far")
  })
}

test "a second click on a choice that's still being saved is reported too" {
  play(() => {
    room = Classroom()
    tab = room.enroll("ann").open_tab("/exercises/{room.publish("Shortest")}")
    tab.set_network(:late_reply(1500ms))
    make_picks(tab, picks_of("AAACB"), :click, 1200ms)
    expect has_notice(tab) and tab.is_visible("1 / 1 so far")
  })
}

// ## On a bad network

test "a pick counts once, whatever the network does" {
  play(() => {
    room = Classroom()
    tab = room.enroll("ann").open_tab("/exercises/{room.publish("Warm-up")}")
    tab.set_network(each(:lost_request(1), :lost_reply(1), :repeat(5s)))
    tab.click("Run A")
    wait(20s)
    expect tab.is_visible("1 / 1 so far") and not tab.has_text(css("body"), "already answered")
  })
}

test "after a pick that may not have been saved, none counts until she dismisses the notice" {
  play(() => {
    room = Classroom()
    (bo, id) = (room.enroll("bo"), room.publish("Shortest"))
    tab = bo.open_tab("/exercises/{id}")
    tab.set_network(:offline)
    tab.click("Run A")
    wait(45s)
    tab.set_network(:ok)
    expect tab.is_visible("Your last pick may not have been saved.")
    tab.click("Run A")
    wait(1s)
    expect board_of(bo, id).decisions.is_empty()

    tab.press("escape")
    tab.click("Run A")
    expect tab.is_visible("1 / 1 so far") and not tab.is_visible("Dismiss")
  })
}

type Tenths = Int where 0 <= it <= 16
type Network = fast | late_request | late_reply | lost_reply | outage

// How one pick is made, what becomes of its request, and how long she then pauses.
data Beat { input: Input, network: Network, pause: Tenths }

fn pick_on_beat(tab: BrowserTab, pick: Pick, beat: Beat) {
  match beat.network {
    :fast => {}
    :late_request => tab.set_network(:late_request(700ms), optional: true)
    :late_reply => tab.set_network(:late_reply(1500ms), optional: true)
    :lost_reply => tab.set_network(:lost_reply(1), optional: true)
    :outage => tab.set_network(:offline, optional: true)
  }

  make_picks(tab, [pick], beat.input, pause: 0s)
  if beat.network == :outage {
    wait(45s)  // The page gives up after 30 seconds.
    tab.set_network(:ok)
  }

  wait(100ms * beat.pause)
}

test "right picks never cost a mark, at any pace, and none is lost without a notice" (
  is_practice: Bool,
  beats: [Beat; 5],
) {
  set_time_limit(5m)
  play(() => {
    room = Classroom()
    ann = room.enroll("ann")
    id = room.publish("Shortest")
    if is_practice { ann.send(Server.practice.start(:shortest_remaining)) }
    tab = ann.open_tab(if is_practice { "/practice" } else { "/exercises/{id}" })
    given = if is_practice { practice_board(ann).problem } else { shortest_first() }
    right = marking.solution(given).steps.map(step => step.ran)

    // She doesn't look at the screen.
    for i, beat in beats { pick_on_beat(tab, right[i], beat) }
    wait(10s)
    saved = picks_on(if is_practice { practice_board(ann) } else { board_of(ann, id) })
    expect saved.size <= beats.size and saved == right[..saved.size]

    tab.set_network(:ok)
    if saved.size < beats.size { expect tab.is_visible("Dismiss") }
    tab.press("escape")
    for pick in right[saved.size..] {
      make_picks(tab, [pick])
      expect not has_notice(tab)
    }

    expect tab.is_visible("{right.size} / {right.size} final mark")
  })
}

// ## When the choices move

// These need a layout, so they run in Chromium.

// The tap lands on whatever has moved under her finger since the box was measured.
fn tap_where(tab: BrowserTab, box: BoundingBox) {
  page = tab.bounding_box(css("body"))
  (x, y) = (box.x + box.width / 2.0, box.y + box.height / 2.0)
  tab.finger_down(css("body"), x - page.x, y - page.y)
  tab.finger_up()
}

fn is_notice_in_view(tab: BrowserTab) -> Bool {
  notice = tab.bounding_box(css("[role=alert]", showing: "came too soon"))
  notice.y >= 0.0 and notice.y + notice.height <= tab.bounding_box(css(".feedback")).y
}

test "a double tap answers one step, though the first tap scrolls the page" {
  set_time_limit(3m)
  (count, pause) = (each(3, 6), each(0ms, 100ms))
  play(() => {
    room = Classroom()
    (ann, id) = (room.enroll("ann"), room.publish("Shortest", problem_with(count)))
    tab = open_on_phone(ann, "/exercises/{id}")
    (button, began) = (tab.bounding_box("Run A"), Clock.now())
    tab.tap("Run A")
    wait(pause)

    tap_where(tab, button)
    expect Clock.now() - began < 500ms  // After a longer pause, the test's browser puts it off.
    wait(1s)
    expect tab.is_visible("1 / 1 so far") and is_in_view(tab, ".feedback")
    expect is_notice_in_view(tab)
  })
}

test "after a double tap, picks wait for the notice, and dismissing it answers no step" {
  set_time_limit(3m)
  play(() => {
    room = Classroom()
    (bo, id) = (room.enroll("bo"), room.publish("Shortest"))
    tab = open_on_phone(bo, "/exercises/{id}")
    button = tab.bounding_box("Run A")
    for _ in 0..2 { tap_where(tab, button) }
    wait(3s)
    tab.tap("Run C")
    wait(1s)
    expect tab.is_visible("1 / 1 so far") and is_in_view(tab, ".feedback")
    expect is_notice_in_view(tab)

    dismiss = tab.bounding_box("Dismiss")
    for _ in 0..2 { tap_where(tab, dismiss) }
    wait(1s)
    expect tab.is_visible("1 / 1 so far") and not tab.is_visible("Dismiss")
    for letter in "AACB".chars {
      tab.tap("Run {letter}")
      wait(1s)
    }

    expect tab.is_visible("5 / 5 final mark")
  })
}

test "wherever she has scrolled to, tapping on where the choices were leaves the notice up" {
  set_time_limit(3m)
  (count, top) = (each(3, 6), each(56.0, 640.0))
  play(() => {
    room = Classroom()
    given = problem_of(:first_come, [(0, 2), (2, 2), (4, 2), (6, 2), (8, 2), (10, 2)][..count])
    tab = open_on_phone(room.enroll("ann"), "/exercises/{room.publish("Quick", given)}")
    tab.scroll_by(css("h1"), 0.0, tab.bounding_box("Run A").y - top)
    row = tab.bounding_boxes(css(".choice"))
    tap_where(tab, row[0])
    for place in [0, 1, 2, 2] {
      tap_where(tab, row[place])
      wait(300ms)
    }

    expect tab.is_visible("1 / 1 so far") and is_in_view(tab, ".feedback")
    expect is_notice_in_view(tab)
  })
}

test "if her instructor's change moves a choice as she clicks, her next pick isn't taken for it" {
  set_time_limit(3m)
  play(() => {
    room = Classroom()
    id = room.publish("Shortest")
    tab = room.enroll("ann").open_tab("/exercises/{id}")
    (button, was) = (tab.bounding_box("Run A"), room.exercise(id).details)
    page = tab.bounding_box(css("body"))
    tab.point_at(css("body"), button.x + 20.0 - page.x, button.y + button.height + 5.0 - page.y)

    // The line that gives the due date pushes the choices down, under her pointer.
    due = Moment.checked_from_ms(Clock.now().ms() + 3_600_000)
    _ = room.ida.send(Server.exercises.update(id, Edit.of(was, Details { ..was, due })))
    expect becomes_true(3s, () => tab.bounding_box("Run A").y > button.y)
    tab.pointer_down()
    tab.pointer_up()
    wait(1s)
    tab.press("b")
    expect tab.count(css(".score")) == 0 and tab.has_text(css(".hold"), "may not have been saved")
  })
}
