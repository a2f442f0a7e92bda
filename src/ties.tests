// How the app settles a round-robin tie, from the editor's solution to the marks.
import test_tabs { css }
import server/scenarios { TestClient, anonymous, checkpoint }
import /share/problem { Problem }
import ./account { joined, mailed_code, signed_in }
import ./authoring
import ./classroom { Classroom, answer_all, board_of, practice_board }
import ./examples
import ./main { play, play_on }
import ./practice
import ./reset
import ./tutor/board { Board }
import ./tutor/marking { textbook_chart }
import ./tutor/policies { old_turns, picks_of, problem_of }

with scenarios

fn meet() -> Problem { problem_of(:round_robin, [(0, 4), (2, 3)]) }

const old_order_note = "This was set before round robin put the newcomer first"

// What ran from each decision, such as "A0 B2".
fn timeline(shown: Board) -> Text {
  shown.decisions.map(it => "{it.ran.label()}{it.start}").join(" ")
}

fn units(shown: Board) -> List<problem.Pick> {
  shown.decisions.flat_map(it => List.filled(it.until - it.start, it.ran))
}

fn Classroom.solution(self, given: Problem) -> Board {
  @ida.send(Server.authoring.preview(given)).solution
}

test "the editor puts the newcomer first, and either side of the tie earns the whole worth"
    with test_tabs {
  play(() => {
    room = Classroom()
    id = room.publish("Meet", meet())
    tab = room.ida.open_tab("/exercises/{id}/edit")
    expect tab.texts(css(".cpu .bar .sr-only"))
      == ["A, 0 to 2", "B, 2 to 4", "A, 4 to 6", "B, 6 to 7"]
    expect not tab.has_text(css("main"), old_order_note)

    (ann, bo, cy) = (room.enroll("ann"), room.enroll("bo"), room.enroll("cy"))
    answer_all(ann, id, "ABAB")
    answer_all(bo, id, "AAB")
    expect timeline(board_of(bo, id)) == "A0 A2 B4" and board_of(bo, id).findings.is_empty()

    answer_all(cy, id, "A")
    hers = cy.open_tab("/exercises/{id}")
    hers.click("Stay idle")
    expect hers.has_text(css("#verdict"), "A and B tie for the longest wait, so each is right")
    expect hers.texts(css(".cpu .bar .sr-only")) == ["A, 0 to 2", "B, 2 to 4"]
    answer_all(cy, id, "AB")

    tab.visit("/teach/{room.id}?tab=marks")
    expect tab.texts(css("tr > *")).chunks(4).map(row => row.join(" | ")) == [
      "Student | Email | Total | Meet (worth 4)",
      "ann | ann@example.com | 100% | 4 / 4",
      "bo | bo@example.com | 100% | 3 / 3",
      "cy | cy@example.com | 75% | 3 / 4",
    ]
  })
}

test "the newcomer is also first when the two compete later" {
  play(() => {
    room = Classroom()
    queue = problem_of(:round_robin, [(0, 4), (1, 2), (2, 2)])
    expect timeline(room.solution(queue)) == "A0 A1 B2 C4 A6"

    (id, ann, bo) = (room.publish("Queue", queue), room.enroll("ann"), room.enroll("bo"))
    answer_all(ann, id, "AABAC")
    expect board_of(ann, id).mark == marking.Mark { right: 5, answered: 5, is_done: true }
    answer_all(bo, id, "AAB-")
    expect timeline(board_of(bo, id)) == "A0 A1 B2 C4"
  })
}

test "tied newcomers go by letter, and under other policies the running process carries on" {
  play(() => {
    room = Classroom()
    expect timeline(room.solution(problem_of(:round_robin, [(2, 1), (0, 3), (2, 1)])))
      == "B0 A2 C3 B4"
    expect timeline(room.solution(problem_of(:shortest_remaining, [(0, 4), (2, 2)]))) == "A0 A2 B4"
  })
}

test "round robin's worked example has the timeline that was worked out by hand" {
  play(() => {
    expect timeline(joined("ann").send(Server.examples.list())[3])
      == "A0 A1 B2 B3 A4 A5 C6 B7 D9 A11 D13 A14"
  })
}

test "each version's solution is as long as the pattern's, and puts newcomers first" {
  set_time_limit(3m)
  play(() => {
    room = Classroom()
    five = problem_of(:round_robin, [(0, 3), (2, 6), (4, 4), (6, 5), (8, 2)], quantum: 1)
    steps = room.solution(five).decisions
    expect steps.size == 18
    expect picks_of("ABCDE").map(pick => steps.last_where(it => it.ran == pick)?.until else 0)
      == [4, 18, 17, 20, 15]

    all = room.versions(room.publish("Five", five, has_versions: true))
    expect all.size == 20
    for version in all {
      shown = room.solution(version)
      expect shown.decisions.size == 18 and units(shown) == textbook_chart(version)
    }
  })
}

test "the old order isn't a setting that a caller can ask for" {
  play(() => {
    room = Classroom()
    id = room.publish("Meet", old_turns([(0, 4), (2, 3)]))
    expect room.exercise(id).details.problem == meet()
  })
}

test "in practice, a slip at a tie is corrected to the newcomer" {
  set_time_limit(2m)
  play(() => {
    ann = joined("ann")
    var with_ties = 0
    for number in 1..=20 {
      ann.send(Server.practice.start(:round_robin))
      given = practice_board(ann).problem
      for step in 0..marking.steps_in(given) {
        ann.send(Server.practice.answer(number, step, :idle))
      }

      expect units(practice_board(ann)) == textbook_chart(given)

      older = marking.solution(Problem { ..given, tie_order: :running_first })
      if marking.chart_of(older) != textbook_chart(given) { with_ties += 1 }
    }

    expect with_ties > 0
  })
}

// ## Older data

// test/data_before_newcomers.py says what's in these, and checks the marks.
const saved_0: [u8] = embed "../test/samples/before_newcomers/state.0"
const saved_1: [u8] = embed "../test/samples/before_newcomers/state.1"
const saved_end: [u8] = embed "../test/samples/before_newcomers/state.end"
const saved_repeats: [u8] = embed "../test/samples/before_newcomers/state.repeats"

test "an instructor is told which solutions have the old order, and how to renew a draft"
    with test_tabs {
  set_time_limit(3m)
  files: [(Str, [u8])] = [
    ("data/state.0", saved_0),
    ("data/state.1", saved_1),
    ("data/state.end", saved_end),
    ("data/state.repeats", saved_repeats),
  ]

  play_on(files, () => {
    // A scene's fast hashes don't match a password that the real server saved.
    since = checkpoint()
    anonymous().send(Server.reset.send_link("admin@example.com"))
    _ = anonymous().send(Server.reset.set_password(mailed_code("admin", since), "a-password"))
    tab = signed_in("admin").open_tab("/")
    tab.click(css("a", showing: "Systems"))
    tab.click("Results of Meet")
    expect tab.texts(css(".cpu .bar .sr-only")) == ["A, 0 to 4", "B, 4 to 7"]
    expect tab.has_text(css("main"), old_order_note)

    tab.click("Exercises")
    tab.click("More for Meet")
    tab.click("Edit")
    expect tab.is_visible("Solution, in 3 decisions") and tab.has_text(css("main"), old_order_note)
    tab.type("Title", "Week 1")
    tab.click("Save")

    tab.click("Publish Five draft")
    tab.click("Publish")
    expect tab.has_text(css("body"), "Edit it and save it, to get new ones.")
    tab.click("Five draft")
    expect not tab.has_text(css("main"), old_order_note)
    tab.click("Save draft")
    tab.click("Publish Five draft")
    tab.click("Publish")
    expect tab.is_visible("Results of Five draft")
    tab.click("20 versions of Five draft")
    expect tab.is_visible("Version 1 of 20") and not tab.has_text(css("main"), old_order_note)
  })
}
