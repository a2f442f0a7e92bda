import calls { Seen }
import csv
import test_tabs { css }
import server/scenarios { TestClient, becomes_true }
import ./account { signed_in }
import ./attempts
import ./classes
import ./classroom { Classroom, answer_all, board_of, solution_for }
import ./gradebook
import ./main { play }
import ./people
import ./tutor/policies { problem_of }
import ./tutor/versions { four }
import ./exercises

with scenarios

test "an instructor sees the marks, the confusions and each attempt" with test_tabs {
  play(() => {
    room = Classroom()
    id = room.publish("Warm-up")
    for (name, letters) in [
      ("ed", ""), ("ann", "AAACB"), ("bo", "AAABB"), ("cy", "AAABB"), ("di", "A---"),
    ] {
      answer_all(room.enroll(name), id, letters)
    }

    tab = room.ida.open_tab("/teach/{room.id}")
    tab.click("Results of Warm-up")
    expect tab.texts(css(".stats dd")) == ["3 of 5", "1", "87%", "1"]
    expect tab.texts(css(".confusions summary")) == [
      "Uses first come, first served 2 students, 2 slips",
      "Leaves the CPU idle while work waits 1 student, 3 slips",
    ]
    expect tab.attribute(css("details:first-child .share span"), "style") == "width: 40%;"
    expect tab.texts(css(".decisions .time")) == ["t = 5", "t = 1", "t = 3"]
    expect tab.texts(css(".decisions b"))[0] == "3 of 4 slipped, most often by picking B"
    expect tab.texts(css("tbody tr > :last-child"))
      == ["5 / 5", "4 / 5", "4 / 5", "1 / 5, unfinished", "Not started"]
    expect tab.has_text(css("tbody tr:nth-child(4)"), "Leaves the CPU idle")
    expect not tab.is_visible("Version") and not tab.is_visible("The pattern")

    tab.click("bo")
    expect tab.is_visible("4 / 5 final mark") and tab.is_visible("Picked B")
  })
}

test "an unfinished attempt's mark is out of all its steps when its instructor opens it"
    with test_tabs {
  is_closed = each(false, true)
  play(() => {
    room = Classroom()
    (id, ann) = (room.publish("Shortest"), room.enroll("ann"))
    answer_all(ann, id, "AA")
    for (name, letters) in [("bo", "AB"), ("di", "AAACB"), ("ed", "")] {
      answer_all(room.enroll(name), id, letters)
    }

    if is_closed { room.ida.send(Server.exercises.close(id)) }
    for (name, mark) in [
      ("ann", "2 / 5, unfinished"),
      ("bo", "1 / 5, unfinished"),
      ("di", "5 / 5 final mark"),
      ("ed", "Not started"),
    ] {
      tab = room.ida.open_tab("/exercises/{id}/results/{room.student_id(name)}")
      expect tab.texts(css(".score")) == [mark]
    }

    expect ann.open_tab("/exercises/{id}").texts(css(".score")) == ["2 / 2 so far"]
  })
}

type ChoiceNumber = Int where 0 <= it < 5

test "every screen gives an instructor the same mark for an attempt" (
  has_versions: Bool,
  chosen: List<ChoiceNumber>,
) with test_tabs {
  set_time_limit(3m)
  play(() => {
    room = Classroom()
    given = if has_versions { four() } else { problem_of(:round_robin, [(0, 4), (2, 3)]) }
    (id, ann) = (room.publish("Quiz", given, has_versions: has_versions), room.enroll("ann"))
    for step, number in chosen {
      question = board_of(ann, id).question else break
      ann.send(Server.attempts.answer(id, step, question.choices[number % question.choices.size]))
    }

    tab = room.ida.open_tab("/exercises/{id}/results")
    in_results = tab.texts(css("tbody tr > :last-child"))
    tab.visit("/teach/{room.id}?tab=marks")
    expect tab.texts(css(".grade-link")) == in_results
    tab.click(css(".grade-link"))
    expect tab.texts(css(".score")).map(it => it.replace(" final mark", "")) == in_results
  })
}

test "the results follow answers as they come, and leave out a student who's removed"
    with test_tabs {
  play(() => {
    room = Classroom()
    id = room.publish("Warm-up")
    tab = room.ida.open_tab("/exercises/{id}/results")
    expect tab.texts(css(".stats dd")) == ["0 of 0", "0", "–", "0"]
    answer_all(room.enroll("ann"), id, "ABACB")
    expect becomes_true(3s, () => tab.texts(css(".stats dd")) == ["1 of 1", "0", "80%", "0"])
    room.ida.send(Server.classes.remove_student(room.id, room.student_id("ann")))
    expect becomes_true(3s, () => tab.is_visible("No confusions have shown up yet."))
  })
}

test "only the class's own instructor sees results, and only for her students" {
  play(() => {
    room = Classroom()
    (id, bo) = (room.publish("Warm-up"), room.enroll("bo"))
    answer_all(room.enroll("ann"), id, "AB")
    for other in [bo, signed_in("admin")] {
      expect other.send(Server.results.of_exercise(id)) fails e and e.kind is :not_found
      expect other.send(Server.results.of_student(id, room.student_id("ann"))) fails e
        and e.kind is :not_found
    }

    expect room.ida.send(Server.results.of_student(id, "stranger")) fails e
      and e.message == "That student isn't in this class."
  })
}

test "a draft has no results, and only its instructor is told why" with test_tabs {
  has_versions = each(true, false)
  play(() => {
    room = Classroom()
    (ann, id) = (room.enroll("ann"), room.draft("Four", four(), has_versions: has_versions))
    ann_id = room.student_id("ann")
    for address in ["/exercises/{id}/results", "/exercises/{id}/results/{ann_id}"] {
      expect room.ida.open_tab(address).has_text(css("h1"), "hasn't been published")
    }

    for other in [ann, people.invited("ivo", :instructor).0] {
      expect refusals(other, id, ann_id) == refusals(other, "missing", ann_id)
    }

    room.ida.send(Server.exercises.publish(Seen.of(room.exercise(id))))
    tab = room.ida.open_tab("/exercises/{id}/results")
    expect tab.texts(css("tbody tr > :last-child")) == ["Not started"]
    if has_versions {
      hers = room.ida.send(Server.results.of_student(id, ann_id)).board.problem
      expect tab.texts(css("tbody tr > :nth-child(3)"))
        == ["{(room.versions(id).find(hers) else never) + 1}"]
    }
  })
}

fn refusals(caller: TestClient, id: Str, student_id: Str) -> List<Text> {
  replies = [
    caller.post_call(Server.results.of_exercise(id)),
    caller.post_call(Server.results.of_student(id, student_id)),
  ]

  expect replies.all(reply => reply.status() == 404)
  replies.map(reply => Text(reply.body))
}

test "a demoted instructor can't read her class's answers until she's promoted again" {
  play(() => {
    (room, admin) = (Classroom(), signed_in("admin"))
    id = room.publish("Warm-up")
    answer_all(room.enroll("ann"), id, "AB")
    (ann_id, ida_id) = (room.student_id("ann"), people.id_of(admin, "ida"))

    admin.send(Server.people.set_role(ida_id, :student))
    expect room.ida.send(Server.results.of_exercise(id)) fails e and e.kind is :not_found
    expect room.ida.send(Server.results.of_student(id, ann_id)) fails e and e.kind is :not_found
    expect room.ida.send(Server.gradebook.of_class(room.id)) fails e and e.kind is :not_found

    admin.send(Server.people.set_role(ida_id, :instructor))
    expect room.ida.send(Server.results.of_student(id, ann_id)).board.mark.answered == 2
  })
}

test "with versions, the results cover them all together, and list situations" with test_tabs {
  play(() => {
    room = Classroom()
    id = room.publish("Four", four(), has_versions: true)
    tab = room.ida.open_tab("/exercises/{id}/results")
    expect tab.is_visible("Nobody has slipped yet.")

    var numbers = List<Text>()
    for name in ["ann", "bo", "cy"] {
      student = room.enroll(name)
      letters = solution_for(student, id)
      answer_all(student, id, if name == "ann" { copy letters } else { "{letters[..6]}-" })
      hers = board_of(student, id).problem
      numbers.push("{(room.versions(id).find(hers) else never) + 1}")
    }

    tab.reload()
    expect tab.texts(css(".stats dd")) == ["3 of 3", "0", "90%", "1"]
    expect tab.is_visible("The pattern")
    expect tab.texts(css(".cpu .bar .sr-only"))
      == ["A, 0 to 7", "C, 7 to 8", "D, 8 to 11", "B, 11 to 15"]
    expect tab.texts(css(".confusions summary"))
      == ["Leaves the CPU idle while work waits 2 students, 2 slips"]
    expect tab.texts(css(".decisions li")) == ["The CPU is free: 2 of 12 picks were wrong"]
    expect tab.texts(css("tbody tr > :nth-child(3)")) == numbers
    expect tab.texts(css("tbody tr > :last-child")) == ["7 / 7", "6 / 7", "6 / 7"]

    tab.click("bo")
    expect tab.is_visible("bo@example.com · version {numbers[1]}")
    expect tab.is_visible("6 / 7 final mark")
    his = room.versions(id)[(numbers[1].to_int() else never) - 1]
    expect room.ida.send(Server.results.of_student(id, room.student_id("bo"))).board.problem == his

    tab.visit("/teach/{room.id}")
    tab.click("Marks")
    tab.click("Download CSV")
    expect csv.rows(tab.downloads()[0].text(), ',').map(row => row.join("|")) == [
      "Student|Email|Total %|Four|Four (out of)|Four (worth)",
      "ann|ann@example.com|100|7|7|7",
      "bo|bo@example.com|86|6|7|7",
      "cy|cy@example.com|86|6|7|7",
    ]

    room.ida.send(Server.classes.remove_student(room.id, room.student_id("cy")))
    tab.visit("/exercises/{id}/results")
    expect tab.texts(css(".decisions li")) == ["The CPU is free: 1 of 8 picks were wrong"]

    // An unfinished attempt counts too.
    di = room.enroll("di")
    letters = solution_for(di, id)
    answer_all(di, id, if letters.starts_with("-") { "--" } else { "-" })
    tab.reload()
    expect tab.texts(css(".decisions li")) == ["The CPU is free: 2 of 9 picks were wrong"]
  })
}
