import calls { Edit, Seen }
import csv
import test_tabs { css }
import server/scenarios
import /share/problem { Problem }
import ./account
import ./classroom { Classroom, answer_all }
import ./exercises
import ./main { play }
import ./results
import ./tutor/policies { problem_of }

test "the gradebook has every published exercise, on the screen and in its file"
    with scenarios, test_tabs {
  play(() => {
    room = Classroom()
    (bo, ann) = (room.enroll("bo"), room.enroll("ann"))
    one = room.publish("One")
    _ = room.draft("Exam")
    two = room.publish("Two", problem_of(:first_come, [(0, 2), (0, 3)]))
    answer_all(ann, one, "A-ACB")
    answer_all(ann, two, "B-")
    answer_all(bo, one, "AB-")

    tab = room.ida.open_tab("/teach/{room.id}")
    tab.click("Marks")
    expect tab.texts(css("tbody tr > *")).chunks(5).map(row => row.join(" | ")) == [
      "ann | ann@example.com | 71% | 4 / 5 | 1 / 2",
      "bo | bo@example.com | 14% | 1 / 5, unfinished | Not started",
    ]

    tab.click("Download CSV")
    expect csv.rows(tab.downloads()[0].text(), ',').map(row => row.join("|")) == [
      "Student|Email|Total %|One|One (out of)|One (worth)|Two|Two (out of)|Two (worth)",
      "ann|ann@example.com|71|4|5|5|1|2|2",
      "bo|bo@example.com|14|1|5|5|0|2|2",
    ]

    tab.click("Confusions")
    expect tab.texts(css(".confusions summary")) == [
      "Leaves the CPU idle while work waits 2 students, 3 slips",
      "Uses shortest remaining time 1 student, 1 slip",
    ]
    tab.click(css("details:first-child summary"))
    expect tab.texts(css(".confusions li")) == ["ann ann@example.com", "bo bo@example.com"]
    expect ann.send(Server.gradebook.of_class(room.id)) fails e and e.kind is :not_found
  })
}

// It's worth 6. A student who runs B first has only five steps, and one who puts A before C seven.
fn turns() -> Problem {
  problem_of(:round_robin, [(0, 4), (0, 1), (3, 1), (6, 1)], quantum: 1)
}

// In order of name.
fn totals(room: Classroom) -> List<Int?> {
  book = room.ida.send(Server.gradebook.of_class(room.id))
  book.students.sorted_by(it => it.name[..]).map(it => it.total)
}

test "full marks add the same on either side of a tie, and a slip adds less" with scenarios {
  play(() => {
    room = Classroom()
    id = room.publish("Turns", turns())
    _ = room.publish("Shortest")
    for (name, letters) in [("ann", "BACAD"), ("bo", "ABACA-"), ("cy", "ABAACAD")] {
      answer_all(room.enroll(name), id, letters)
    }

    expect totals(room) == [55, 45, 55]
    expect room.ida.send(Server.results.of_exercise(id)).average == 94
  })
}

test "unfinished attempts earn part of an exercise's worth, and a draft counts once it's published"
    with scenarios {
  play(() => {
    room = Classroom()
    ann = room.enroll("ann")
    expect totals(room) == [none]
    (turns_id, shortest_id) = (room.publish("Turns", turns()), room.publish("Shortest"))
    answer_all(ann, turns_id, "BACAD")
    for (name, in_turns, in_shortest) in [
      ("bo", "ABACA-", ""),
      ("cy", "ABAACAD", ""),
      ("di", "BA", "AAACB"),
      ("ed", "BACA-", "AAACB"),
    ] {
      student = room.enroll(name)
      answer_all(student, turns_id, in_turns)
      answer_all(student, shortest_id, in_shortest)
    }

    expect totals(room) == [55, 45, 55, 67, 89]
    _ = room.ida.send(Server.exercises.duplicate(shortest_id))
    expect totals(room) == [55, 45, 55, 67, 89]
    draft = room.ida.send(Server.exercises.list(room.id))[2]
    room.ida.send(Server.exercises.publish(Seen.of(draft)))
    expect totals(room) == [38, 31, 38, 46, 61]
  })
}

test "the marks and their file show an exercise's worth, whatever an attempt is out of"
    with scenarios, test_tabs {
  play(() => {
    room = Classroom()
    (di, ed) = (room.enroll("di"), room.enroll("ed"))
    (turns_id, shortest_id) = (room.publish("Turns", turns()), room.publish("Shortest"))
    answer_all(di, turns_id, "BA")
    answer_all(ed, turns_id, "BACA-")
    for student in [di, ed] { answer_all(student, shortest_id, "AAACB") }

    tab = room.ida.open_tab("/teach/{room.id}?tab=marks")
    expect tab.has_text(css("main"), "as a percentage of the worth of every published exercise")
    expect tab.texts(css("tr > *")).chunks(5).map(row => row.join(" | ")) == [
      "Student | Email | Total | Turns (worth 6) | Shortest (worth 5)",
      "di | di@example.com | 67% | 2 / 5, unfinished | 5 / 5",
      "ed | ed@example.com | 89% | 4 / 5 | 5 / 5",
    ]

    tab.click("Download CSV")
    expect csv.rows(tab.downloads()[0].text(), ',')[1..].map(row => row.join("|"))
      == ["di|di@example.com|67|2|5|6|5|5|5", "ed|ed@example.com|89|4|5|6|5|5|5"]
  })
}

test "a student who takes another's name can be told from her in the marks"
    with scenarios, test_tabs {
  play(() => {
    room = Classroom()
    (ann, bo, id) = (room.enroll("ann"), room.enroll("bo"), room.publish("One"))
    answer_all(ann, id, "AAACB")
    answer_all(bo, id, "-----")
    _ = bo.send(Server.account.rename(Edit.of("bo", "ann")))

    tab = room.ida.open_tab("/teach/{room.id}?tab=marks")
    expect tab.has_text(css("tbody tr", showing: "5 / 5"), "ann@example.com")
    expect tab.has_text(css("tbody tr", showing: "0 / 5"), "bo@example.com")
  })
}

test "each screen that names a student to her instructor gives her address too"
    with scenarios, test_tabs {
  play(() => {
    room = Classroom()
    (zoe, id) = (room.enroll("zoe"), room.publish("One"))
    answer_all(zoe, id, "B")
    _ = zoe.send(Server.account.rename(Edit.of("zoe", "Quill")))
    screens: List<Text> = [
      "/teach/{room.id}?tab=students",
      "/teach/{room.id}?tab=marks",
      "/teach/{room.id}?tab=confusions",
      "/exercises/{id}/results",
      "/exercises/{id}/results/{room.student_id("Quill")}",
    ]

    for address in screens {
      tab = room.ida.open_tab(address)
      if tab.count(css(".confusions summary")) > 0 { tab.click(css(".confusions summary")) }
      after_name = tab.texts(css("main"))[0].split_text("Quill").list()[1..]
      expect not after_name.is_empty() and after_name.all(it => it.contains("zoe@example.com"))
    }
  })
}
