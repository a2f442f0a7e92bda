import test_tabs { css }
import server/scenarios { becomes_true }
import ./account { signed_in }
import ./classes
import ./classroom { Classroom, answer_all }
import ./gradebook
import ./main { play }
import ./people

with scenarios

test "an instructor sees the marks, the confusions and each attempt" with test_tabs {
  play(() => {
    room = Classroom()
    id = room.publish("Warm-up")
    for (name, letters) in [
      ("ed", ""), ("ann", "AAACB"), ("bo", "AAABB"), ("cy", "AAABB"), ("di", "A---"),
    ] {
      answer_all(room.enroll(name), id, letters)
    }

    tab = room.ida.open_tab("/teach/{room.id}")
    tab.click("Results of Warm-up")
    expect tab.texts(css(".stats dd")) == ["3 of 5", "1", "87%", "1"]
    expect tab.texts(css(".confusions summary")) == [
      "Uses first come, first served 2 students, 2 slips",
      "Leaves the CPU idle while work waits 1 student, 3 slips",
    ]
    expect tab.attribute(css("details:first-child .share span"), "style") == "width: 40%;"
    expect tab.texts(css(".decisions .time")) == ["t = 5", "t = 1", "t = 3"]
    expect tab.texts(css(".decisions b"))[0] == "3 of 4 slipped, most often by picking B"
    expect tab.texts(css("tbody tr > :last-child"))
      == ["5 / 5", "4 / 5", "4 / 5", "1 / 5, unfinished", "Not started"]
    expect tab.has_text(css("tbody tr:nth-child(4)"), "Leaves the CPU idle")

    tab.click("bo")
    expect tab.is_visible("4 / 5 final mark") and tab.is_visible("Picked B")
  })
}

test "the results follow answers as they come, and leave out a student who's removed"
    with test_tabs {
  play(() => {
    room = Classroom()
    id = room.publish("Warm-up")
    tab = room.ida.open_tab("/exercises/{id}/results")
    expect tab.texts(css(".stats dd")) == ["0 of 0", "0", "–", "0"]
    answer_all(room.enroll("ann"), id, "ABACB")
    expect becomes_true(3s, () => tab.texts(css(".stats dd")) == ["1 of 1", "0", "80%", "0"])
    room.ida.send(Server.classes.remove_student(room.id, room.student_id("ann")))
    expect becomes_true(3s, () => tab.is_visible("No confusions have shown up yet."))
  })
}

test "only the class's own instructor sees results, and only for her students" {
  play(() => {
    room = Classroom()
    (id, bo) = (room.publish("Warm-up"), room.enroll("bo"))
    answer_all(room.enroll("ann"), id, "AB")
    for other in [bo, signed_in("admin")] {
      expect other.send(Server.results.of_exercise(id)) fails e and e.kind is :not_found
      expect other.send(Server.results.of_student(id, room.student_id("ann"))) fails e
        and e.kind is :not_found
    }

    expect room.ida.send(Server.results.of_student(id, "stranger")) fails e
      and e.message == "That student isn't in this class."
  })
}

test "a demoted instructor can't read her class's answers until she's promoted again" {
  play(() => {
    (room, admin) = (Classroom(), signed_in("admin"))
    id = room.publish("Warm-up")
    answer_all(room.enroll("ann"), id, "AB")
    (ann_id, ida_id) = (room.student_id("ann"), people.id_of(admin, "ida"))

    admin.send(Server.people.set_role(ida_id, :student))
    expect room.ida.send(Server.results.of_exercise(id)) fails e and e.kind is :not_found
    expect room.ida.send(Server.results.of_student(id, ann_id)) fails e and e.kind is :not_found
    expect room.ida.send(Server.gradebook.of_class(room.id)) fails e and e.kind is :not_found

    admin.send(Server.people.set_role(ida_id, :instructor))
    expect room.ida.send(Server.results.of_student(id, ann_id)).board.mark.answered == 2
  })
}
