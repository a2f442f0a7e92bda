import calls { Seen }
import tasks
import test_tabs { css }
import server/scenarios { stored_rows }
import /share/problem { Problem }
import ./account { joined, signed_in }
import ./attempts
import ./classes
import ./classroom { Classroom, answer_all, board_of, solution_for }
import ./coursework
import ./exercises
import ./main { play }
import ./people
import ./tutor/policies { picks_of }
import ./tutor/versions { four }

with scenarios

// How many students have been shown each version, with the least first.
fn spread(room: Classroom, id: Str, shown: [Problem]) -> List<Int> {
  room.versions(id).map(version => shown.count(it => it == version)).sorted()
}

test "each student gets a version that has been dealt least, counting those who were removed" {
  set_time_limit(3m)
  play(() => {
    room = Classroom()
    first = List.filled_by(18, i => room.enroll("s{i}"))
    id = room.publish("Four", four(), has_versions: true)
    var shown = first.map(student => board_of(student, id).problem)
    expect spread(room, id, shown) == List.filled(2, 0) + List.filled(18, 1)

    room.ida.send(Server.classes.remove_student(room.id, room.student_id("s0")))
    for i in 18..20 { shown.push(board_of(room.enroll("s{i}"), id).problem) }
    expect spread(room, id, shown) == List.filled(20, 1)

    for i in 20..25 { shown.push(board_of(room.enroll("s{i}"), id).problem) }
    expect spread(room, id, shown) == List.filled(15, 1) + List.filled(5, 2)
  })
}

test "students who join as it's being published each get a different version" {
  set_time_limit(3m)
  play(() => {
    room = Classroom()
    id = room.draft("Four", four(), has_versions: true)
    (draft, code) = (room.exercise(id), room.code())
    students = List.filled_by(4, i => joined("s{i}"))
    simulate(only: [], () => {
      replies = tasks.map_index(5, i => if i == 4 {
        room.ida.post_call(Server.exercises.publish(Seen.of(draft)))
      } else {
        students[i].post_call(Server.classes.join(code))
      })

      expect replies.all(reply => reply.status() == 200)
      expect spread(room, id, students.map(student => board_of(student, id).problem))
        == List.filled(16, 0) + List.filled(4, 1)
    })
  })
}

test "one who was promoted, was away or comes after it has closed gets a version too" {
  play(() => {
    (room, admin) = (Classroom(), signed_in("admin"))
    (ann, bo) = (room.enroll("ann"), room.enroll("bo"))
    admin.send(Server.people.set_role(room.student_id("ann"), :instructor))
    room.ida.send(Server.classes.remove_student(room.id, room.student_id("bo")))
    id = room.publish("Four", four(), has_versions: true)
    _ = room.draft("Later", four(), has_versions: true)
    expect stored_rows("deals").size == 1

    room.ida.send(Server.exercises.close(id))
    _ = bo.send(Server.classes.join(room.code()))
    expect spread(
      room,
      id,
      [ann, bo, room.enroll("cy")].map(student => board_of(student, id).problem),
    ) == List.filled(17, 0) + List.filled(3, 1)

    room.ida.send(Server.exercises.delete(Seen.of(room.exercise(id))))
    expect stored_rows("deals").is_empty()
  })
}

test "her choices, verdicts and mark come from her version, where others' picks fall short" {
  play(() => {
    room = Classroom()
    (ann, bo) = (room.enroll("ann"), room.enroll("bo"))
    id = room.publish("Four", four(), has_versions: true)
    posted = solution_for(ann, id)
    answer_all(ann, id, posted)
    expect ann.send(Server.coursework.mine(room.id)).assignments[0].mark.right == 7

    // A pick that he isn't offered is refused, and he idles instead.
    for step, pick in picks_of(posted) {
      question = board_of(bo, id).question else break
      is_taken = bo.post_call(Server.attempts.answer(id, step, pick)).status() == 200
      expect is_taken == question.choices.has(pick)
      if not is_taken { bo.send(Server.attempts.answer(id, step, :idle)) }
    }

    mark = board_of(bo, id).mark
    expect mark.right < mark.answered
  })
}

test "her screen has her own numbers, and says that her classmates' may differ" with test_tabs {
  play(() => {
    room = Classroom()
    (ann, id) = (room.enroll("ann"), room.publish("Four", four(), has_versions: true))
    notice = "Your classmates' numbers may differ from yours."
    tab = ann.open_tab("/exercises/{id}")
    expect tab.is_visible(notice)
    for place, process in board_of(ann, id).problem.processes {
      expect tab.attribute(css(".lane.process-{place} .arrival"), "data-tip")
        == "{problem.letter(place)} arrives at {process.arrival}"
    }

    tab.visit("/exercises/{id}/versions")
    expect tab.has_text(css("h1"), "You have no such exercise")
    tab.visit("/exercises/{room.publish("Same", four())}")
    expect tab.is_visible("Same") and not tab.is_visible(notice)
  })
}
