import server/access_test { Customer }
import server/scenarios { anonymous }
import server/two_worlds
import ./account { joined, signed_in }
import ./classroom { Classroom, answer_all, shortest_first }
import ./exercises { Details }
import ./main { play }
import ./people { invited }
import ./tutor/versions { four }
import ./attempts
import ./practice
import ./classes

// This fails if a user can see or change what's another's, or use what's only for instructors. It
// finds each export by itself.
test "each route keeps users apart" with scenarios {
  set_time_limit(5m)
  access_test.run(play, set_up_users, [
    :shared("/_calls/account/join"),
    :shared("/_calls/reset/*"),

    // A class's current code works for whoever has it. classes.tests shows that an old one doesn't.
    :shared_input("/_calls/classes/join", "code"),

    // A student who's removed from one class still sees her others. classes.tests shows that the
    // one goes from her list.
    :outlives_removal("/_calls/classes/list"),
  ])
}

// Each `two_worlds` test plays a scene twice, changing only a secret, and fails if any route then
// sends an outsider something different.
test "only admins can tell which address was invited" with scenarios {
  set_time_limit(5m)
  two_worlds.run(play, worlds => {
    (admin, (bo, _)) = (signed_in("admin"), invited("bo"))
    _ = worlds.secretly_either(
      owner: admin,
      outsiders: [bo, anonymous()],
      () => admin.post_call(Server.people.invite("Ann", "ann@example.com", :student)),
      () => admin.post_call(Server.people.invite("Ann", "amy@example.com", :student)),
    )
  })
}

test "only a student and her instructor can tell that she has answered" with scenarios {
  set_time_limit(5m)
  two_worlds.run(play, worlds => {
    room = Classroom()
    (ann, bo, id) = (room.enroll("ann"), room.enroll("bo"), room.publish("Warm-up"))
    answer_all(bo, id, "A")
    _ = worlds.secretly(
      owner: ann,
      outsiders: [bo, invited("ivo", :instructor).0],
      () => ann.post_call(Server.attempts.answer(id, 0, :idle)),
    )
  })
}

test "a student can't tell that there's a draft" with scenarios {
  set_time_limit(5m)
  two_worlds.run(play, worlds => {
    room = Classroom()
    exam = Details { title: "Exam", due: none, problem: shortest_first() }
    _ = worlds.secretly(
      owner: room.ida,
      outsiders: [room.enroll("ann")],
      () => room.ida.post_call(Server.exercises.create(room.id, exam)),
    )
  })
}

test "an instructor can't tell that her student is practicing" with scenarios {
  set_time_limit(5m)
  two_worlds.run(play, worlds => {
    room = Classroom()
    ann = room.enroll("ann")
    _ = worlds.secretly(
      owner: ann,
      outsiders: [room.ida],
      () => ann.post_call(Server.practice.start(:first_come)),
    )
  })
}

// It lists what a student may use, so that any new route is expected to refuse her.
const only_for_instructors = """
  /_calls/* except /_calls/account/* /_calls/reset/* /_calls/session /_calls/sign_out
  /_calls/classes/list /_calls/classes/join /_calls/coursework/* /_calls/attempts/*
  /_calls/practice/* /_calls/examples/*
  """

// This is called twice on one server, and each time makes a class with an instructor and students.
fn set_up_users(name: Str) -> Customer {
  (signed_out, admin) = (joined("old-{name}"), signed_in("admin"))
  expect signed_out.post("/_calls/sign_out", "").status() == 204

  (instructor, _) = invited("instructor-{name}", :instructor)
  room = Classroom {
    id: instructor.send(Server.classes.create("Class of {name}")),
    ida: copy instructor,
  }

  (student, leaver) = (room.enroll(name), room.enroll("left-{name}"))
  id = room.publish("Exercise of {name}")
  _ = room.draft("Draft of {name}")
  answer_all(student, id, "AB")
  answer_all(student, room.publish("Versions of {name}", four(), has_versions: true), "-")
  student.send(Server.practice.start(:first_come))
  student.send(Server.practice.answer(1, 0, :idle))

  removal = Server.classes.remove_student(room.id, room.student_id("left-{name}"))
  Customer {
    people: [copy instructor, copy student],
    staff: [admin],
    staff_only: ["/_calls/people/*"],
    refused: [
      (signed_out, "/_calls/account/my_name"),
      (student, only_for_instructors),
      (copy instructor, "/_calls/people/*"),
    ],
    leavers: [(leaver, instructor.new_call(removal))],
  }
}
