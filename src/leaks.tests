// Nothing that a student is sent gives away a solution, or the numbers of another version.
// access.tests has the checks that keep one user's data from another.
import calls { Seen }
import server/scenarios { TestClient, kill, start, wait }
import /share/problem { Policy, Problem }
import ./account { signed_in }
import ./attempts
import ./classes
import ./classroom { Classroom, answer_all, board_of, practice_board, shortest_first }
import ./coursework
import ./examples
import ./exercises
import ./gradebook
import ./main { play }
import ./people { invited }
import ./practice
import ./results
import ./tutor/marking
import ./tutor/policies { picks_of }
import ./tutor/versions { four }

with scenarios

// The status and whole text of the reply from each route that could tell a student about an
// exercise. None of these calls changes anything.
fn all_she_is_sent(room: Classroom, student: TestClient, student_id: Str, id: Str) -> List<Text> {
  replies = [
    student.post_call(Server.attempts.mine(id)),
    student.post_call(Server.attempts.answer(id, 99, :idle)),
    student.post_call(Server.coursework.mine(room.id)),
    student.post_call(Server.classes.list()),
    student.post_call(Server.classes.students(room.id)),
    student.post_call(Server.examples.list()),
    student.post_call(Server.practice.current()),
    student.post_call(Server.exercises.one(id)),
    student.post_call(Server.exercises.list(room.id)),
    student.post_call(Server.exercises.duplicate(id)),
    student.post_call(Server.results.of_exercise(id)),
    student.post_call(Server.results.of_student(id, student_id)),
    student.post_call(Server.gradebook.of_class(room.id)),
  ]

  replies.map(text_of)
}

fn text_of(reply: scenarios.Reply) -> Text { "{reply.status()} {reply.body.utf8_lossy()}" }

// ## Solutions

// The claims show that the tutor isn't asked about a step that hasn't been answered. These tests
// would also notice a hint that's worked out in some other way.
//
// They set the same processes under two policies. Both begin A, A, A, for the same reasons, and
// then one runs B where the other runs C.

type Ending = still_open | closed | past_due

// All that she's sent, and the refusal of each pick at each step, without ids, dates or the policy.
fn sent_under(ida: TestClient, policy: Policy, letters: Str, ending: Ending) -> List<Text> {
  room = Classroom { id: ida.send(Server.classes.create("Systems")), ida: copy ida }
  (student, student_id) = (room.enroll(policy.name), room.student_id(policy.name))
  due = Moment.checked_from_ms(Clock.now().ms() + 60_000) else never
  id = room.publish("Quiz", Problem { ..shortest_first(), policy }, due)
  answer_all(student, id, letters)
  match ending {
    :still_open => {}
    :closed => ida.send(Server.exercises.close(id))
    :past_due => wait(2m)
  }

  var refusals = List<Text>()
  for pick in picks_of("ABC-") {
    for step in 0..6 {
      if step == letters.size and ending == :still_open { continue }  // That would answer it.
      refusals.push(text_of(student.post_call(Server.attempts.answer(id, step, pick))))
    }
  }

  (refusals + all_she_is_sent(room, student, student_id, id)).map(text => {
    text
      .replace(id, "ID")
      .replace(room.id, "CLASS")
      .replace("{due}", "DUE")
      .replace(`"policy":"first_come"`, "POLICY")
      .replace(`"policy":"shortest_job"`, "POLICY")
  })
}

test "until she answers a step, nothing that a student is sent depends on its solution" {
  (letters, ending) = (each("", "AAA"), each(Ending.still_open, Ending.closed, Ending.past_due))
  play(() => {
    (ida, _) = invited("ida", :instructor)
    expect sent_under(ida, :first_come, letters, ending)
      == sent_under(ida, :shortest_job, letters, ending)
  })
}

test "once she has answered it, the same comparison finds the solution" {
  play(() => {
    (ida, _) = invited("ida", :instructor)
    expect sent_under(ida, :first_come, "AAA-", :closed)
      != sent_under(ida, :shortest_job, "AAA-", :closed)
  })
}

test "at each step, practice sends just the board that an exercise would" {
  policy =
    each(Policy.first_come, Policy.shortest_job, Policy.shortest_remaining, Policy.round_robin)
  play(() => {
    room = Classroom()
    ann = room.enroll("ann")
    ann.send(Server.practice.start(policy))
    given = practice_board(ann).problem
    id = room.publish("Twin", given)
    for step in 0..marking.solution(given).steps.size {
      sent = ann.post_call(Server.practice.current()).body.utf8_lossy()
      expect sent.strip_prefix(`{"number":1,`) is some(rest)
        and ann.post_call(Server.attempts.mine(id)).body.ends_with(rest)
      expect sent.split_text(`"ran"`).list().size - 1 == step
      ann.send(Server.practice.answer(1, step, :idle))
      ann.send(Server.attempts.answer(id, step, :idle))
    }
  })
}

// ## Versions

fn is_in(sent: Str, given: Problem) -> Bool {
  sent.contains(
    given.processes.map(it => "\{\"arrival\":{it.arrival},\"work\":{it.work}}").join(",")
  )
}

test "nothing changes a student's version, and she's never sent the pattern or another" {
  play(() => {
    (room, admin) = (Classroom(), signed_in("admin"))
    students = [room.enroll("ann"), room.enroll("bo")]
    id = room.publish("Four", four(), has_versions: true)
    dealt = students.map(student => board_of(student, id).problem)
    student_ids = [room.student_id("ann"), room.student_id("bo")]
    answer_all(students[0], id, "--")

    var sent = List.filled(2, Text(""))
    for event in 0..9 {
      match event {
        1 => for student_id in student_ids {
          room.ida.send(Server.classes.remove_student(room.id, student_id))
        }
        2 => for student in students { _ = student.send(Server.classes.join(room.code())) }
        3 => admin.send(Server.people.set_role(student_ids[1], :instructor))
        4 => admin.send(Server.people.set_role(student_ids[1], :student))
        5 => room.ida.send(Server.exercises.close(id))
        6 => room.ida.send(Server.exercises.reopen(id))
        7 => room.ida.send(Server.exercises.publish(Seen.of(room.exercise(id))))
        8 => {
          kill()
          start([])
        }
        else => {}
      }

      for i, student in students {
        sent[i].add(all_she_is_sent(room, student, student_ids[i], id).join("\n"))
      }
    }

    for i, student in students {
      expect board_of(student, id).problem == dealt[i]
      expect ([four()] + room.versions(id)).filter(given => is_in(sent[i], given)) == [dealt[i]]
      expect not sent[i].contains(`"version"`)
    }

    expect students.map(it => board_of(it, id).decisions.size) == [2, 0]
  })
}
