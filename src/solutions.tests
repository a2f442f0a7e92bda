// The claims show that the tutor isn't asked about a step that hasn't been answered. These tests
// would also notice a hint that's worked out in some other way.
//
// They set the same processes under two policies. Both begin A, A, A, for the same reasons, and
// then one runs B where the other runs C.
import server/scenarios { TestClient, wait }
import /share/problem { Policy, Problem }
import ./attempts
import ./classes
import ./classroom { Classroom, answer_all, practice_board, shortest_first }
import ./coursework
import ./examples
import ./exercises
import ./gradebook
import ./main { play }
import ./people { invited }
import ./practice
import ./results
import ./tutor/marking
import ./tutor/policies { picks_of }

with scenarios

type Ending = still_open | closed | past_due

// The whole text of each reply and refusal that a student gets, without ids, dates or the policy.
fn all_she_is_sent(ida: TestClient, policy: Policy, letters: Str, ending: Ending) -> List<Text> {
  room = Classroom { id: ida.send(Server.classes.create("Systems")), ida: copy ida }
  (student, student_id) = (room.enroll(policy.name), room.student_id(policy.name))
  due = Moment.checked_from_ms(Clock.now().ms() + 60_000) else never
  id = room.publish("Quiz", Problem { ..shortest_first(), policy }, due)
  answer_all(student, id, letters)
  match ending {
    :still_open => {}
    :closed => ida.send(Server.exercises.close(id))
    :past_due => wait(2m)
  }

  var replies = List<scenarios.Reply>()
  for pick in picks_of("ABC-") {
    for step in 0..6 {
      if step == letters.size and ending == :still_open { continue }  // That would answer it.
      replies.push(student.post_call(Server.attempts.answer(id, step, pick)))
    }
  }

  replies += [
    student.post_call(Server.attempts.mine(id)),
    student.post_call(Server.coursework.mine(room.id)),
    student.post_call(Server.classes.list()),
    student.post_call(Server.examples.list()),
    student.post_call(Server.practice.current()),
    student.post_call(Server.results.of_exercise(id)),
    student.post_call(Server.results.of_student(id, student_id)),
    student.post_call(Server.gradebook.of_class(room.id)),
  ]

  replies.map(reply => {
    "{reply.status()} {reply.body.utf8_lossy()}"
      .replace(id, "ID")
      .replace(room.id, "CLASS")
      .replace("{due}", "DUE")
      .replace(`"policy":"first_come"`, "POLICY")
      .replace(`"policy":"shortest_job"`, "POLICY")
  })
}

test "until she answers a step, nothing that a student is sent depends on its solution" {
  (letters, ending) = (each("", "AAA"), each(Ending.still_open, Ending.closed, Ending.past_due))
  play(() => {
    (ida, _) = invited("ida", :instructor)
    expect all_she_is_sent(ida, :first_come, letters, ending)
      == all_she_is_sent(ida, :shortest_job, letters, ending)
  })
}

test "once she has answered it, the same comparison finds the solution" {
  play(() => {
    (ida, _) = invited("ida", :instructor)
    expect all_she_is_sent(ida, :first_come, "AAA-", :closed)
      != all_she_is_sent(ida, :shortest_job, "AAA-", :closed)
  })
}

test "at each step, practice sends just the board that an exercise would" {
  policy =
    each(Policy.first_come, Policy.shortest_job, Policy.shortest_remaining, Policy.round_robin)
  play(() => {
    room = Classroom()
    ann = room.enroll("ann")
    ann.send(Server.practice.start(policy))
    given = practice_board(ann).problem
    id = room.publish("Twin", given)
    for step in 0..marking.solution(given).steps.size {
      sent = ann.post_call(Server.practice.current()).body.utf8_lossy()
      expect sent.strip_prefix(`{"number":1,`) is some(rest)
        and ann.post_call(Server.attempts.mine(id)).body.ends_with(rest)
      expect sent.split_text(`"ran"`).list().size - 1 == step
      ann.send(Server.practice.answer(1, step, :idle))
      ann.send(Server.attempts.answer(id, step, :idle))
    }
  })
}
