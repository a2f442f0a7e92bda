import calls { Seen }
import tasks
import server/scenarios { TestClient, anonymous, kill, start, wait }
import ./account { joined }
import ./classroom { Classroom, answer_all }
import ./main { play }
import ./tutor/policies { picks_of }
import ./classes
import ./exercises

with scenarios

fn saved_picks(student: TestClient, id: Str) -> List<Pick> {
  student.send(Server.attempts.mine(id)).board.decisions.map(decision => decision.pick)
}

fn refusal(student: TestClient, id: Str, step: Int, pick: Pick = :run(0)) -> Text {
  student.send(Server.attempts.answer(id, step, pick)) catch e { return e.message }
  "It was accepted."
}

test "a step is answered once, in its turn, with one of its choices" {
  play(() => {
    room = Classroom()
    (ann, id) = (room.enroll("ann"), room.publish("Warm-up"))
    answer_all(ann, id, "ABA")
    expect refusal(ann, id, 1).contains("already answered")
    expect refusal(ann, id, 4) == "Answer the earlier steps first."
    for place in [0, 3, 999] {
      expect refusal(ann, id, 3, :run(place)).contains("still has work")
    }

    answer_all(ann, id, "CB")
    expect refusal(ann, id, 5, :idle) == "Every process has finished."
    expect saved_picks(ann, id) == picks_of("ABACB")
  })
}

test "sending every choice at once saves just one" {
  play(() => {
    room = Classroom()
    (ann, id, picks) = (room.enroll("ann"), room.publish("Warm-up"), picks_of("ABC-"))
    simulate(only: [], () => {
      replies = tasks.map_index(4, i => ann.post_call(Server.attempts.answer(id, 0, picks[i])))
      accepted = [0, 1, 2, 3].filter(i => replies[i].status() == 200).map(i => picks[i])
      expect accepted.size == 1 and saved_picks(ann, id) == accepted
    })
  })
}

test "an answer is saved once through crashes, and still stands after a restart" {
  play(() => {
    room = Classroom()
    (ann, id) = (room.enroll("ann"), room.publish("Warm-up"))
    same_call = ann.with_header("idempotency-key", "first-step")
    _ = simulate(() => same_call.post_call(Server.attempts.answer(id, 0, :idle)))
    same_call.send(Server.attempts.answer(id, 0, :idle))
    kill()
    start([])
    expect saved_picks(ann, id) == [:idle] and refusal(ann, id, 0).contains("already answered")
  })
}

test "neither rejoining nor deleting the exercise gives a fresh start" {
  play(() => {
    room = Classroom()
    (ann, id) = (room.enroll("ann"), room.publish("Warm-up"))
    answer_all(ann, id, "B")
    room.ida.send(Server.classes.remove_student(room.id, room.student_id("ann")))
    expect refusal(ann, id, 1) == "That exercise isn't in any of your classes."
    expect room.ida.send(Server.exercises.delete(Seen.of(room.exercise(id)))) fails e
      and e.message.contains("can't be deleted")
    _ = ann.send(Server.classes.join(room.code()))
    expect saved_picks(ann, id) == picks_of("B")
  })
}

test "answers stop when an exercise is due or closed, and go on when it's reopened" {
  play(() => {
    room = Classroom()
    ann = room.enroll("ann")
    id = room.publish("Warm-up", due: Moment.checked_from_ms(Clock.now().ms() + 60_000))
    answer_all(ann, id, "A")
    if each(true, false) { wait(61s) } else { room.ida.send(Server.exercises.close(id)) }
    expect refusal(ann, id, 1).contains("has closed") and saved_picks(ann, id) == picks_of("A")
    room.ida.send(Server.exercises.reopen(id))
    answer_all(ann, id, "A")
  })
}

test "nobody outside the class can answer, and nobody can open a draft" {
  play(() => {
    room = Classroom()
    (ann, id, draft_id) = (room.enroll("ann"), room.publish("Warm-up"), room.draft("Exam"))
    for (caller, target) in [(joined("mal"), copy id), (copy room.ida, copy id), (ann, draft_id)] {
      expect caller.send(Server.attempts.mine(target)) fails e and e.kind is :not_found
      expect refusal(caller, target, 0) == "That exercise isn't in any of your classes."
    }

    expect anonymous().send(Server.attempts.answer(id, 0, :idle)) fails e and e.kind is :signed_out
  })
}
