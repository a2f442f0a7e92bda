import server/scenarios { wait }
import ./account { signed_in }
import ./classroom { Classroom, shortest_first }
import ./main { play }

with scenarios

fn Classroom.change(self, id: Str, make_edit: fn(edit Details)) {
  before = @exercise(id).details
  var after = copy before
  make_edit(edit after)
  _ = @ida.send(Server.exercises.update(id, Edit.of(before, after)))
}

test "publishing fixes the problem, but not the title" {
  play(() => {
    room = Classroom()
    id = room.publish("Warm-up")
    expect room.change(id, it => { it.problem.policy = :round_robin }) fails e
      and e.message.contains("has been published")
    room.change(id, it => { it.title = "Week 1" })
    expect room.exercise(id).details
      == Details { title: "Week 1", due: none, problem: shortest_first() }
  })
}

test "a draft that has changed isn't published or deleted from a screen that's behind" {
  play(() => {
    room = Classroom()
    id = room.draft("Warm-up")
    stale = Seen.of(room.exercise(id))
    room.change(id, it => { it.problem.policy = :round_robin })
    expect room.ida.send(Server.exercises.publish(stale)) fails e and e.code == "changed_elsewhere"
    expect room.ida.send(Server.exercises.delete(stale)) fails e and e.code == "changed_elsewhere"
    expect room.ida.send(Server.exercises.reopen(id)) fails e
      and e.message.contains("still a draft")
    expect room.ida.send(Server.exercises.close(id)) fails e and e.message.contains("still a draft")
  })
}

test "an exercise closes when it's due, and a date that has passed can't be set" {
  play(() => {
    room = Classroom()
    due = Moment.checked_from_ms(Clock.now().ms() + 60_000)
    (id, draft_id) = (room.publish("Warm-up", due: due), room.draft("Later", due: due))
    wait(2m)
    expect room.exercise(id).stage == :closed
    expect room.draft("Late", due: due) fails e and e.message.contains("already passed")
    expect room.ida.send(Server.exercises.publish(Seen.of(room.exercise(draft_id)))) fails e
      and e.message.contains("already passed")

    room.change(id, it => { it.title = "Week 1" })
    room.ida.send(Server.exercises.reopen(id))
    expect room.exercise(id).stage == :open and room.exercise(id).details.due is none
    expect room.change(id, it => { it.due = due }) fails e and e.message.contains("already passed")
  })
}

test "nobody but its instructor can read or change an exercise as its author" {
  play(() => {
    room = Classroom()
    id = room.publish("Warm-up")
    shown = room.exercise(id)
    for other in [room.enroll("ann"), signed_in("admin")] {
      replies = [
        other.post_call(Server.exercises.list(room.id)),
        other.post_call(Server.exercises.one(id)),
        other.post_call(Server.exercises.create(room.id, shown.details)),
        other.post_call(Server.exercises.update(id, Edit.of(shown.details, shown.details))),
        other.post_call(Server.exercises.publish(Seen.of(shown))),
        other.post_call(Server.exercises.close(id)),
        other.post_call(Server.exercises.duplicate(id)),
        other.post_call(Server.exercises.reopen(id)),
        other.post_call(Server.exercises.delete(Seen.of(shown))),
      ]
      expect replies.all(reply => reply.status() == 404)
    }
  })
}
