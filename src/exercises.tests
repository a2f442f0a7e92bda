import tasks
import server/scenarios { wait }
import ./account { signed_in }
import ./classroom { Classroom, answer_all, board_of, shortest_first }
import ./main { play }
import ./results
import ./tutor/policies { picks_of }
import ./tutor/version_search { expect_versions_of }
import ./tutor/versions { four, pair, solutions_of }

with scenarios

fn Classroom.change(self, id: Str, make_edit: fn(edit Details)) {
  before = @exercise(id).details
  var after = copy before
  make_edit(edit after)
  _ = @ida.send(Server.exercises.update(id, Edit.of(before, after)))
}

test "publishing fixes the problem, but not the title" {
  play(() => {
    room = Classroom()
    id = room.publish("Warm-up")
    expect room.change(id, it => { it.problem.policy = :round_robin }) fails e
      and e.message.contains("has been published")
    room.change(id, it => { it.title = "Week 1" })
    expect room.exercise(id).details
      == Details { title: "Week 1", due: none, problem: shortest_first() }
  })
}

test "a draft that has changed isn't published or deleted from a screen that's behind" {
  play(() => {
    room = Classroom()
    id = room.draft("Warm-up")
    stale = Seen.of(room.exercise(id))
    room.change(id, it => { it.problem.policy = :round_robin })
    expect room.ida.send(Server.exercises.publish(stale)) fails e and e.code == "changed_elsewhere"
    expect room.ida.send(Server.exercises.delete(stale)) fails e and e.code == "changed_elsewhere"
    expect room.ida.send(Server.exercises.reopen(id)) fails e
      and e.message.contains("still a draft")
    expect room.ida.send(Server.exercises.close(id)) fails e and e.message.contains("still a draft")
  })
}

test "an exercise closes when it's due, and a date that has passed can't be set" {
  play(() => {
    room = Classroom()
    due = Moment.checked_from_ms(Clock.now().ms() + 60_000)
    (id, draft_id) = (room.publish("Warm-up", due: due), room.draft("Later", due: due))
    wait(2m)
    expect room.exercise(id).stage == :closed
    expect room.draft("Late", due: due) fails e and e.message.contains("already passed")
    expect room.ida.send(Server.exercises.publish(Seen.of(room.exercise(draft_id)))) fails e
      and e.message.contains("already passed")

    room.change(id, it => { it.title = "Week 1" })
    room.ida.send(Server.exercises.reopen(id))
    expect room.exercise(id).stage == :open and room.exercise(id).details.due is none
    expect room.change(id, it => { it.due = due }) fails e and e.message.contains("already passed")
  })
}

test "moving or clearing a due date that has passed reopens an exercise, unless she closed it" {
  play(() => {
    room = Classroom()
    (ann, soon, tomorrow) = (room.enroll("ann"), Clock.now() + 1m, Clock.now() + 24h)
    ids = ["Moved", "Cleared", "Closed"].map(title => room.publish(title, due: soon))
    room.ida.send(Server.exercises.close(ids[2]))
    wait(2m)
    expect ids.all(id => room.exercise(id).stage == :closed)

    room.change(ids[0], it => { it.due = tomorrow })
    room.change(ids[1], it => { it.due = none })
    room.change(ids[2], it => { it.due = tomorrow })
    expect ids.map(id => room.exercise(id).stage) == [:open, :open, :closed]
    for id in ids[..2] { answer_all(ann, id, "A") }
    expect answer_all(ann, ids[2], "A") fails e and e.message.contains("has closed")

    room.ida.send(Server.exercises.reopen(ids[2]))
    expect room.exercise(ids[2]).stage == :open and room.exercise(ids[2]).details.due == tomorrow
  })
}

test "a duplicate is a draft with no due date, whose title says that it's a copy if that fits" {
  (length, suffix) = each((73, " (copy)"), (74, ""))
  play(() => {
    (room, title) = (Classroom(), "x".repeat(length))
    id = room.publish(title, due: Clock.now() + 24h)
    twin = room.exercise(room.ida.send(Server.exercises.duplicate(id)))
    expect twin.stage == :draft
    expect twin.details == Details { title: title + suffix, due: none, problem: shortest_first() }
  })
}

test "a draft can't be closed or reopened, and has no results" {
  play(() => {
    room = Classroom()
    id = room.draft("Exam")
    for call in [Server.exercises.close(id), Server.exercises.reopen(id)] {
      expect room.ida.send(call) fails e
        and e.kind is :invalid
        and e.message == "This exercise is still a draft."
    }

    expect room.ida.send(Server.results.of_exercise(id)) fails e
      and e.kind is :not_found
      and e.message == "This exercise hasn't been published, so it has no results."
  })
}

test "nobody but its instructor can read or change an exercise as its author" {
  play(() => {
    room = Classroom()
    id = room.publish("Warm-up")
    shown = room.exercise(id)
    for other in [room.enroll("ann"), signed_in("admin")] {
      replies = [
        other.post_call(Server.exercises.list(room.id)),
        other.post_call(Server.exercises.one(id)),
        other.post_call(Server.exercises.create(room.id, shown.details)),
        other.post_call(Server.exercises.update(id, Edit.of(shown.details, shown.details))),
        other.post_call(Server.exercises.publish(Seen.of(shown))),
        other.post_call(Server.exercises.close(id)),
        other.post_call(Server.exercises.duplicate(id)),
        other.post_call(Server.exercises.reopen(id)),
        other.post_call(Server.exercises.delete(Seen.of(shown))),
      ]
      expect replies.all(reply => reply.status() == 404)
    }
  })
}

// ## Versions

test "a draft keeps its versions when it's renamed and published, and a duplicate draws its own" {
  play(() => {
    room = Classroom()
    id = room.draft("Four", four(), has_versions: true)
    drawn = room.versions(id)
    expect drawn.size == 20
    expect_versions_of(four(), drawn)
    expect drawn.all(version => not solutions_of(version).has(picks_of("AAAACDB")))

    room.change(id, it => { it.title = "Week 1" })
    room.change(id, it => { it.due = Clock.now() + 24h })
    expect room.versions(id) == drawn
    room.ida.send(Server.exercises.publish(Seen.of(room.exercise(id))))
    expect room.change(id, it => { it.has_versions = false }) fails e
      and e.message.contains("different numbers is fixed")
    expect room.change(id, it => { it.problem = shortest_first() }) fails e
      and e.message.contains("processes are fixed")
    room.change(id, it => { it.title = "Week 2" })
    expect room.versions(id) == drawn

    twin = room.exercise(room.ida.send(Server.exercises.duplicate(id)))
    expect twin.stage == :draft and twin.details.has_versions
    expect twin.versions is some(all) and all.size == 20 and not all.all(it => drawn.has(it))
  })
}

test "the setting is off at first, and a draft's versions follow it and the pattern" {
  play(() => {
    room = Classroom()
    id = room.draft("Four", four())
    expect room.exercise(id).versions is none
    room.change(id, it => { it.has_versions = true })
    expect room.versions(id).size == 20

    room.change(id, it => { it.problem.policy = :shortest_remaining })
    expect room.versions(id).size == 20
    expect_versions_of(room.exercise(id).details.problem, room.versions(id))

    room.change(id, it => { it.has_versions = false })
    expect room.exercise(id).versions is none
    room.ida.send(Server.exercises.publish(Seen.of(room.exercise(id))))
    expect room.change(id, it => { it.has_versions = true }) fails e
      and e.message.contains("different numbers is fixed")
  })
}

test "versions that were drawn since the screen was aren't published, even of the same pattern" {
  play(() => {
    room = Classroom()
    id = room.draft("Four", four(), has_versions: true)
    stale = room.exercise(id)
    for is_on in [false, true] {
      room.change(id, it => { it.has_versions = is_on })
    }

    expect room.exercise(id).details == stale.details
    expect room.ida.send(Server.exercises.publish(Seen.of(stale))) fails e
      and e.code == "changed_elsewhere"
  })
}

test "with fewer than two versions, publishing is refused with advice" {
  set_time_limit(3m)
  (pattern, count) = each((pair(), 0), (policies.problem_of(:first_come, [(0, 3), (1, 1)]), 1))
  play(() => {
    room = Classroom()
    id = room.draft("Pair", pattern, has_versions: true)
    expect room.versions(id).size == count
    expect room.ida.send(Server.exercises.publish(Seen.of(room.exercise(id)))) fails e
      and e.message.contains("add a process or spread the arrivals")
    expect room.exercise(id).stage == :draft

    room.change(id, it => { it.has_versions = false })
    room.ida.send(Server.exercises.publish(Seen.of(room.exercise(id))))
    for name in ["ann", "bo"] { expect board_of(room.enroll(name), id).problem == pattern }
  })
}

test "if a new pattern races the draft's publishing, one wins, and the versions are its own" {
  set_time_limit(3m)
  play(() => {
    room = Classroom()
    (ann, id) = (room.enroll("ann"), room.draft("Four", four(), has_versions: true))
    shown = room.exercise(id)
    var wanted = copy shown.details
    wanted.problem.policy = :shortest_remaining
    simulate(only: [], () => {
      replies = tasks.map_index(2, i => if i == 0 {
        room.ida.post_call(Server.exercises.update(id, Edit.of(shown.details, wanted)))
      } else {
        room.ida.post_call(Server.exercises.publish(Seen.of(shown)))
      })

      (statuses, saved) = (replies.map(reply => reply.status()), room.exercise(id))
      if saved.stage == :draft {
        expect statuses == [200, 400] and replies[1].contains("changed_elsewhere")
        expect saved.details == wanted
        expect_versions_of(wanted.problem, room.versions(id))
      } else {
        expect statuses == [400, 200] and saved == SetExercise { ..shown, stage: :open }
        expect room.versions(id).has(board_of(ann, id).problem)
      }
    })
  })
}
