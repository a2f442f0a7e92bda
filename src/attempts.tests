import calls { Seen }
import tasks
import test_tabs { BrowserTab, css }
import server/scenarios { TestClient, anonymous, kill, start, wait }
import ./account { joined, signed_in }
import ./classroom { Classroom, answer_all, board_of, make_picks, picks_on }
import ./main { play }
import ./tutor/policies { picks_of }
import ./classes
import ./exercises
import ./people

with scenarios

fn refusal(student: TestClient, id: Str, step: Int, pick: Pick = :run(0)) -> Text {
  student.send(Server.attempts.answer(id, step, pick)) catch e { return e.message }
  "It was accepted."
}

test "a step is answered once, in its turn, with one of its choices" {
  play(() => {
    room = Classroom()
    (ann, id) = (room.enroll("ann"), room.publish("Warm-up"))
    answer_all(ann, id, "ABA")
    expect refusal(ann, id, 1).contains("already answered")
    expect refusal(ann, id, 4) == "Answer the earlier steps first."
    for place in [0, 3, 999] {
      expect refusal(ann, id, 3, :run(place)).contains("still has work")
    }

    answer_all(ann, id, "CB")
    expect refusal(ann, id, 5, :idle) == "Every process has finished."
    expect picks_on(board_of(ann, id)) == picks_of("ABACB")
  })
}

test "sending every choice at once saves just one" {
  play(() => {
    room = Classroom()
    (ann, id, picks) = (room.enroll("ann"), room.publish("Warm-up"), picks_of("ABC-"))
    simulate(only: [], () => {
      replies = tasks.map_index(4, i => ann.post_call(Server.attempts.answer(id, 0, picks[i])))
      accepted = [0, 1, 2, 3].filter(i => replies[i].status() == 200).map(i => picks[i])
      expect accepted.size == 1 and picks_on(board_of(ann, id)) == accepted
    })
  })
}

test "if an answer races the exercise's deletion, just one of them wins" {
  play(() => {
    room = Classroom()
    (ann, id) = (room.enroll("ann"), room.publish("Warm-up"))
    shown = room.exercise(id)
    simulate(only: [], () => {
      replies = tasks.map_index(2, i => if i == 0 {
        ann.post_call(Server.attempts.answer(id, 0, :idle))
      } else {
        room.ida.post_call(Server.exercises.delete(Seen.of(shown)))
      })

      statuses = replies.map(reply => reply.status())
      if room.ida.send(Server.exercises.list(room.id)).is_empty() {
        expect statuses == [404, 200]
      } else {
        expect statuses == [200, 400] and picks_on(board_of(ann, id)) == [:idle]
      }
    })
  })
}

test "an answer is saved once through crashes, and still stands after a restart" {
  play(() => {
    room = Classroom()
    (ann, id) = (room.enroll("ann"), room.publish("Warm-up"))
    same_call = ann.with_header("idempotency-key", "first-step")
    _ = simulate(() => same_call.post_call(Server.attempts.answer(id, 0, :idle)))
    same_call.send(Server.attempts.answer(id, 0, :idle))
    kill()
    start([])
    expect picks_on(board_of(ann, id)) == [:idle]
      and refusal(ann, id, 0).contains("already answered")
  })
}

test "neither rejoining nor deleting the exercise gives a fresh start" {
  play(() => {
    room = Classroom()
    (ann, id) = (room.enroll("ann"), room.publish("Warm-up"))
    answer_all(ann, id, "B")
    room.ida.send(Server.classes.remove_student(room.id, room.student_id("ann")))
    expect refusal(ann, id, 1) == "That exercise isn't in any of your classes."
    expect room.ida.send(Server.exercises.delete(Seen.of(room.exercise(id)))) fails e
      and e.message.contains("can't be deleted")
    _ = ann.send(Server.classes.join(room.code()))
    expect picks_on(board_of(ann, id)) == picks_of("B")
  })
}

test "answers stop when an exercise is due or closed, and go on when it's reopened" {
  play(() => {
    room = Classroom()
    ann = room.enroll("ann")
    id = room.publish("Warm-up", due: Moment.checked_from_ms(Clock.now().ms() + 60_000))
    answer_all(ann, id, "A")
    if each(true, false) { wait(61s) } else { room.ida.send(Server.exercises.close(id)) }
    expect refusal(ann, id, 1).contains("has closed")
      and picks_on(board_of(ann, id)) == picks_of("A")
    room.ida.send(Server.exercises.reopen(id))
    answer_all(ann, id, "A")
  })
}

test "nobody outside the class can answer, and nobody can open a draft" {
  play(() => {
    room = Classroom()
    (ann, id, draft_id) = (room.enroll("ann"), room.publish("Warm-up"), room.draft("Exam"))
    for (caller, target) in [(joined("mal"), copy id), (copy room.ida, copy id), (ann, draft_id)] {
      expect caller.send(Server.attempts.mine(target)) fails e and e.kind is :not_found
      expect refusal(caller, target, 0) == "That exercise isn't in any of your classes."
    }

    expect anonymous().send(Server.attempts.answer(id, 0, :idle)) fails e and e.kind is :signed_out
  })
}

test "a student who is promoted can't answer, since the editor would solve it for her" {
  play(() => {
    (room, admin) = (Classroom(), signed_in("admin"))
    (ann, id) = (room.enroll("ann"), room.publish("Warm-up"))
    answer_all(ann, id, "B")
    admin.send(Server.people.set_role(room.student_id("ann"), :instructor))
    expect ann.send(Server.attempts.answer(id, 1, :run(0))) fails e and e.kind is :forbidden
    expect picks_on(board_of(ann, id)) == picks_of("B")
  })
}

// ## Through the page

test "a student slips once, is told why, and loses one mark" with test_tabs {
  play(() => {
    room = Classroom()
    tab = room.enroll("ann").open_tab("/exercises/{room.publish("Warm-up")}")
    make_picks(tab, picks_of("AB"))
    expect tab.has_text(css(".feedback"), "B was wrong at t = 1. A keeps the CPU")
    expect tab.has_text(css(".feedback"), "Uses shortest remaining time?")
    expect tab.is_visible("t = 3 A is running. C arrives. What runs next?")
    expect tab.texts(css(".facts b"))
      == ["2 of 5 left", "3 of 3 left", "2 of 2 left", "Run nothing"]
    expect tab.texts(css(".cpu .bar .sr-only")) == ["A, 0 to 3"]
    expect tab.texts(css(".lane.process-1 .slip")) == ["Wrong pick at 1: B"]
    expect tab.is_visible("1 / 2 so far")

    make_picks(tab, picks_of("A"))
    expect tab.is_disabled("Run A") and not tab.received_text().contains("C has the least work")
    make_picks(tab, picks_of("CB"))
    expect tab.received_text().contains("C has the least work")
    expect tab.is_visible("4 / 5 final mark") and tab.is_visible("The average wait was 2.67")
    expect tab.texts(css(".finding h3")) == ["Uses shortest remaining time"]
    expect tab.texts(css("tbody tr > *")).join(" ") == "A 0 5 5 5 0 B 1 3 10 9 6 C 3 2 7 4 2"
  })
}

fn style_of(tab: BrowserTab, selector: Str) -> Text? { tab.attribute(css(selector), "style") }

test "each lane shows when its process arrived, waited and ran" with test_tabs {
  play(() => {
    room = Classroom()
    tab = room.enroll("ann").open_tab("/exercises/{room.publish("Warm-up")}")
    make_picks(tab, picks_of("AA"))
    expect style_of(tab, ".choice.process-0 .gauge span") == "width: 40%;"

    // The timeline is 10 units long, and this takes it to 7.
    make_picks(tab, picks_of("AB"))
    expect style_of(tab, ".now") == "left: 70%;"
    expect style_of(tab, ".lane.process-1 .waiting") == "left: 10%; width: 60%;"
    expect style_of(tab, ".lane.process-1 .slip") == "left: 50%;"
    expect tab.count(css(".lane.process-1 .bar")) == 0
    expect style_of(tab, ".lane.process-2 .arrival") == "left: 30%;"
    expect style_of(tab, ".lane.process-2 .bar") == "left: 50%; width: 20%;"
    expect style_of(tab, ".lane.process-0 .waiting") == "left: 0%; width: 50%;"
  })
}

test "a second tab can't answer a step whose solution the first has shown" with test_tabs {
  play(() => {
    room = Classroom()
    (ann, id) = (room.enroll("ann"), room.publish("Warm-up"))
    (laptop, phone) =
      (ann.open_tab("/exercises/{id}"), ann.open_tab("/exercises/{id}", browser: "phone"))
    phone.set_network(:late_request(2s))
    phone.click("Run A")
    laptop.click("Run B")
    wait(5s)
    expect phone.has_text(css("body"), "You've already answered that step")
    expect picks_on(board_of(ann, id)) == picks_of("B")
  })
}

test "closing an exercise takes its choices off an open screen" with test_tabs {
  play(() => {
    room = Classroom()
    id = room.publish("Warm-up")
    tab = room.enroll("ann").open_tab("/exercises/{id}")
    room.ida.send(Server.exercises.close(id))
    wait(3s)
    expect tab.is_visible("This exercise has closed.") and tab.count(css(".choice")) == 0
  })
}

test "closing an unfinished attempt swaps its verdict for what the slips suggest" with test_tabs {
  play(() => {
    room = Classroom()
    (ann, id) = (room.enroll("ann"), room.publish("Shortest"))
    tab = ann.open_tab("/exercises/{id}")
    make_picks(tab, picks_of("AB"))
    expect tab.has_text(css(".feedback"), "Uses shortest remaining time?")
    expect tab.is_visible("It also fits: Takes turns, as in round robin; Runs the newest arrival.")
    expect not tab.is_visible("What the slips suggest")

    room.ida.send(Server.exercises.close(id))
    wait(3s)
    expect tab.is_visible("What the slips suggest") and tab.is_visible("1 / 2 so far")
    expect tab.texts(css(".finding :is(h3, .badge)")) == ["Uses shortest remaining time", "1 slip"]
    expect_takes_no_picks(tab)
    expect picks_on(board_of(ann, id)) == picks_of("AB")
  })
}

test "an instructor who opens an attempt that's under way can only read it" with test_tabs {
  play(() => {
    room = Classroom()
    (ann, id) = (room.enroll("ann"), room.publish("Shortest"))
    answer_all(ann, id, "AB")
    tab = room.ida.open_tab("/exercises/{id}/results/{room.student_id("ann")}")
    expect tab.is_visible("1 / 5, unfinished") and tab.is_visible("What the slips suggest")
    expect tab.texts(css(".decisions .time")) == ["t = 0", "t = 1"]
    expect_takes_no_picks(tab)
    expect picks_on(board_of(ann, id)) == picks_of("AB")
  })
}

// It has no choices and no verdict, and a double press changes nothing on it.
fn expect_takes_no_picks(tab: BrowserTab) {
  expect tab.count(css(".choice")) == 0 and tab.count(css("#verdict")) == 0
  shown = tab.screen()
  for _ in 0..2 { tab.press("a") }
  wait(1s)
  expect tab.screen() == shown and not tab.is_visible("Dismiss")
}

test "a promotion takes the choices off her screen, until she's a student again" with test_tabs {
  play(() => {
    (room, admin) = (Classroom(), signed_in("admin"))
    tab = room.enroll("ann").open_tab("/exercises/{room.publish("Warm-up")}")
    admin.send(Server.people.set_role(room.student_id("ann"), :instructor))
    wait(3s)
    expect tab.has_text(css("hgroup"), "so you can't answer") and tab.count(css(".choice")) == 0
    admin.send(Server.people.set_role(room.student_id("ann"), :student))
    wait(3s)
    tab.click("Run A")
    expect tab.is_visible("1 / 1 so far")
  })
}
