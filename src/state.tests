// These tests break each rule in state/rules.stet on purpose. The mutations never do, so nothing
// else would notice if a rule were weakened or removed.

import ./tutor/policies { old_turns, picks_of, problem_of }
import ./tutor/versions { four }

const enrollment = Enrollment { joined: Moment.epoch(), email: "someone@example.com" }
const suggestion = [(0, 7), (1, 4), (3, 1), (8, 6)]

// Ida teaches the class "os", and Ann is in it. It has an exercise at each stage, and one that
// has just fallen due. Ann has answered one step of the open one. Cy has got to its last step,
// where only B has work left, and Di has finished it. Each is as far through the same problem in
// practice. Ida is enrolled too, as she could be in data that an earlier release saved. Her other
// class, "nets", is empty. An earlier release also dealt Ed a suggestion to practice on. Two
// more exercises have two versions each, and one of them is a draft. The other's first version has
// been dealt once more than its second, if a student who was removed is counted. An exercise, a
// draft and Flo's practice are in round robin's old order.
fn sample_state() -> State {
  var sample = State {}
  sample.classes.insert("os", class_of("ida", "OLD"))
  sample.classes.insert("nets", class_of("ida", "NETS"))
  sample.enrollments.insert(("os", "ann"), enrollment)
  sample.enrollments.insert(("os", "ida"), enrollment)
  for stage in Stage.all { sample.exercises.insert(stage.name, exercise_at(stage)) }
  sample.exercises.insert("due", Exercise { ..exercise_at(:open), due: Moment.epoch() })
  sample.exercises.insert("varied draft", varied_at(:draft))
  sample.exercises.insert("varied", varied_at(:open))
  for (student_id, number) in [("ann", 1), ("cy", 2), ("di", 1), ("ida", 2), ("gone", 1)] {
    sample.deals.insert(("varied", student_id), number)
  }

  answer(edit sample, "open", "ann", 0)
  for (student_id, answered) in [("cy", 2), ("di", 3)] {
    sample.enrollments.insert(("os", student_id), enrollment)
    for step in 0..answered { answer(edit sample, "open", student_id, step) }
  }

  practice(edit sample, "cy", queue(), "A-")
  practice(edit sample, "di", queue(), "A-B")
  practice(edit sample, "ed", problem_of(:first_come, suggestion), "")
  sample.exercises.insert("older", older_at(:open))
  sample.exercises.insert("older draft", older_at(:draft))
  practice(edit sample, "flo", older(), "A")
  sample
}

fn class_of(instructor_id: Str, code: Str = "NEW") -> Class {
  Class { title: "Systems", instructor_id, code }
}

fn queue(work: Int = 3) -> Problem { problem_of(:first_come, [(0, work), (1, 2)]) }
fn older() -> Problem { old_turns([(0, 4), (2, 3)]) }
fn renewed() -> Problem { Problem { ..older(), tie_order: :newcomer_first } }

fn exercise_at(stage: Stage, work: Int = 3) -> Exercise {
  Exercise { class_id: "os", title: "Queue", problem: queue(work), due: none, stage }
}

// Each of these can be a version of `four()`, beside the others.
const version_pairs = [
  [(0, 10), (2, 4), (8, 3), (4, 1)],
  [(2, 4), (0, 9), (8, 3), (4, 1)],
  [(0, 9), (4, 1), (2, 4), (8, 2)],
]

fn varied_at(stage: Stage, places: [Size] = [0, 1]) -> Exercise {
  all = places.map(place => problem_of(:shortest_job, version_pairs[place]))
  Exercise { ..exercise_at(stage), problem: four(), versions: all }
}

fn older_at(stage: Stage) -> Exercise { Exercise { ..exercise_at(stage), problem: older() } }

fn renewed_at(stage: Stage) -> Exercise { Exercise { ..exercise_at(stage), problem: renewed() } }

fn join(edit db: State, student_id: Str, version: Int = 2) {
  db.enrollments.put(("os", student_id), enrollment)
  db.deals.put(("varied", student_id), version)
}

fn answer(edit db: State, exercise_id: Str, student_id: Str, step: Int, pick: Pick = :idle) {
  db.answers.put((exercise_id, student_id, step), Private(student_id, pick))
}

// Each round in the sample is its owner's second.
fn practice(edit db: State, user_id: Str, given: Problem, letters: Str, number: Int = 2) {
  round = Round { number, problem: given, picks: picks_of(letters) }
  db.practice.put(user_id, Private(user_id, round))
}

// Ada is an admin, Ida and Ivo are instructors, and everyone else is a student.
fn is_allowed(user_id: Str, make_edit: fn(edit State)) -> Bool {
  role = match user_id {
    "ada" => Role.admin
    "ida" | "ivo" => Role.instructor
    else => Role.student
  }

  is_allowed_as(role, user_id, make_edit)
}

fn is_allowed_as(role: Role, user_id: Str, make_edit: fn(edit State)) -> Bool {
  before = sample_state()
  var after = copy before, tx = saved_state.fake_tx(user_id, Moment.epoch(), role.rank())
  make_edit(edit after)
  saved_state.run_rules(before, after, edit tx)
  tx.broken_rule is none
}

// ## Accounts

test "only an admin can set someone else's name" {
  expect is_allowed(each("ann", "ada"), db => db.names.put("ann", "Ann"))
  expect not is_allowed(each("bo", "ida"), db => db.names.put("ann", "Ann"))
}

test "an admin only invites in her own name" {
  expect is_allowed("ada", db => db.inviters.put("jo", "ada"))
  expect not is_allowed("ada", db => db.inviters.put("jo", "ivy"))
  expect not is_allowed("ida", db => db.inviters.put("jo", "ida"))
}

// ## Classes

test "only its instructor can change a class" {
  expect is_allowed("ivo", db => db.classes.put("new", class_of("ivo")))
  expect not is_allowed("ann", db => db.classes.put("new", class_of("ann")))
  expect not is_allowed("ivo", db => db.classes.put("new", class_of("ida")))
  expect not is_allowed("ivo", db => db.classes.put("os", class_of("ivo")))
  expect not is_allowed("ivo", db => db.classes.remove("os"))
}

test "a demoted instructor can change nothing in her old class" {
  expect not is_allowed_as(:student, "ida", db => db.classes.put("os", class_of("ida")))
  expect not is_allowed_as(:student, "ida", db => db.enrollments.remove(("os", "ann")))
  expect not is_allowed_as(:student, "ida", db => db.exercises.put("open", exercise_at(:closed)))
}

// ## Enrollments

test "a student joins by herself, and only her instructor removes her" {
  expect is_allowed("bo", db => join(edit db, "bo"))
  expect not is_allowed(each("ann", "ida"), db => join(edit db, "bo"))
  expect is_allowed("ida", db => db.enrollments.remove(("os", "ann")))
  expect not is_allowed(each("ann", "ivo"), db => db.enrollments.remove(("os", "ann")))
}

test "someone with an instructor's view of the solutions doesn't join" {
  rejoined = Enrollment { ..enrollment, email: "new" }
  expect not is_allowed_as(each(Role.instructor, Role.admin), "bo", db => join(edit db, "bo"))
  expect not is_allowed_as(:student, "ida", db => db.enrollments.put(("os", "ida"), rejoined))
}

test "a student who joins is dealt her versions" {
  expect not is_allowed("bo", db => db.enrollments.put(("os", "bo"), enrollment))
}

// ## Exercises

test "only a class's instructor sets its exercises" {
  expect is_allowed("ida", db => db.exercises.put("new", exercise_at(:draft)))
  expect not is_allowed(each("ann", "ivo"), db => db.exercises.put("new", exercise_at(:draft)))
  expect not is_allowed("ivo", db => db.exercises.remove("draft"))
}

test "a published problem never changes" {
  expect is_allowed("ida", db => db.exercises.put("draft", exercise_at(:open, work: 9)))
  expect not is_allowed(
    "ida",
    db => db.exercises.put(each("open", "closed"), exercise_at(:open, work: 9)),
  )
  expect not is_allowed("ida", db => db.exercises.put("open", exercise_at(:draft)))
}

test "a published exercise stays in its class, where its marks are" {
  expect is_allowed("ida", db => move(edit db, "draft"))
  expect not is_allowed("ida", db => move(edit db, each("open", "closed")))
}

fn move(edit db: State, exercise_id: Str) {
  expect db.exercises.update(exercise_id, exercise => { exercise.class_id = "nets" })
}

test "a published exercise keeps its versions, and whether it has any" {
  for changed in [
    varied_at(:open, [1, 0]),
    varied_at(:open, [0, 1, 2]),
    Exercise { ..varied_at(:open), versions: none },
  ] {
    expect not is_allowed("ida", db => db.exercises.put("varied", changed))
  }

  expect is_allowed("ida", db => db.exercises.put("varied", varied_at(:closed)))
}

test "a published exercise keeps the old order" {
  expect is_allowed("ida", db => db.exercises.put("older", older_at(:closed)))
  expect not is_allowed("ida", db => db.exercises.put("older", renewed_at(:open)))
}

test "an exercise that has been answered isn't deleted" {
  expect is_allowed("ida", db => db.exercises.remove("closed"))
  expect not is_allowed("ida", db => db.exercises.remove("open"))
}

test "no exercise is made or published in the old order at ties" {
  expect is_allowed("ida", db => db.exercises.put("older draft", renewed_at(:open)))
  expect not is_allowed("ida", db => db.exercises.put("older draft", older_at(:open)))
  expect not is_allowed("ida", db => db.exercises.put(each("new", "draft"), older_at(:draft)))
}

test "versions match their pattern, and share no solution" {
  expect is_allowed("ida", db => db.exercises.put("draft", varied_at(:draft, [0, 1, 2])))
  expect not is_allowed("ida", db => db.exercises.put("draft", varied_at(:draft, [0, 1, 0])))
  stale = Exercise { ..varied_at(:draft), problem: queue() }
  expect not is_allowed("ida", db => db.exercises.put(each("draft", "varied draft"), stale))
}

test "it takes two versions to publish" {
  expect is_allowed("ida", db => db.exercises.put("draft", varied_at(:draft, [0])))
  expect is_allowed("ida", db => publish_in_nets(edit db, [0, 1]))
  expect not is_allowed("ida", db => publish_in_nets(edit db, [0]))
  expect not is_allowed("ida", db => publish_in_nets(edit db, []))
}

fn publish_in_nets(edit db: State, places: [Size]) {
  db.exercises.put("draft", Exercise { ..varied_at(:open, places), class_id: "nets" })
}

test "publishing versions deals one to every student" {
  for dealt in 0..=4 {
    expect (dealt == 4) == is_allowed("ida", db => {
      db.exercises.put("varied draft", varied_at(:open))
      for i, student_id in ["ann", "cy", "di", "ida"][..dealt] {
        db.deals.put(("varied draft", student_id), 1 + i % 2)
      }
    })
  }
}

// ## Deals

test "a student's version never changes, and only goes with its exercise" {
  user_id = each("ann", "ida")
  expect not is_allowed(user_id, db => db.deals.put(("varied", "ann"), 2))
  expect not is_allowed(user_id, db => db.deals.remove(("varied", "ann")))
  expect not is_allowed("gone", db => join(edit db, "gone", version: 2))
  expect is_allowed("gone", db => join(edit db, "gone", version: 1))
  expect is_allowed("ida", db => {
    db.exercises.remove("varied")
    _ = db.deals.remove_range(:under("varied"))
  })
}

test "a student gets one of the versions that have been dealt least" {
  expect not is_allowed("bo", db => join(edit db, "bo", version: each(0, 1, 3)))
  expect not is_allowed("bo", db => db.deals.put(("varied", "bo"), 2))
  expect not is_allowed("ann", db => db.deals.put((each("varied draft", "open"), "ann"), 1))
}

// ## Answers

test "an answer is never changed or removed" {
  expect not is_allowed(
    "ann",
    db => db.answers.put(("open", "ann", 0), Private("ann", Pick.run(0))),
  )
  expect not is_allowed(each("ann", "ida"), db => db.answers.remove(("open", "ann", 0)))
}

test "steps are answered in order" {
  expect is_allowed("ann", db => answer(edit db, "open", "ann", 1))
  expect not is_allowed("ann", db => answer(edit db, "open", "ann", each(-1, 2)))
}

test "a student answers for herself, in her class, while it's open" {
  expect not is_allowed(each("bo", "ida"), db => answer(edit db, "open", "ann", 1))
  expect not is_allowed("ann", db => db.answers.put(("open", "ann", 1), Private("bo", Pick.idle)))
  expect not is_allowed("bo", db => answer(edit db, "open", "bo", 0))
  expect not is_allowed(
    "ann",
    db => answer(edit db, each("draft", "closed", "due", "gone"), "ann", 0),
  )
}

test "someone with an instructor's view of the solutions doesn't answer" {
  role = each(Role.instructor, Role.admin)
  expect not is_allowed_as(role, "ann", db => answer(edit db, "open", "ann", 1))
  expect not is_allowed_as(:student, "ida", db => answer(edit db, "open", "ida", 0))
}

test "an answer is one of its step's choices" {
  expect is_allowed("cy", db => answer(edit db, "open", "cy", 2, each(Pick.run(1), Pick.idle)))
  expect not is_allowed("cy", db => answer(edit db, "open", "cy", 2, :run(each(0, 2))))
  expect not is_allowed("di", db => answer(edit db, "open", "di", 3, each(Pick.run(1), Pick.idle)))
}

test "with versions, an answer is one of the choices in hers" {
  // After four steps, A has finished in Ann's version, and B in Cy's.
  var db = sample_state()
  for student_id in ["ann", "cy"] {
    for step in 0..4 { answer(edit db, "varied", student_id, step) }
  }

  for (student_id, finished) in [("ann", 0), ("cy", 1)] {
    for place in 0..4 {
      var after = copy db, tx = saved_state.fake_tx(student_id, Moment.epoch(), Role.student.rank())
      answer(edit after, "varied", student_id, 4, :run(place))
      saved_state.run_rules(db, after, edit tx)
      expect (tx.broken_rule is none) == (place != finished)
    }
  }
}

// ## Practice

test "nobody changes someone else's practice" {
  round = Round { number: 1, problem: queue() }
  expect is_allowed("ann", db => db.practice.put("ann", Private("ann", round)))
  expect not is_allowed("ann", db => db.practice.put("ann", Private("ida", round)))
  expect not is_allowed("ida", db => db.practice.put("ann", Private(each("ann", "ida"), round)))
}

test "a round of practice only gains one of its choices" {
  expect is_allowed("cy", db => practice(edit db, "cy", queue(), each("A-B", "A--")))
  for letters in ["AA", "AAB", "A", "", "A-A", "A-C", "A-BB"] {
    expect not is_allowed("cy", db => practice(edit db, "cy", queue(), letters))
  }

  expect not is_allowed("cy", db => practice(edit db, "cy", queue(work: 9), "A-B"))
  expect not is_allowed("di", db => practice(edit db, "di", queue(), "A-B-"))
}

test "a new round of practice has a higher number, and no picks" {
  expect is_allowed("cy", db => practice(edit db, "cy", queue(work: 9), "", number: 3))
  expect not is_allowed("cy", db => practice(edit db, "cy", queue(), "", number: 1))
  expect not is_allowed("cy", db => practice(edit db, "cy", queue(), "A-B", number: 3))
  expect not is_allowed("ann", db => practice(edit db, "ann", queue(), "A"))
}

test "no new round has processes that Suggest can make, but one that's under way carries on" {
  user_id = each("ann", "ed")
  for pairs in [suggestion[..], suggestion.reversed()[..]] {
    expect not is_allowed(
      user_id,
      db => practice(edit db, user_id, problem_of(:first_come, pairs), "", number: 3),
    )
  }

  later = [(0, 7), (1, 4), (3, 1), (9, 6)]
  expect is_allowed(
    user_id,
    db => practice(edit db, user_id, problem_of(:first_come, later), "", number: 3),
  )
  expect is_allowed("ed", db => practice(edit db, "ed", problem_of(:first_come, suggestion), "A"))
}

test "no round is started in the old order at ties, but one that's under way keeps it" {
  expect not is_allowed("flo", db => practice(edit db, "flo", older(), "", number: 3))
  expect is_allowed("flo", db => practice(edit db, "flo", older(), "A-"))
  expect not is_allowed("flo", db => practice(edit db, "flo", renewed(), "A-"))
}
