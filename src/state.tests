// These tests break each rule in `State.rules` on purpose. The mutations never do, so nothing else
// would notice if a rule were weakened or removed.

import ./tutor/policies { problem_of }

const enrollment = Enrollment { joined: Moment.epoch(), email: "someone@example.com" }

// Ida teaches the class "os", and Ann is in it. It has an exercise at each stage, and one that
// has just fallen due. Ann has answered one step of the open one.
fn sample_state() -> State {
  var sample = State {}
  sample.classes.insert("os", class_of("ida", "OLD"))
  sample.enrollments.insert(("os", "ann"), enrollment)
  for stage in Stage.all { sample.exercises.insert(stage.name, exercise_at(stage)) }
  sample.exercises.insert("due", Exercise { ..exercise_at(:open), due: Moment.epoch() })
  answer(edit sample, "open", "ann", 0)
  sample
}

fn class_of(instructor_id: Str, code: Str = "NEW") -> Class {
  Class { title: "Systems", instructor_id, code }
}

fn exercise_at(stage: Stage, work: Int = 3) -> Exercise {
  given = problem_of(:first_come, [(0, work), (1, 2)])
  Exercise { class_id: "os", title: "Queue", problem: given, due: none, stage }
}

fn answer(edit db: State, exercise_id: Str, student_id: Str, step: Int) {
  db.answers.put((exercise_id, student_id, step), Private(student_id, Pick.idle))
}

// Ada is an admin, Ida and Ivo are instructors, and everyone else is a student.
fn is_allowed(user_id: Str, make_edit: fn(edit State)) -> Bool {
  role = match user_id {
    "ada" => Role.admin
    "ida" | "ivo" => Role.instructor
    else => Role.student
  }

  before = sample_state()
  var after = copy before, tx = saved_state.fake_tx(user_id, Moment.epoch(), role.rank())
  make_edit(edit after)
  saved_state.run_rules(before, after, edit tx)
  tx.broken_rule is none
}

test "only an admin can set someone else's name" {
  expect is_allowed(each("ann", "ada"), db => db.names.put("ann", "Ann"))
  expect not is_allowed(each("bo", "ida"), db => db.names.put("ann", "Ann"))
}

test "only its instructor can change a class" {
  expect is_allowed("ivo", db => db.classes.put("new", class_of("ivo")))
  expect not is_allowed("ann", db => db.classes.put("new", class_of("ann")))
  expect not is_allowed("ivo", db => db.classes.put("new", class_of("ida")))
  expect not is_allowed("ivo", db => db.classes.put("os", class_of("ivo")))
  expect not is_allowed("ivo", db => db.classes.remove("os"))
}

test "a student joins by herself, and only her instructor removes her" {
  expect is_allowed("bo", db => db.enrollments.put(("os", "bo"), enrollment))
  expect not is_allowed(each("ann", "ida"), db => db.enrollments.put(("os", "bo"), enrollment))
  expect is_allowed("ida", db => db.enrollments.remove(("os", "ann")))
  expect not is_allowed(each("ann", "ivo"), db => db.enrollments.remove(("os", "ann")))
}

test "only a class's instructor sets its exercises" {
  expect is_allowed("ida", db => db.exercises.put("new", exercise_at(:draft)))
  expect not is_allowed(each("ann", "ivo"), db => db.exercises.put("new", exercise_at(:draft)))
  expect not is_allowed("ivo", db => db.exercises.remove("draft"))
}

test "a published problem never changes" {
  expect is_allowed("ida", db => db.exercises.put("draft", exercise_at(:open, work: 9)))
  expect not is_allowed(
    "ida",
    db => db.exercises.put(each("open", "closed"), exercise_at(:open, work: 9)),
  )
  expect not is_allowed("ida", db => db.exercises.put("open", exercise_at(:draft)))
}

test "an exercise that has been answered isn't deleted" {
  expect is_allowed("ida", db => db.exercises.remove("closed"))
  expect not is_allowed("ida", db => db.exercises.remove("open"))
}

test "an answer is never changed or removed" {
  expect not is_allowed(
    "ann",
    db => db.answers.put(("open", "ann", 0), Private("ann", Pick.run(0))),
  )
  expect not is_allowed(each("ann", "ida"), db => db.answers.remove(("open", "ann", 0)))
}

test "steps are answered in order" {
  expect is_allowed("ann", db => answer(edit db, "open", "ann", 1))
  expect not is_allowed("ann", db => answer(edit db, "open", "ann", each(-1, 2)))
}

test "a student answers for herself, in her class, while it's open" {
  expect not is_allowed(each("bo", "ida"), db => answer(edit db, "open", "ann", 1))
  expect not is_allowed("ann", db => db.answers.put(("open", "ann", 1), Private("bo", Pick.idle)))
  expect not is_allowed("bo", db => answer(edit db, "open", "bo", 0))
  expect not is_allowed(
    "ann",
    db => answer(edit db, each("draft", "closed", "due", "gone"), "ann", 0),
  )
}

test "nobody changes someone else's practice" {
  round = Round { number: 1, problem: exercise_at(:open).problem }
  expect is_allowed("ann", db => db.practice.put("ann", Private("ann", round)))
  expect not is_allowed("ann", db => db.practice.put("ann", Private("ida", round)))
  expect not is_allowed("ida", db => db.practice.put("ann", Private(each("ann", "ida"), round)))
}
