// These tests break each rule in `State.rules` on purpose. The mutations never do, so nothing else
// would notice if a rule were weakened or removed.

const enrollment = Enrollment { joined: Moment.epoch() }

// Ida teaches the class "os", and Ann is in it.
fn sample_state() -> State {
  var sample = State {}
  sample.classes.insert("os", class_of("ida", "OLD"))
  sample.enrollments.insert(("os", "ann"), enrollment)
  sample
}

fn class_of(instructor_id: Str, code: Str = "NEW") -> Class {
  Class { title: "Systems", instructor_id, code }
}

// Ida and Ivo are instructors, and everyone else is a student.
fn is_allowed(user_id: Str, make_edit: fn(edit State)) -> Bool {
  role = if user_id is "ida" | "ivo" { Role.instructor } else { Role.student }
  before = sample_state()
  var after = copy before, tx = saved_state.fake_tx(user_id, Moment.epoch(), role.rank())
  make_edit(edit after)
  saved_state.run_rules(before, after, edit tx)
  tx.broken_rule is none
}

test "only an instructor can set someone else's name" {
  expect is_allowed(each("ann", "ida"), db => db.names.put("ann", "Ann"))
  expect not is_allowed("bo", db => db.names.put("ann", "Ann"))
}

test "only its instructor can change a class" {
  expect is_allowed("ivo", db => db.classes.put("new", class_of("ivo")))
  expect not is_allowed("ann", db => db.classes.put("new", class_of("ann")))
  expect not is_allowed("ivo", db => db.classes.put("new", class_of("ida")))
  expect not is_allowed("ivo", db => db.classes.put("os", class_of("ivo")))
  expect not is_allowed("ivo", db => db.classes.remove("os"))
}

test "a student joins by herself, and only her instructor removes her" {
  expect is_allowed("bo", db => db.enrollments.put(("os", "bo"), enrollment))
  expect not is_allowed(each("ann", "ida"), db => db.enrollments.put(("os", "bo"), enrollment))
  expect is_allowed("ida", db => db.enrollments.remove(("os", "ann")))
  expect not is_allowed(each("ann", "ivo"), db => db.enrollments.remove(("os", "ann")))
}
