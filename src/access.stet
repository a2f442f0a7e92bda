// Who may see and do what. Queries and mutations get their rows from these functions, and don't
// test the user themselves.
import calls { CallError }
import server/backend { User }
import server/private_rows
import /share/problem { Pick, Problem }
import ./roles { Role }
import ./state { Class, Enrollment, Exercise, Round, State }
import ./tutor/grading { Grade }

// ## Instructors

// The claims say this apart from `teaches`, so that they would notice a mistake in it.
pub spec fn is_instructor_of(db: State, user: User, class_id: Str) -> Bool {
  user.role >= Role.instructor.rank() and db.classes.row(class_id)?.instructor_id == user.id
}

pub spec fn is_author_of(db: State, user: User, exercise_id: Str) -> Bool {
  db.exercises.row(exercise_id) is some(exercise) and is_instructor_of(db, user, exercise.class_id)
}

pub spec fn is_published(db: State, exercise_id: Str) -> Bool {
  db.exercises.row(exercise_id) is some(exercise) and exercise.stage != :draft
}

pub fn check_instructor(user: User) {
  claim succeeds == (user.role >= Role.instructor.rank())

  if user.role < Role.instructor.rank() { fail calls.forbidden("Only an instructor can do that.") }
}

// Someone who is no longer an instructor loses their classes, until they're made one again.
fn teaches(user: User, class: Class) -> Bool {
  user.role >= Role.instructor.rank() and class.instructor_id == user.id
}

pub fn taught_classes(db: State, user: User) -> List<(Text, Class)> {
  own = db.classes.all_with_key(it => it.instructor, user.id).to_list()
  own.filter(((_, class)) => teaches(user, class))
}

pub fn taught_class(db: State, user: User, id: Str) -> Class {
  claim succeeds == is_instructor_of(db, user, id)
  claim if succeeds { db.classes.row(id) == result }

  if db.classes.get(id) is some(class) and teaches(user, class) { return class }
  fail calls.not_found("You don't teach a class at this address.")
}

// The students in a class, by id.
pub fn roster(db: State, user: User, class_id: Str) -> List<(Text, Enrollment)> {
  claim succeeds == is_instructor_of(db, user, class_id)
  claim if succeeds {
    every id: Text {
      (any entry in result { entry.0 == id }) == (db.enrollments.row((class_id, id)) is not none)
    }
  }

  _ = taught_class(db, user, class_id)
  db.enrollments.all().under(class_id).to_list().map(((key, it)) => (key.1, it))
}

pub fn enrollment(db: State, user: User, class_id: Str, student_id: Str) -> Enrollment {
  _ = taught_class(db, user, class_id)
  db.enrollments.get((class_id, student_id))
    else fail calls.not_found("That student isn't in this class.")
}

// A class's exercises, including its drafts, with the oldest first.
pub fn taught_exercises(db: State, user: User, class_id: Str) -> List<(Text, Exercise)> {
  claim succeeds == is_instructor_of(db, user, class_id)
  claim if succeeds {
    (every entry in result { db.exercises.row(entry.0) == entry.1 }) and every id: Text {
      (any entry in result { entry.0 == id }) == (db.exercises.row(id)?.class_id == class_id)
    }
  }

  _ = taught_class(db, user, class_id)
  db.exercises.all_with_key(it => it.class, class_id).to_list()
}

pub fn taught_exercise(db: State, user: User, id: Str) -> Exercise {
  claim succeeds == is_author_of(db, user, id)
  claim if succeeds { db.exercises.row(id) == result }

  if db.exercises.get(id) is some(exercise)
      and db.classes.get(exercise.class_id) is some(class)
      and teaches(user, class) {
    return exercise
  }

  fail calls.not_found("You have no such exercise. It may have been deleted.")
}

// A draft is refused with `if_draft`, but only its instructor learns that it's one.
pub fn published_exercise(db: State, user: User, id: Str, if_draft: CallError) -> Exercise {
  claim succeeds == (is_author_of(db, user, id) and is_published(db, id))
  claim if succeeds { db.exercises.row(id) == result }

  exercise = taught_exercise(db, user, id)
  if not exercise.is_published() { fail if_draft }
  exercise
}

// ## Students

pub spec fn is_assigned(db: State, user: User, exercise_id: Str) -> Bool {
  db.exercises.row(exercise_id) is some(exercise)
    and exercise.stage != :draft
    and db.enrollments.row((exercise.class_id, user.id)) is not none
}

// Any instructor's editor solves any problem, and one who is demoted has seen her own solutions.
pub fn has_solutions(db: State, user: User, class_id: Str) -> Bool {
  user.role >= Role.instructor.rank() or db.classes.get(class_id)?.instructor_id == user.id
}

// Returns the id of the class that this code lets the user into.
pub fn class_to_join(db: State, user: User, code: Str) -> Text {
  (id, _) = db.classes.find(it => it.code, code)
    else fail calls.invalid("No class has that code. Check it with your instructor.", field: "code")
  if has_solutions(db, user, id) {
    fail calls.forbidden("You have an instructor's view of the solutions, so you can't join.")
  }

  id
}

pub fn joined_classes(db: State, user: User) -> List<(Text, Class)> {
  keys = db.enrollments.all_with_key(it => it.student, user.id).keys()
  keys.map(((id, _)) => (id, joined_class(db, user, id)))
}

pub fn joined_class(db: State, user: User, id: Str) -> Class {
  if db.classes.get(id) is some(class) and db.enrollments.has((id, user.id)) { return class }
  fail calls.not_found("You aren't in a class at this address.")
}

// The published exercises of a class that the user is in, with the oldest first.
pub fn assigned_exercises(db: State, user: User, class_id: Str) -> List<(Text, Exercise)> {
  claim if succeeds {
    every entry in result {
      is_assigned(db, user, entry.0) and db.exercises.row(entry.0) == entry.1
    }
  }

  _ = joined_class(db, user, class_id)
  all = db.exercises.all_with_key(it => it.class, class_id).to_list()
  all.filter(((_, exercise)) => exercise.is_published())
}

pub fn assigned_exercise(db: State, user: User, id: Str) -> Exercise {
  claim succeeds == is_assigned(db, user, id)
  claim if succeeds { db.exercises.row(id) == result }

  if db.exercises.get(id) is some(exercise)
      and exercise.is_published()
      and db.enrollments.has((exercise.class_id, user.id)) {
    return exercise
  }

  fail calls.not_found("That exercise isn't in any of your classes.")
}

// ## Answers

pub spec fn saved_picks(db: State, exercise_id: Str, student_id: Str) -> List<Pick> {
  db.picks(private_rows.read_as(student_id), exercise_id)
}

// It comes from her own saved picks, on her own problem.
pub spec fn is_her_grade(db: State, exercise_id: Str, student_id: Str, grade: Grade) -> Bool {
  db.problem_for(exercise_id, student_id) is some(hers)
    and grading.is_grade_of(grade, hers, saved_picks(db, exercise_id, student_id))
}

// One student's picks in one exercise, in order.
pub fn picks(db: State, user: User, exercise_id: Str, student_id: Str) -> List<Pick> {
  claim succeeds == (user.id == student_id or is_author_of(db, user, exercise_id))

  if user.id != student_id { _ = taught_exercise(db, user, exercise_id) }
  db.picks(private_rows.read_as(student_id), exercise_id)
}

// The problem that those picks are for. Nobody has one in a draft.
pub fn problem_of(db: State, user: User, exercise_id: Str, student_id: Str) -> Problem {
  proved require is_published(db, exercise_id)
  claim succeeds == (user.id == student_id or is_author_of(db, user, exercise_id))
  claim if succeeds { db.problem_for(exercise_id, student_id) == result }

  if user.id != student_id { _ = taught_exercise(db, user, exercise_id) }
  db.problem_for(exercise_id, student_id) else panic("every student has been dealt a version")
}

// Not even an instructor sees someone else's practice.
pub fn own_round(db: State, user: User) -> Round? {
  claim if result is not none { db.practice.row(user.id)?.owner == user.id }

  stored = try db.practice.get(user.id)
  stored.read(private_rows.read_as(user.id))
}
