// A student's attempt at an exercise. She has just one, which begins with her first answer.
import calls
import server/backend { Now, User }
import server/private_rows { Private }
import /share/problem { Pick, Problem }
import ./access
import ./roles { Role }
import ./state { State }
import ./tutor/board { Board }
import ./tutor/habit
import ./tutor/machine { Machine }
import ./tutor/marking

// `has_solutions` is true for someone who can't answer, since she has an instructor's view of them.
pub data Attempt {
  class_id: Text,
  title: Text,
  due: Moment?,
  is_open: Bool,
  has_solutions: Bool,
  has_versions: Bool,
  board: Board,
}

export query mine(user: User, db: State, now: Now, id: Text) -> Attempt {
  claim succeeds == access.is_assigned(db, user, id)
  claim never uses habit.of_policy except [marking.replay, Board.new]
  claim before marking.replay(_, replayed) { replayed == access.saved_picks(db, id, user.id) }
  claim if succeeds {
    db.problem_for(id, user.id) is some(hers)
      and result.board.shows(hers, marking.replay(hers, access.saved_picks(db, id, user.id)))
  }

  exercise = access.assigned_exercise(db, user, id)
  given = access.problem_of(db, user, id, user.id)
  picks = access.picks(db, user, id, user.id)
  Attempt {
    class_id: exercise.class_id,
    title: exercise.title,
    due: exercise.due,
    is_open: exercise.stage_at(now) == :open,
    has_solutions: access.has_solutions(db, user, exercise.class_id),
    has_versions: exercise.versions is not none,
    board: Board(given, marking.replay(given, picks)),
  }
}

// `step` is the one that she was looking at, so a screen that's behind can't answer a later one.
export mutation answer(user: User, edit db: State, now: Now, id: Text, step: Int, pick: Pick) {
  claim never uses habit.of_policy except [marking.replay]
  claim before marking.replay(_, replayed) { replayed == access.saved_picks(old db, id, user.id) }

  // It takes any choice on offer for her next step, right or wrong, and saves that one.
  claim if access.is_assigned(old db, user, id) and (old db).exercises.row(id) is some(set) {
    is_student = user.role < Role.instructor.rank()
      and (old db).classes.row(set.class_id)?.instructor_id != user.id
    if is_student and set.stage_at(now) == :open {
      earlier = access.saved_picks(old db, id, user.id)
      (old db).problem_for(id, user.id) is some(hers)
        and succeeds
          == (step == earlier.size and marking.reached(Machine(hers), earlier).offers(pick))
    }
  }

  claim if succeeds {
    db.answers.row((id, user.id, step)) == Private(user.id, pick)
  }

  exercise = access.assigned_exercise(db, user, id)
  if exercise.stage_at(now) != :open {
    fail calls.invalid("This exercise has closed, so it takes no more answers.")
  }

  if access.has_solutions(db, user, exercise.class_id) {
    fail calls.forbidden("You have an instructor's view of the solutions, so you can't answer.")
  }

  given = access.problem_of(db, user, id, user.id)
  check_answer(given, access.picks(db, user, id, user.id), step, pick)
  db.answers.insert((id, user.id, step), Private(user.id, pick))
}

// No refusal depends on whether the pick is right, so she can't learn the solution by trying.
pub fn check_answer(given: Problem, earlier: [Pick], step: Int, pick: Pick) {
  claim succeeds == (step == earlier.size and marking.reached(Machine(given), earlier).offers(pick))

  if step < earlier.size {
    fail calls.invalid("You've already answered that step, and your first answer stands.")
  }

  if step > earlier.size { fail calls.invalid("Answer the earlier steps first.") }
  cpu = marking.replay(given, earlier).cpu
  if cpu.is_done() { fail calls.invalid("Every process has finished.") }
  if not cpu.choices().has(pick) {
    fail calls.invalid("Pick a process that still has work to do.")
  }
}
