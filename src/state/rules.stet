// What every change to the tables has to obey, table by table. Each rule goes by its sentence,
// which is what the log gives if it's broken. The `proved require` below one also shows that no
// request can break it.
//
// The rules restate what the routes do on purpose, so they don't call access.stet or dealing.stet.
part of state

pub State is saved_state.Stored {
  keeps_members = true
  keeps_jobs = true
  staff_role = Role.admin.rank()  // The lowest rank for an export that takes `Staff`.

  // This runs after every change, and nothing is saved if a rule is broken.
  fn rules(before: State, after: State, edit tx: Tx) {
    // A new table won't compile until it's listed here.
    State {
      names: _,
      inviters: _,
      classes: _,
      enrollments: _,
      exercises: _,
      deals: _,
      answers: _,
      practice: _,
    } = after

    guard_names(before, after, edit tx)
    guard_inviters(before, after, edit tx)
    guard_classes(before, after, edit tx)
    guard_enrollments(before, after, edit tx)
    guard_exercises(before, after, edit tx)
    guard_deals(before, after, edit tx)
    guard_answers(before, after, edit tx)
    guard_practice(before, after, edit tx)

    // Stet only leaves the guards' proofs to each route if this function has such a line too.
    proved require true
  }
}

// ## Accounts

fn guard_names(before: State, after: State, edit tx: Tx) {
  tx.guard_rule(
    "only an admin can set someone else's name",
    tx.role >= Role.admin.rank()
      or after.names.all_changes(before.names, (member_id, _, _) => member_id == tx.user_id),
  )
}

fn guard_inviters(before: State, after: State, edit tx: Tx) {
  kept = tx.keeps_rule(
    "an admin only invites in her own name",
    after.inviters.all_changes(before.inviters, (_, _, sender_id) => {
      tx.role >= Role.admin.rank() and (sender_id is none or sender_id == tx.user_id)
    }),
  )
  proved require kept
}

// ## Classes

fn guard_classes(before: State, after: State, edit tx: Tx) {
  kept = tx.keeps_rule(
    "only its instructor can change a class",
    after.classes.all_changes(before.classes, (_, old_class, new_class) => {
      tx.role >= Role.instructor.rank()
        and new_class?.instructor_id == tx.user_id
        and (old_class is none or old_class?.instructor_id == tx.user_id)
    }),
  )
  proved require kept
}

fn State.is_taught_by(self, class_id: Str, tx: Tx) -> Bool {
  tx.role >= Role.instructor.rank() and @classes.get(class_id)?.instructor_id == tx.user_id
}

// Any instructor's editor solves any problem, and one who is demoted has seen her own solutions.
fn State.opens_solutions_to(self, class_id: Str, tx: Tx) -> Bool {
  tx.role >= Role.instructor.rank() or @classes.get(class_id)?.instructor_id == tx.user_id
}

// ## Enrollments

fn guard_enrollments(before: State, after: State, edit tx: Tx) {
  var kept = tx.keeps_rule(
    "a student joins by herself, and only her instructor removes her",
    after.enrollments.all_changes(before.enrollments, (key, _, enrollment) => {
      (class_id, student_id) = key
      if enrollment is none { before.is_taught_by(class_id, tx) } else { student_id == tx.user_id }
    }),
  )
  proved require kept

  kept = tx.keeps_rule(
    "someone with an instructor's view of the solutions doesn't join",
    after.enrollments.all_changes(before.enrollments, (key, _, enrollment) => {
      enrollment is none or not before.opens_solutions_to(key.0, tx)
    }),
  )
  proved require kept

  kept = tx.keeps_rule(
    "a student who joins is dealt her versions",
    after.enrollments.all_changes(before.enrollments, (key, _, enrollment) => {
      if enrollment is none { return true }
      set = after.exercises.all_with_key(it => it.class, key.0).to_list()
      set.all(((id, exercise)) => not exercise.is_dealt() or after.deals.has((id, key.1)))
    }),
  )
  proved require kept
}

// ## Exercises

fn guard_exercises(before: State, after: State, edit tx: Tx) {
  var kept = tx.keeps_rule(
    "only a class's instructor sets its exercises",
    after.exercises.all_changes(before.exercises, (_, old_row, new_row) => {
      if old_row is some(was) and not before.is_taught_by(was.class_id, tx) { return false }
      exercise = new_row else return true
      before.is_taught_by(exercise.class_id, tx)
    }),
  )
  proved require kept

  kept = tx.keeps_rule(
    "a published exercise keeps its problem, versions and class",
    after.exercises.all_changes(before.exercises, (_, old_row, new_row) => {
      (some(was), some(exercise)) = (old_row, new_row) else return true
      if was.stage == :draft { return true }
      exercise.stage != :draft
        and (exercise.problem, exercise.class_id) == (was.problem, was.class_id)
        and exercise.versions == was.versions
    }),
  )
  proved require kept

  kept = tx.keeps_rule(
    "an exercise that has been answered isn't deleted",
    after.exercises.all_changes(before.exercises, (id, _, exercise) => {
      exercise is not none or after.answers.count_under(id) == 0
    }),
  )
  proved require kept

  kept = tx.keeps_rule(
    "no exercise is made or published in the old order at ties",
    after.exercises.all_changes(before.exercises, (_, old_row, new_row) => {
      some(exercise) = new_row else return true
      if exercise.problem.tie_order == :newcomer_first { return true }
      old_row is some(was)
        and was.problem == exercise.problem
        and (was.stage == :draft) == (exercise.stage == :draft)
    }),
  )
  proved require kept

  guard_versions(before, after, edit tx)
}

fn guard_versions(before: State, after: State, edit tx: Tx) {
  var kept = tx.keeps_rule(
    "versions match their pattern, and share no solution",
    after.exercises.all_changes(before.exercises, (_, old_row, new_row) => {
      some(exercise) = new_row else return true
      all = exercise.versions else return true
      (old_row?.problem == exercise.problem and old_row?.versions == exercise.versions)
        or versions.are_fit(exercise.problem, all)
    }),
  )
  proved require kept

  kept = tx.keeps_rule(
    "it takes two versions to publish",
    after.exercises.all_changes(before.exercises, (_, old_row, new_row) => {
      some(exercise) = new_row else return true
      if old_row is some(was) and was.stage != :draft { return true }
      exercise.stage == :draft or not exercise.has_too_few_versions()
    }),
  )
  proved require kept

  kept = tx.keeps_rule(
    "publishing versions deals one to every student",
    after.exercises.all_changes(before.exercises, (id, old_row, new_row) => {
      exercise = new_row else return true
      if old_row?.is_dealt() == true or not exercise.is_dealt() { return true }
      roster = after.enrollments.all().under(exercise.class_id).keys()
      roster.all(key => after.deals.has((id, key.1)))
    }),
  )
  proved require kept
}

// Whether each student of its class has to have a version.
pub fn Exercise.is_dealt(self) -> Bool { @stage != :draft and @versions is not none }

// ## Deals

fn guard_deals(before: State, after: State, edit tx: Tx) {
  kept = tx.keeps_rule(
    "a student's version never changes",
    after.deals.all_changes(before.deals, (key, old_number, _) => {
      old_number is none or not after.exercises.has(key.0)
    }),
  )
  proved require kept

  tx.guard_rule(
    "a student gets one of the versions that have been dealt least",
    after.deals.all_changes(before.deals, (key, _, new_number) => {
      number = new_number else return true
      after.is_fair_deal(key.0, key.1, number)
    }),
  )
}

// Once she has it, no version has been dealt two times fewer than hers.
fn State.is_fair_deal(self, exercise_id: Str, student_id: Str, number: Int) -> Bool {
  exercise = @exercises.get(exercise_id) else return false
  all = exercise.versions else return false
  times = List.filled_by(all.size, place => @times_dealt(exercise_id, place + 1))
  exercise.stage != :draft
    and @enrollments.has((exercise.class_id, student_id))
    and times.get(number - 1) is some(hers)
    and times.all(other => hers <= other + 1)
}

// ## Answers

fn guard_answers(before: State, after: State, edit tx: Tx) {
  var kept = tx.keeps_rule(
    "an answer is never changed or removed",
    after.answers.all_old_rows(before.answers, _ => false),
  )
  proved require kept

  kept = tx.keeps_rule(
    "steps are answered in order",
    after.answers.all_changes(before.answers, (key, _, _) => {
      (exercise_id, student_id, step) = key
      step == before.answers.count_under((exercise_id, student_id))
    }),
  )
  proved require kept

  kept = tx.keeps_rule(
    "a student answers for herself, in her class, while it's open",
    after.answers.all_changes(before.answers, (key, _, answer) => {
      (exercise_id, student_id, _) = key
      exercise = before.exercises.get(exercise_id) else return false
      student_id == tx.user_id
        and answer?.owner == student_id
        and before.enrollments.has((exercise.class_id, student_id))
        and exercise.stage_at(tx.now) == :open
    }),
  )
  proved require kept

  kept = tx.keeps_rule(
    "someone with an instructor's view of the solutions doesn't answer",
    after.answers.all_changes(before.answers, (key, _, _) => {
      before.exercises.get(key.0) is some(set) and not before.opens_solutions_to(set.class_id, tx)
    }),
  )
  proved require kept

  kept = tx.keeps_rule(
    "an answer is one of its step's choices",
    after.answers.all_changes(before.answers, (key, _, answer) => {
      (exercise_id, student_id, _) = key
      given = before.problem_for(exercise_id, student_id) else return false
      stored = answer else return false
      reader = private_rows.read_as(student_id)
      stored.read(reader) is some(pick)
        and is_on_offer(given, before.picks(reader, exercise_id), pick)
    }),
  )
  proved require kept
}

// After the last step, nothing is.
fn is_on_offer(given: Problem, earlier: [Pick], pick: Pick) -> Bool {
  claim result == marking.reached(Machine(given), earlier).offers(pick)

  marking.replay(given, earlier).cpu.choices().has(pick)
}

// ## Practice

fn guard_practice(before: State, after: State, edit tx: Tx) {
  var kept = tx.keeps_rule(
    "nobody changes someone else's practice",
    after.practice.all_changes(before.practice, (id, _, round) => {
      id == tx.user_id and round?.owner == id
    }),
  )
  proved require kept

  kept = tx.keeps_rule(
    "practice gains one of its choices, or starts a new round",
    after.practice.all_changes(before.practice, (id, old_row, new_row) => {
      reader = private_rows.read_as(id)
      round = new_row?.read(reader) else return false
      was = old_row?.read(reader) else return round.picks.is_empty()
      round.follows(was)
    }),
  )
  proved require kept

  // These two pass a round that has picks, which is already under way and keeps its problem.
  kept = tx.keeps_rule(
    "practice doesn't deal processes that Suggest can make",
    after.practice.all_changes(before.practice, (id, _, new_row) => {
      round = new_row?.read(private_rows.read_as(id)) else return false
      not round.picks.is_empty() or not generator.can_suggest(round.problem.processes)
    }),
  )
  proved require kept

  kept = tx.keeps_rule(
    "no round is started in the old order at ties",
    after.practice.all_changes(before.practice, (id, _, new_row) => {
      round = new_row?.read(private_rows.read_as(id)) else return false
      not round.picks.is_empty() or round.problem.tie_order == :newcomer_first
    }),
  )
  proved require kept
}

fn Round.follows(self, was: Round) -> Bool {
  pick = @picks.last() else return @number > was.number
  @number == was.number
    and @problem == was.problem
    and @picks[..@picks.size - 1] == was.picks
    and is_on_offer(was.problem, was.picks, pick)
}
