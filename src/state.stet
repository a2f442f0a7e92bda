// What the server saves, and the rules that it follows. Rows are held in memory, and each change is
// synced to a log on disk before the reply is sent.
import server/members
import server/private_rows { Private, Reader }
import server/saved_state
import server/store
import /share/problem { Pick, Problem }
import ./roles { Role }
import ./tutor/generator
import ./tutor/machine { Machine }
import ./tutor/marking
import ./tutor/versions

part state/upgrades

pub type UserName = Text
  where not it.is_blank() and it.char_count() <= 100, "Enter a name of up to 100 characters."

pub type Title = Text
  where not it.is_blank() and it.char_count() <= 80, "Enter a title of up to 80 characters."

// Students join with the `code`.
pub data Class { title: Title, instructor_id: Text, code: Text }

pub data ClassIndexes { instructor: store.Index<Text>, code: store.Index<Text> }

pub ClassIndexes is store.Indexes<Text, Class> {
  fn add_keys(edit self, _id: Text, class: Class) {
    @instructor.add(class.instructor_id)
    @code.add_unique(class.code)
  }
}

// Anyone can type any name, so an instructor knows a student by her confirmed address.
pub data Enrollment { joined: Moment, email: Text }

pub data EnrollmentIndexes { student: store.Index<Text> }

pub EnrollmentIndexes is store.Indexes<(Text, Text), Enrollment> {
  fn add_keys(edit self, key: (Text, Text), _enrollment: Enrollment) { @student.add(key.1) }
}

pub type Stage = draft | open | closed

// With "Different numbers for each student", it has a list of `versions`, and `problem` is their
// pattern.
pub data Exercise {
  class_id: Text,
  title: Title,
  problem: Problem,
  due: Moment?,
  stage: Stage,
  versions: List<Problem>? = none,
}

// An open exercise closes by itself when it's due.
pub fn Exercise.stage_at(self, now: Moment) -> Stage {
  // The rules and the mutations both call this, so only this claim would notice a mistake in it.
  claim (result == :open) == (@stage == :open and (@due is none or (@due is some(at) and now < at)))

  if @stage == :open and @due is some(due) and now >= due { :closed } else { @stage }
}

// Whether each student of its class has a version.
pub fn Exercise.is_dealt(self) -> Bool { @stage != :draft and @versions is not none }

// A draft whose versions were matched in the old order, and may differ in length in the new one.
pub fn Exercise.is_outdated(self) -> Bool { @stage == :draft and @problem.has_old_order() }

pub fn Exercise.has_too_few_versions(self) -> Bool {
  claim result == (@versions is some(all) and all.size < 2)

  @versions is some(all) and all.size < versions.min_versions
}

pub data ExerciseIndexes { class: store.Index<Text> }

pub ExerciseIndexes is store.Indexes<Text, Exercise> {
  fn add_keys(edit self, _id: Text, exercise: Exercise) { @class.add(exercise.class_id) }
}

pub data DealIndexes { version: store.Index<(Text, Int)> }

pub DealIndexes is store.Indexes<(Text, Text), Int> {
  fn add_keys(edit self, key: (Text, Text), number: Int) { @version.add((key.0, number)) }
}

// A made-up problem that someone is practicing on. `number` counts their rounds.
pub data Round { number: Int, problem: Problem, picks: List<Pick> = [] }

pub type State {
  pub names: store.Table<Text, UserName> = store.Table(),  // by user id
  pub classes: store.Table<Text, Class, store.InMemory, ClassIndexes> = store.Table(),
  pub exercises: store.Table<Text, Exercise, store.InMemory, ExerciseIndexes> = store.Table(),

  // By class and student.
  pub enrollments: store.Table<(Text, Text), Enrollment, store.InMemory, EnrollmentIndexes> =
    store.Table(),

  // By exercise and student: the number of her version, from 1. It stays if she's removed.
  pub deals: store.Table<(Text, Text), Int, store.InMemory, DealIndexes> = store.Table(),

  // By exercise, student and step. Each belongs to its student.
  pub answers: store.Table<(Text, Text, Int), Private<Pick>> = store.Table(),

  // Each user's latest round, by their id.
  pub practice: store.Table<Text, Private<Round>> = store.Table(),

  // By user id: the admin who last invited them. Older invitations have no row.
  pub inviters: store.Table<Text, Text> = store.Table(),
}

pub State is store.Tables

// What a student is shown and marked on. If it has versions, that's hers, and never the pattern.
pub fn State.problem_for(self, exercise_id: Str, student_id: Str) -> Problem? {
  // The rules and the routes all call this, so only this claim would notice a mistake in it.
  claim if @exercises.row(exercise_id) is some(set) {
    if set.versions is some(all) {
      result == all.get((@deals.row((exercise_id, student_id)) else 0) - 1)
    } else {
      result == set.problem
    }
  }

  exercise = try @exercises.get(exercise_id)
  all = exercise.versions else return exercise.problem
  number = try @deals.get((exercise_id, student_id))
  all.get(number - 1)
}

pub fn State.times_dealt(self, exercise_id: Str, number: Int) -> Int {
  @deals.count_by(it => it.version, (exercise_id, number))
}

// The picks that the reader's owner has made in an exercise, in order.
pub fn State.picks(self, reader: Reader, exercise_id: Str) -> List<Pick> {
  claim result.size == @answers.count_under((exercise_id, reader.owner))

  // The rules below number the steps from 0, with no gaps.
  claim if every step: Int {
    @answers.row((exercise_id, reader.owner, step)) is none or 0 <= step < result.size
  } {
    every step, pick in result {
      @answers.row((exercise_id, reader.owner, step))?.read(reader) == pick
    }
  }

  rows = @answers.all().under((exercise_id, reader.owner)).to_list()
  spec steps = rows.map(((key, _)) => key.2)
  prove every i in 1..steps.size { steps[i - 1] < steps[i] }
  prove every i in 0..steps.size { steps[0] + i <= steps[i] }
  prove every i in 0..steps.size { steps[i] + (steps.size - 1 - i) <= steps[steps.size - 1] }
  prove every i, row in rows { @answers.row((exercise_id, reader.owner, steps[i])) == row.1 }
  rows.map(
    ((_, answer)) => answer.read(reader) else panic("an answer belongs to the student in its key")
  )
}

pub const database = saved_state.Database<State>.new()

// Users sign in with an email address that they've shown is theirs. Their session is in a cookie.
pub const store_options: saved_state.Options = saved_state.Options {
  members: members.Options {
    token_transport: :cookie,
    names: :confirmed_emails,
    // Any admin can demote or disable the rest, so that one who leaves can be removed.
    top_role: Role.admin.rank(),
  },
}

pub State is saved_state.Stored {
  keeps_members = true
  keeps_jobs = true
  staff_role = Role.admin.rank()  // The lowest rank for an export that takes `Staff`.

  // This runs after every change, and nothing is saved if a rule is broken. Each `proved require`
  // also shows that no mutation can break its rule.
  fn rules(before: State, after: State, edit tx: saved_state.Tx) {
    State { names, classes, exercises, enrollments, deals, answers, practice, inviters } = after

    only_own_name = names.all_changes(before.names, (member_id, _, _) => member_id == tx.user_id)
    is_admin = tx.role >= Role.admin.rank()
    tx.guard_rule("only an admin can set someone else's name", only_own_name or is_admin)

    own_invitations = inviters.all_changes(before.inviters, (_, _, sender_id) => {
      is_admin and (sender_id is none or sender_id == tx.user_id)
    })

    kept_invitations = tx.keeps_rule("an admin only invites in her own name", own_invitations)
    proved require kept_invitations

    only_own_classes = classes.all_changes(before.classes, (_, old_class, new_class) => {
      tx.role >= Role.instructor.rank()
        and new_class?.instructor_id == tx.user_id
        and (old_class is none or old_class?.instructor_id == tx.user_id)
    })

    kept_classes = tx.keeps_rule("only its instructor can change a class", only_own_classes)
    proved require kept_classes

    own_enrollments = enrollments.all_changes(before.enrollments, (key, _, enrollment) => {
      (class_id, student_id) = key
      if enrollment is none { before.is_taught_by(class_id, tx) } else { student_id == tx.user_id }
    })

    kept_enrollments = tx.keeps_rule(
      "a student joins by herself, and only her instructor removes her",
      own_enrollments,
    )
    proved require kept_enrollments

    own_exercises = exercises.all_changes(before.exercises, (_, old_row, new_row) => {
      if old_row is some(was) and not before.is_taught_by(was.class_id, tx) { return false }
      exercise = new_row else return true
      before.is_taught_by(exercise.class_id, tx)
    })

    kept_exercises = tx.keeps_rule("only a class's instructor sets its exercises", own_exercises)
    proved require kept_exercises

    problems_are_fixed = exercises.all_changes(before.exercises, (_, old_row, new_row) => {
      (some(was), some(exercise)) = (old_row, new_row) else return true
      if was.stage == :draft { return true }
      exercise.stage != :draft
        and (exercise.problem, exercise.class_id) == (was.problem, was.class_id)
        and exercise.versions == was.versions
    })

    kept_problems = tx.keeps_rule(
      "a published exercise keeps its problem, versions and class",
      problems_are_fixed,
    )
    proved require kept_problems

    versions_fit = exercises.all_changes(before.exercises, (_, old_row, new_row) => {
      some(exercise) = new_row else return true
      all = exercise.versions else return true
      (old_row?.problem == exercise.problem and old_row?.versions == exercise.versions)
        or versions.are_fit(exercise.problem, all)
    })

    kept_fit = tx.keeps_rule("versions match their pattern, and share no solution", versions_fit)
    proved require kept_fit

    enough_versions = exercises.all_changes(before.exercises, (_, old_row, new_row) => {
      some(exercise) = new_row else return true
      if old_row is some(was) and was.stage != :draft { return true }
      exercise.stage == :draft or not exercise.has_too_few_versions()
    })

    kept_enough = tx.keeps_rule("it takes two versions to publish", enough_versions)
    proved require kept_enough

    only_older_exercises = exercises.all_changes(before.exercises, (_, old_row, new_row) => {
      some(exercise) = new_row else return true
      if exercise.problem.tie_order == :newcomer_first { return true }
      old_row is some(was)
        and was.problem == exercise.problem
        and (was.stage == :draft) == (exercise.stage == :draft)
    })

    only_older_rounds = practice.all_changes(before.practice, (id, _, new_row) => {
      round = new_row?.read(private_rows.read_as(id)) else return false
      not round.picks.is_empty() or round.problem.tie_order == :newcomer_first
    })

    kept_ties = tx.keeps_rule(
      "nothing is made, published or started in the old order at ties",
      only_older_exercises and only_older_rounds,
    )
    proved require kept_ties

    deals_are_final = deals.all_changes(before.deals, (key, old_number, _) => {
      old_number is none or not exercises.has(key.0)
    })

    kept_deals = tx.keeps_rule("a student's version never changes", deals_are_final)
    proved require kept_deals

    deals_are_even = deals.all_changes(before.deals, (key, _, new_number) => {
      number = new_number else return true
      after.is_fair_deal(key.0, key.1, number)
    })

    tx.guard_rule("a student gets one of the versions that have been dealt least", deals_are_even)

    newcomers_are_dealt = enrollments.all_changes(before.enrollments, (key, _, enrollment) => {
      if enrollment is none { return true }
      set = exercises.all_with_key(it => it.class, key.0).to_list()
      set.all(((id, exercise)) => not exercise.is_dealt() or deals.has((id, key.1)))
    })

    classes_are_dealt = exercises.all_changes(before.exercises, (id, old_row, new_row) => {
      exercise = new_row else return true
      if old_row?.is_dealt() == true or not exercise.is_dealt() { return true }
      enrollments.all().under(exercise.class_id).keys().all(key => deals.has((id, key.1)))
    })

    kept_dealing =
      tx.keeps_rule("every student has a version", newcomers_are_dealt and classes_are_dealt)
    proved require kept_dealing

    marks_stay = exercises.all_changes(before.exercises, (id, _, exercise) => {
      exercise is not none or answers.count_under(id) == 0
    })

    kept_marks = tx.keeps_rule("an exercise that has been answered isn't deleted", marks_stay)
    proved require kept_marks

    answers_are_final = answers.all_old_rows(before.answers, _ => false)
    kept_answers = tx.keeps_rule("an answer is never changed or removed", answers_are_final)
    proved require kept_answers

    in_order = answers.all_changes(before.answers, (key, _, _) => {
      (exercise_id, student_id, step) = key
      step == before.answers.count_under((exercise_id, student_id))
    })

    kept_order = tx.keeps_rule("steps are answered in order", in_order)
    proved require kept_order

    may_answer = answers.all_changes(before.answers, (key, _, answer) => {
      (exercise_id, student_id, _) = key
      exercise = before.exercises.get(exercise_id) else return false
      student_id == tx.user_id
        and answer?.owner == student_id
        and before.enrollments.has((exercise.class_id, student_id))
        and exercise.stage_at(tx.now) == :open
    })

    kept_answering =
      tx.keeps_rule("a student answers for herself, in her class, while it's open", may_answer)
    proved require kept_answering

    only_students_join = enrollments.all_changes(before.enrollments, (key, _, enrollment) => {
      enrollment is none or not before.opens_solutions_to(key.0, tx)
    })

    only_students_answer = answers.all_changes(before.answers, (key, _, _) => {
      before.exercises.get(key.0) is some(set) and not before.opens_solutions_to(set.class_id, tx)
    })

    kept_solutions = tx.keeps_rule(
      "someone with an instructor's view of the solutions doesn't join or answer",
      only_students_join and only_students_answer,
    )
    proved require kept_solutions

    were_offered = answers.all_changes(before.answers, (key, _, answer) => {
      (exercise_id, student_id, _) = key
      given = before.problem_for(exercise_id, student_id) else return false
      stored = answer else return false
      reader = private_rows.read_as(student_id)
      stored.read(reader) is some(pick)
        and is_on_offer(given, before.picks(reader, exercise_id), pick)
    })

    kept_offers = tx.keeps_rule("an answer is one of its step's choices", were_offered)
    proved require kept_offers

    own_practice = practice.all_changes(
      before.practice,
      (id, _, round) => id == tx.user_id and round?.owner == id,
    )
    kept_practice = tx.keeps_rule("nobody changes someone else's practice", own_practice)
    proved require kept_practice

    practice_goes_on = practice.all_changes(before.practice, (id, old_row, new_row) => {
      reader = private_rows.read_as(id)
      round = new_row?.read(reader) else return false
      was = old_row?.read(reader) else return round.picks.is_empty()
      round.follows(was)
    })

    kept_rounds =
      tx.keeps_rule("practice gains one of its choices, or starts a new round", practice_goes_on)
    proved require kept_rounds

    // A round that has picks is already under way, and keeps its problem.
    deals_no_suggestion = practice.all_changes(before.practice, (id, _, new_row) => {
      round = new_row?.read(private_rows.read_as(id)) else return false
      not round.picks.is_empty() or not generator.can_suggest(round.problem.processes)
    })

    kept_suggestions =
      tx.keeps_rule("practice doesn't deal processes that Suggest can make", deals_no_suggestion)
    proved require kept_suggestions
  }
}

// After the last step, nothing is.
fn is_on_offer(given: Problem, earlier: [Pick], pick: Pick) -> Bool {
  claim result == marking.reached(Machine(given), earlier).offers(pick)

  marking.replay(given, earlier).cpu.choices().has(pick)
}

fn Round.follows(self, was: Round) -> Bool {
  pick = @picks.last() else return @number > was.number
  @number == was.number
    and @problem == was.problem
    and @picks[..@picks.size - 1] == was.picks
    and is_on_offer(was.problem, was.picks, pick)
}

// Once she has it, no version has been dealt two times fewer than hers.
fn State.is_fair_deal(self, exercise_id: Str, student_id: Str, number: Int) -> Bool {
  exercise = @exercises.get(exercise_id) else return false
  all = exercise.versions else return false
  times = List.filled_by(all.size, place => @times_dealt(exercise_id, place + 1))
  exercise.stage != :draft
    and @enrollments.has((exercise.class_id, student_id))
    and times.get(number - 1) is some(hers)
    and times.all(other => hers <= other + 1)
}

fn State.is_taught_by(self, class_id: Str, tx: saved_state.Tx) -> Bool {
  tx.role >= Role.instructor.rank() and @classes.get(class_id)?.instructor_id == tx.user_id
}

// Any instructor's editor solves any problem, and one who is demoted has seen her own solutions.
fn State.opens_solutions_to(self, class_id: Str, tx: saved_state.Tx) -> Bool {
  tx.role >= Role.instructor.rank() or @classes.get(class_id)?.instructor_id == tx.user_id
}
