// What the server saves. Rows are held in memory, and each change is synced to a log on disk before
// the reply is sent. state/rules.stet guards each change, and state/upgrades.stet reads older rows.
import server/members
import server/private_rows { Private, Reader }
import server/saved_state { Tx }
import server/store
import /share/problem { Pick, Problem }
import ./roles { Role }
import ./tutor/generator
import ./tutor/machine { Machine }
import ./tutor/marking
import ./tutor/versions

part state/rules, state/upgrades

pub type UserName = Text
  where not it.is_blank() and it.char_count() <= 100, "Enter a name of up to 100 characters."

pub type Title = Text
  where not it.is_blank() and it.char_count() <= 80, "Enter a title of up to 80 characters."

// Students join with the `code`.
pub data Class { title: Title, instructor_id: Text, code: Text }

pub data ClassIndexes { instructor: store.Index<Text>, code: store.Index<Text> }

pub ClassIndexes is store.Indexes<Text, Class> {
  fn add_keys(edit self, _id: Text, class: Class) {
    @instructor.add(class.instructor_id)
    @code.add_unique(class.code)
  }
}

// Anyone can type any name, so an instructor knows a student by her confirmed address.
pub data Enrollment { joined: Moment, email: Text }

pub data EnrollmentIndexes { student: store.Index<Text> }

pub EnrollmentIndexes is store.Indexes<(Text, Text), Enrollment> {
  fn add_keys(edit self, key: (Text, Text), _enrollment: Enrollment) { @student.add(key.1) }
}

pub type Stage = draft | open | closed

// With "Different numbers for each student", it has a list of `versions`, and `problem` is their
// pattern.
pub data Exercise {
  class_id: Text,
  title: Title,
  problem: Problem,
  due: Moment?,
  stage: Stage,
  versions: List<Problem>? = none,
}

// The rules and claims spell this out for themselves, so that they would notice a mistake in it.
pub fn Exercise.is_published(self) -> Bool { @stage != :draft }

// An open exercise closes by itself when it's due.
pub fn Exercise.stage_at(self, now: Moment) -> Stage {
  // The rules and the mutations both call this, so only this claim would notice a mistake in it.
  claim (result == :open) == (@stage == :open and (@due is none or (@due is some(at) and now < at)))

  if @stage == :open and @due is some(due) and now >= due { :closed } else { @stage }
}

pub fn Exercise.has_too_few_versions(self) -> Bool {
  claim result == (@versions is some(all) and all.size < 2)

  @versions is some(all) and all.size < versions.min_versions
}

pub data ExerciseIndexes { class: store.Index<Text> }

pub ExerciseIndexes is store.Indexes<Text, Exercise> {
  fn add_keys(edit self, _id: Text, exercise: Exercise) { @class.add(exercise.class_id) }
}

pub data DealIndexes { version: store.Index<(Text, Int)> }

pub DealIndexes is store.Indexes<(Text, Text), Int> {
  fn add_keys(edit self, key: (Text, Text), number: Int) { @version.add((key.0, number)) }
}

// A made-up problem that someone is practicing on. `number` counts their rounds.
pub data Round { number: Int, problem: Problem, picks: List<Pick> = [] }

pub type State {
  pub names: store.Table<Text, UserName> = store.Table(),  // by user id
  pub classes: store.Table<Text, Class, store.InMemory, ClassIndexes> = store.Table(),
  pub exercises: store.Table<Text, Exercise, store.InMemory, ExerciseIndexes> = store.Table(),

  // By class and student.
  pub enrollments: store.Table<(Text, Text), Enrollment, store.InMemory, EnrollmentIndexes> =
    store.Table(),

  // By exercise and student: the number of her version, from 1. It stays if she's removed.
  pub deals: store.Table<(Text, Text), Int, store.InMemory, DealIndexes> = store.Table(),

  // By exercise, student and step. Each belongs to its student.
  pub answers: store.Table<(Text, Text, Int), Private<Pick>> = store.Table(),

  // Each user's latest round, by their id.
  pub practice: store.Table<Text, Private<Round>> = store.Table(),

  // By user id: the admin who last invited them. Older invitations have no row.
  pub inviters: store.Table<Text, Text> = store.Table(),
}

pub State is store.Tables

// What a student is shown and marked on. If it has versions, that's hers, and never the pattern.
pub fn State.problem_for(self, exercise_id: Str, student_id: Str) -> Problem? {
  // The rules and the routes all call this, so only this claim would notice a mistake in it.
  claim if @exercises.row(exercise_id) is some(set) {
    if set.versions is some(all) {
      result == all.get((@deals.row((exercise_id, student_id)) else 0) - 1)
    } else {
      result == set.problem
    }
  }

  exercise = try @exercises.get(exercise_id)
  all = exercise.versions else return exercise.problem
  number = try @deals.get((exercise_id, student_id))
  all.get(number - 1)
}

pub fn State.times_dealt(self, exercise_id: Str, number: Int) -> Int {
  @deals.count_by(it => it.version, (exercise_id, number))
}

// The picks that the reader's owner has made in an exercise, in order.
pub fn State.picks(self, reader: Reader, exercise_id: Str) -> List<Pick> {
  claim result.size == @answers.count_under((exercise_id, reader.owner))

  // The rules number the steps from 0, with no gaps.
  claim if every step: Int {
    @answers.row((exercise_id, reader.owner, step)) is none or 0 <= step < result.size
  } {
    every step, pick in result {
      @answers.row((exercise_id, reader.owner, step))?.read(reader) == pick
    }
  }

  rows = @answers.all().under((exercise_id, reader.owner)).to_list()
  spec steps = rows.map(((key, _)) => key.2)
  prove every i in 1..steps.size { steps[i - 1] < steps[i] }
  prove every i in 0..steps.size { steps[0] + i <= steps[i] }
  prove every i in 0..steps.size { steps[i] + (steps.size - 1 - i) <= steps[steps.size - 1] }
  prove every i, row in rows { @answers.row((exercise_id, reader.owner, steps[i])) == row.1 }
  rows.map(
    ((_, answer)) => answer.read(reader) else panic("an answer belongs to the student in its key")
  )
}

pub const database = saved_state.Database<State>.new()

// Users sign in with an email address that they've shown is theirs. Their session is in a cookie.
pub const store_options: saved_state.Options = saved_state.Options {
  members: members.Options {
    token_transport: :cookie,
    names: :confirmed_emails,
    // Any admin can demote or disable the rest, so that one who leaves can be removed.
    top_role: Role.admin.rank(),
  },
}
