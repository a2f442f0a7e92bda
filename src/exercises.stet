// Setting exercises. Each begins as a draft, and its problem is fixed once it's published.
import calls { Edit, Seen }
import cores
import server/backend { After, Now, Tx, User }
import /share/problem { Problem }
import ./access
import ./dealing
import ./old_order
import ./state { database, Exercise, State, Title }
import ./tutor/version_search
import ./tutor/versions

pub type Stage = state.Stage

// `has_versions` is the setting "Different numbers for each student".
pub data Details { title: Title, due: Moment?, problem: Problem, has_versions: Bool = false }

// It has the versions too, so that just those that were shown can be published.
pub data SetExercise {
  key id: Text,
  class_id: Text,
  details: Details,
  stage: Stage,
  versions: List<Problem>?,
}

fn Details.new(exercise: Exercise) -> Details {
  Details {
    title: exercise.title,
    due: exercise.due,
    problem: old_order.problem_to_edit(exercise),
    has_versions: exercise.versions is not none,
  }
}

pub fn SetExercise.new(id: Str, exercise: Exercise, now: Moment) -> SetExercise {
  SetExercise {
    id,
    class_id: exercise.class_id,
    details: Details(exercise),
    stage: exercise.stage_at(now),
    versions: exercise.versions,
  }
}

export query list(user: User, db: State, now: Now, class_id: Text) -> List<SetExercise> {
  access.taught_exercises(db, user, class_id).map(((id, it)) => SetExercise(id, it, now))
}

export query one(user: User, db: State, now: Now, id: Text) -> SetExercise {
  SetExercise(id, access.taught_exercise(db, user, id), now)
}

// Details, with the versions that they call for. The search can take a good part of a second, so
// it's done before the transaction and off this core, where nobody's answer has to wait for it.
type Drawn { details: Details, versions: List<Problem>? }
  claim (@versions is not none) == @details.has_versions
  claim if @versions is some(all) { versions.are_versions_of(@details.problem, all) }
  claim not @details.problem.has_old_order()

// A duplicate or a caller may bring the old order at ties, which no new draft may have.
fn Drawn.in_new_order(wanted: Details) -> Drawn {
  details = Details { ..wanted, problem: old_order.renewed(wanted.problem) }
  if not details.has_versions { return Drawn { details, versions: none } }
  seed = Random.below(1 << 48)
  all = cores.compute(() => version_search.draw(details.problem, seed))
    else fail calls.unreachable("The server is too busy to make the versions. Try again.")
  Drawn { details, versions: all }
}

export mutation create(user: User, class_id: Text, details: Details) -> After<NewDraft, Text> {
  _ = access.taught_class(database.state(), user, class_id)
  After(NewDraft { class_id, drawn: Drawn.in_new_order(details) })
}

data NewDraft { class_id: Text, drawn: Drawn }

NewDraft is backend.Change {
  fn save(self, user: User, edit db: State, edit tx: Tx) -> Text {
    _ = access.taught_class(db, user, @class_id)
    details = @drawn.details
    check_still_ahead(details.due, tx.now)
    id = tx.new_id()
    db.exercises.insert(id, Exercise {
      class_id: @class_id,
      title: details.title,
      problem: details.problem,
      due: details.due,
      stage: :draft,
      versions: @drawn.versions,
    })

    id
  }
}

export mutation update(user: User, id: Text, change: Edit<Details>) -> After<Update, Details> {
  exercise = access.taught_exercise(database.state(), user, id)
  saved = Details(exercise)
  details = change.over(saved)
  keeps_numbers = details.has_numbers_of(saved) and not old_order.needs_new_versions(exercise)
  drawn = if keeps_numbers { none } else { some(Drawn.in_new_order(details)) }
  After(Update { id, change, drawn })
}

fn Details.has_numbers_of(self, other: Details) -> Bool {
  @problem == other.problem and @has_versions == other.has_versions
}

// `drawn` replaces the problem and its versions. If it's none, the exercise keeps its own.
data Update { id: Text, change: Edit<Details>, drawn: Drawn? }

Update is backend.Change {
  fn save(self, user: User, edit db: State, edit tx: Tx) -> Details {
    var exercise = access.taught_exercise(db, user, @id)
    details = @change.over(Details(exercise))
    if @drawn is some(drawn) {
      if exercise.is_published() { fail calls.invalid(why_fixed(exercise, details)) }
      (exercise.problem, exercise.versions) = (drawn.details.problem, drawn.versions)
    }

    if details.due != exercise.due { check_still_ahead(details.due, tx.now) }
    (exercise.title, exercise.due) = (details.title, details.due)
    db.exercises.put(@id, exercise)
    Details(exercise)
  }
}

fn why_fixed(exercise: Exercise, wanted: Details) -> Str {
  if wanted.problem != exercise.problem {
    "This exercise has been published, so its policy and processes are fixed."
  } else {
    "This exercise has been published, so whether students get different numbers is fixed."
  }
}

// Publishing can't be undone, so it's refused if the draft has changed since it was shown.
export mutation publish(user: User, edit db: State, now: Now, seen: Seen<SetExercise>) {
  id = seen.value.id
  saved = access.taught_exercise(db, user, id)
  seen.check_unchanged(SetExercise(id, saved, now))
  check_still_ahead(saved.due, now)
  old_order.check_can_publish(saved)
  if saved.has_too_few_versions() {
    fail calls.invalid(
      "This exercise needs at least two versions. To get more, add a process or spread the arrivals."
    )
  }

  db.exercises.put(id, Exercise { ..saved, stage: :open })
  dealing.deal_to_class(edit db, id, saved)
}

const still_a_draft = calls.invalid("This exercise is still a draft.")

export mutation close(user: User, edit db: State, id: Text) {
  saved = access.published_exercise(db, user, id, still_a_draft)
  db.exercises.put(id, Exercise { ..saved, stage: :closed })
}

// A due date that has passed is dropped, or the exercise would close again at once.
export mutation reopen(user: User, edit db: State, now: Now, id: Text) {
  var exercise = access.published_exercise(db, user, id, still_a_draft)
  exercise.stage = :open
  if has_passed(exercise.due, now) { exercise.due = none }
  db.exercises.put(id, exercise)
}

// Makes a new draft, as to set the same processes under another policy. It gets its own versions.
export mutation duplicate(user: User, id: Text) -> After<NewDraft, Text> {
  saved = access.taught_exercise(database.state(), user, id)
  title = Title.of("{saved.title} (copy)") else saved.title
  drawn = Drawn.in_new_order(Details { ..Details(saved), title, due: none })
  After(NewDraft { class_id: saved.class_id, drawn })
}

export mutation delete(user: User, edit db: State, now: Now, seen: Seen<SetExercise>) {
  id = seen.value.id
  seen.check_unchanged(SetExercise(id, access.taught_exercise(db, user, id), now))
  if db.answers.count_under(id) > 0 {
    fail calls.invalid(
      "Students have answered this exercise, so it can't be deleted. You can close it instead."
    )
  }

  db.exercises.remove(id)
  _ = db.deals.remove_range(:under(id))
}

fn has_passed(due: Moment?, now: Moment) -> Bool { due is some(at) and at <= now }

fn check_still_ahead(due: Moment?, now: Moment) {
  if has_passed(due, now) {
    fail calls.invalid("The due date has already passed. Choose a later one, or none.")
  }
}
