// Setting exercises. Each begins as a draft, and its problem is fixed once it's published.
import calls { Edit, Seen }
import server/backend { Now, Tx, User }
import /share/problem { Problem }
import ./access
import ./state { Exercise, State, Title }

pub type Stage = state.Stage

pub data Details { title: Title, due: Moment?, problem: Problem }
pub data SetExercise { key id: Text, class_id: Text, details: Details, stage: Stage }

fn Details.new(exercise: Exercise) -> Details {
  Details { title: exercise.title, due: exercise.due, problem: exercise.problem }
}

pub fn SetExercise.new(id: Str, exercise: Exercise, now: Moment) -> SetExercise {
  SetExercise {
    id,
    class_id: exercise.class_id,
    details: Details(exercise),
    stage: exercise.stage_at(now),
  }
}

export query list(user: User, db: State, now: Now, class_id: Text) -> List<SetExercise> {
  access.taught_exercises(db, user, class_id).map(((id, it)) => SetExercise(id, it, now))
}

export query one(user: User, db: State, now: Now, id: Text) -> SetExercise {
  SetExercise(id, access.taught_exercise(db, user, id), now)
}

export mutation create(
  user: User,
  edit db: State,
  edit tx: Tx,
  class_id: Text,
  details: Details,
) -> Text {
  _ = access.taught_class(db, user, class_id)
  Details { title, due, problem: given } = details
  check_still_ahead(due, tx.now)
  id = tx.new_id()
  db.exercises.insert(id, Exercise { class_id, title, problem: given, due, stage: :draft })
  id
}

export mutation update(
  user: User,
  edit db: State,
  now: Now,
  id: Text,
  change: Edit<Details>,
) -> Details {
  saved = access.taught_exercise(db, user, id)
  details = change.over(Details(saved))
  if saved.stage != :draft and details.problem != saved.problem {
    fail calls.invalid("This exercise has been published, so its policy and processes are fixed.")
  }

  if details.due != saved.due { check_still_ahead(details.due, now) }
  db.exercises.put(id, Exercise {
    ..saved,
    title: details.title,
    due: details.due,
    problem: details.problem,
  })

  details
}

// Publishing can't be undone, so it's refused if the draft has changed since it was shown.
export mutation publish(user: User, edit db: State, now: Now, seen: Seen<SetExercise>) {
  id = seen.value.id
  saved = access.taught_exercise(db, user, id)
  seen.check_unchanged(SetExercise(id, saved, now))
  check_still_ahead(saved.due, now)
  db.exercises.put(id, Exercise { ..saved, stage: :open })
}

export mutation close(user: User, edit db: State, id: Text) {
  db.exercises.put(id, Exercise { ..published(db, user, id), stage: :closed })
}

// A due date that has passed is dropped, or the exercise would close again at once.
export mutation reopen(user: User, edit db: State, now: Now, id: Text) {
  var exercise = published(db, user, id)
  exercise.stage = :open
  if has_passed(exercise.due, now) { exercise.due = none }
  db.exercises.put(id, exercise)
}

// Makes a new draft, as to set the same processes under another policy.
export mutation duplicate(user: User, edit db: State, edit tx: Tx, id: Text) {
  saved = access.taught_exercise(db, user, id)
  title = Title.of("{saved.title} (copy)") else saved.title
  db.exercises.insert(tx.new_id(), Exercise { ..saved, title, due: none, stage: :draft })
}

export mutation delete(user: User, edit db: State, now: Now, seen: Seen<SetExercise>) {
  id = seen.value.id
  seen.check_unchanged(SetExercise(id, access.taught_exercise(db, user, id), now))
  if db.answers.count_under(id) > 0 {
    fail calls.invalid(
      "Students have answered this exercise, so it can't be deleted. You can close it instead."
    )
  }

  db.exercises.remove(id)
}

fn published(db: State, user: User, id: Str) -> Exercise {
  exercise = access.taught_exercise(db, user, id)
  if exercise.stage == :draft { fail calls.invalid("This exercise is still a draft.") }
  exercise
}

fn has_passed(due: Moment?, now: Moment) -> Bool { due is some(at) and at <= now }

fn check_still_ahead(due: Moment?, now: Moment) {
  if has_passed(due, now) {
    fail calls.invalid("The due date has already passed. Choose a later one, or none.")
  }
}
