// Deals each student her version of an exercise, when it's published or she joins its class.
import ./state { Exercise, State }

pub fn deal_to_class(edit db: State, exercise_id: Str, exercise: Exercise) {
  all = exercise.versions else return
  roster = db.enrollments.all().under(exercise.class_id).keys()
  for done, (_, student_id) in roster {
    invariant every key in roster[..done] { db.deals.row((exercise_id, key.1)) is not none }

    deal(edit db, exercise_id, all.size, student_id)
  }
}

pub fn deal_to_student(edit db: State, class_id: Str, student_id: Str) {
  set = db.exercises.all_with_key(it => it.class, class_id).to_list()
  for done, (exercise_id, exercise) in set {
    invariant every (id, earlier) in set[..done] {
      not earlier.is_dealt() or db.deals.row((id, student_id)) is not none
    }

    if exercise.is_published() and exercise.versions is some(all) {
      deal(edit db, exercise_id, all.size, student_id)
    }
  }
}

// One who comes back keeps the version that she had.
fn deal(edit db: State, exercise_id: Str, versions: Size, student_id: Str) {
  claim if not (old db).deals.has((exercise_id, student_id)) {
    db.deals.row((exercise_id, student_id)) is some(hers)
      and 1 <= hers <= versions
      and every other in 1..=versions {
        (old db).times_dealt(exercise_id, hers) <= (old db).times_dealt(exercise_id, other)
      }
  }

  if db.deals.has((exercise_id, student_id)) { return }
  times = List.filled_by(versions, place => db.times_dealt(exercise_id, place + 1))
  places = least_dealt(times)

  // If they went in order, she could work out who shares hers, or time her joining to choose.
  db.deals.insert((exercise_id, student_id), places[Random.below(places.size)] + 1)
}

fn least_dealt(times: [Int]) -> List<Int> {
  claim every place in result {
    0 <= place < times.size and every other in times { times[place] <= other }
  }

  fewest = times.min()
  List.filled_by(times.size, place => place).filter(place => times[place] == fewest)
}
