// Deals each student her version of an exercise, when it's published or she joins its class.
import ./state { Exercise, State }

pub fn deal_to_class(edit db: State, exercise_id: Str, exercise: Exercise) {
  all = exercise.versions else return
  for (_, student_id) in db.enrollments.all().under(exercise.class_id).keys() {
    deal(edit db, exercise_id, all.size, student_id)
  }
}

pub fn deal_to_student(edit db: State, class_id: Str, student_id: Str) {
  for (exercise_id, exercise) in db.exercises.all_with_key(it => it.class, class_id).to_list() {
    if exercise.stage != :draft and exercise.versions is some(all) {
      deal(edit db, exercise_id, all.size, student_id)
    }
  }
}

// One who comes back keeps the version that she had.
fn deal(edit db: State, exercise_id: Str, versions: Size, student_id: Str) {
  if db.deals.has((exercise_id, student_id)) { return }
  times = List.filled_by(versions, place => db.times_dealt(exercise_id, place + 1))
  places = least_dealt(times)

  // If they went in order, she could work out who shares hers, or time her joining to choose.
  db.deals.insert((exercise_id, student_id), places[Random.below(places.size)] + 1)
}

fn least_dealt(times: [Int]) -> List<Int> {
  claim every place in result {
    0 <= place < times.size and every other in times { times[place] <= other }
  }

  fewest = times.min()
  List.filled_by(times.size, place => place).filter(place => times[place] == fewest)
}
