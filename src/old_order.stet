// What setting an exercise does about round robin's old order at ties, in which the running process
// carried on. state/upgrades.stet decides which older exercises have it.
// - One that's published keeps it, so that no mark moves.
// - A draft is edited in the new order, and has to be saved again before it can be published.
// - Whatever is saved as a draft gets the new order, even a duplicate of an older exercise.
import calls
import /share/problem { Problem }
import ./state { Exercise }

pub fn renewed(given: Problem) -> Problem { Problem { ..given, tie_order: :newcomer_first } }

// Its versions were matched in the old order, and may differ in length in the new one.
pub fn needs_new_versions(exercise: Exercise) -> Bool {
  not exercise.is_published() and exercise.problem.has_old_order()
}

// The editor shows the solution that the exercise will have once it's saved.
pub fn problem_to_edit(exercise: Exercise) -> Problem {
  if needs_new_versions(exercise) { renewed(exercise.problem) } else { exercise.problem }
}

pub fn check_can_publish(exercise: Exercise) {
  if needs_new_versions(exercise) {
    fail calls.invalid(
      "This draft's versions were made before round robin put the newcomer first. Edit it and save it, to get new ones."
    )
  }
}
