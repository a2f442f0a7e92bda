// The rows that older releases saved, and how each is read as today's. saved/ pins this code.
part of state

// Only picks are saved, so an older exercise has to keep the order that they were marked in. An
// older draft only keeps it for the sake of its versions, whose steps were counted in that order.
pub Exercise is store.Row {
  version = 2

  fn upgrade(take old: ExerciseV1) -> Exercise {
    is_bound = old.stage != :draft or old.versions is not none
    Exercise {
      class_id: old.class_id,
      title: old.title,
      problem: if is_bound { in_old_order(old.problem) } else { old.problem },
      due: old.due,
      stage: old.stage,
      versions: old.versions.map(all => all.map(in_old_order)),
    }
  }
}

// An exercise from before round robin put newcomers first.
data ExerciseV1 {
  class_id: Text,
  title: Title,
  problem: Problem,
  due: Moment?,
  stage: Stage,
  versions: List<Problem>? = none,
}

pub ExerciseV1 is store.Row

pub Round is store.Row {
  version = 2

  fn upgrade(take old: RoundV1) -> Round {
    given = if old.picks.is_empty() { old.problem } else { in_old_order(old.problem) }
    Round { number: old.number, problem: given, picks: old.picks }
  }
}

// A round from before round robin put newcomers first.
data RoundV1 { number: Int, problem: Problem, picks: List<Pick> = [] }

pub RoundV1 is store.Row

fn in_old_order(given: Problem) -> Problem {
  if given.policy != :round_robin { return given }
  Problem { ..given, tie_order: :running_first }
}
