// Help for an instructor who is writing an exercise.
import server/backend { User }
import /share/confusion { Confusion }
import /share/problem { Policy, Problem }
import ./access
import ./tutor/board { Board }
import ./tutor/diagnosis
import ./tutor/generator
import ./tutor/habit
import ./tutor/machine { Machine }
import ./tutor/marking

// A student with one of the `missed` confusions could still get full marks.
pub data Preview { solution: Board, revealed: List<Confusion>, missed: List<Confusion> }

// This solves any problem, so a student mustn't be able to call it.
export query preview(user: User, given: Problem) -> Preview {
  claim before habit.of_policy(_) { access.check_instructor(user) returned _ }
  claim if succeeds {
    result.solution.decisions.size == marking.decisions_from(Machine(given))
  }

  access.check_instructor(user)
  revealed = diagnosis.revealed_by(given)
  missed = diagnosis.suspects(given.policy).filter(suspect => not revealed.has(suspect))
  Preview { solution: board.solved(given), revealed, missed }
}

export query suggest(user: User, policy: Policy, seed: u32) -> Problem {
  // The rules keep all such processes out of practice.
  claim if succeeds { generator.can_suggest(result.processes) }

  access.check_instructor(user)
  generator.revealing_problem(:suggestion, policy, seed)
}
