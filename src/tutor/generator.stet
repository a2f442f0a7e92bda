// Makes up problems on which every confusion goes wrong somewhere.
import random
import /share/problem { Policy, Problem, Process }
import ./diagnosis

const max_tries = 500

// Practice shows its solutions, so it draws from slightly wider ranges than Suggest does, and skips
// all that Suggest can make.
pub table Purpose | least_first_work: Int | most_first_work: Int | last_arrival: Int {
  suggestion      | 3                     | 7                    | 8
  practice        | 2                     | 8                    | 10
}

// Draws small problems until one reveals all of the policy's confusions, or else gives the best.
pub fn revealing_problem(purpose: Purpose, policy: Policy, seed: Int) -> Problem {
  claim can_suggest(result.processes) == (purpose == :suggestion)
  claim can_practice(result.processes) == (purpose == :practice)
  claim not result.has_old_order()

  var rng = random.new(seed)
  var best = draw(purpose, policy, edit rng), best_count = 0
  for _ in 0..max_tries {
    drawn = draw(purpose, policy, edit rng)
    count = diagnosis.revealed_by(drawn).size
    if count == diagnosis.suspects(policy).size { return drawn }
    if count > best_count { (best, best_count) = (drawn, count) }
  }

  best
}

// Whether Suggest could draw these arrivals and amounts of work, whatever their letters. Never
// narrow this, since it also covers the suggestions that have already been published.
pub fn can_suggest(processes: [Process]) -> Bool {
  processes.size == 4
    and processes.count(it => it.arrival == 0 and 3 <= it.work <= 7) == 1
    and processes.count(it => 1 <= it.arrival <= 8 and it.work <= 6) == 3
}

// The same for practice. Don't widen this, since published versions only stay clear of it as it is.
pub fn can_practice(processes: [Process]) -> Bool {
  processes.size == 4
    and processes.count(it => it.arrival == 0 and 2 <= it.work <= 8) == 1
    and processes.count(it => 1 <= it.arrival <= 10 and it.work <= 6) == 3
    and not can_suggest(processes)
}

fn draw(purpose: Purpose, policy: Policy, edit rng: random.Rng) -> Problem {
  claim can_suggest(result.processes) == (purpose == :suggestion)
  claim can_practice(result.processes) == (purpose == :practice)
  claim not result.has_old_order()

  (least, most) = (purpose.least_first_work, purpose.most_first_work)
  loop {
    var processes: List<Process> = [
      Process { arrival: 0, work: least + rng.below(most - least + 1) },
    ]
    for _ in 0..3 {
      processes.push(Process {
        arrival: 1 + rng.below(purpose.last_arrival),
        work: 1 + rng.below(6),
      })
    }

    if purpose == :practice and can_suggest(processes) { continue }
    return Problem { policy, quantum: 2 + rng.below(2), processes }
  }
}

// That holds in any order of the letters, and whichever policy each was made for.
pub proof fn practice_never_repeats_a_suggestion(policies: (Policy, Policy), seeds: (Int, Int)) {
  claim if revealing_problem(:practice, policies.0, seeds.0) returns dealt {
    if revealing_problem(:suggestion, policies.1, seeds.1) returns suggested {
      not is_permutation(dealt.processes, suggested.processes)
    }
  }
}
