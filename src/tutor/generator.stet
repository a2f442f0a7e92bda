// Makes up problems on which every confusion goes wrong somewhere.
import random
import /share/problem { Policy, Problem, Process }
import ./diagnosis

const max_tries = 500

// Draws small problems until one reveals all of the policy's confusions, or else gives the best.
pub fn revealing_problem(policy: Policy, seed: Int) -> Problem {
  claim can_suggest(result.processes)

  var rng = random.new(seed)
  var best = draw(policy, edit rng), best_count = 0
  for _ in 0..max_tries {
    drawn = draw(policy, edit rng)
    count = diagnosis.revealed_by(drawn).size
    if count == diagnosis.suspects(policy).size { return drawn }
    if count > best_count { (best, best_count) = (drawn, count) }
  }

  best
}

// Whether Suggest could draw these arrivals and amounts of work, whatever their letters.
pub fn can_suggest(processes: [Process]) -> Bool {
  processes.size == 4
    and processes.count(it => it.arrival == 0 and 3 <= it.work <= 7) == 1
    and processes.count(it => 1 <= it.arrival <= 8 and it.work <= 6) == 3
}

fn draw(policy: Policy, edit rng: random.Rng) -> Problem {
  var processes: List<Process> = [Process { arrival: 0, work: 3 + rng.below(5) }]
  for _ in 0..3 {
    processes.push(Process { arrival: 1 + rng.below(8), work: 1 + rng.below(6) })
  }

  Problem { policy, quantum: 2 + rng.below(2), processes }
}
