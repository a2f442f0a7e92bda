// Looks for a pattern's versions, by changing its numbers at random. The search only proposes, and
// versions.stet decides.
import random
import /share/problem { Problem, Process, max_arrival, max_work }
import ./machine { Machine }
import ./policies
import ./versions { Pattern, leeway, max_versions }

// These bound the time that a search takes. A try costs its steps, and about 20 more to set up.
const max_rounds = 100
const steps_per_round = 12_000

// Comparing two problems can take every side of every tie. So a try isn't proposed if the attempts
// that earn full marks in it have more steps than this between them.
const max_tied_steps = 24_000

pub fn draw(given: Problem, seed: Int, rounds: Int = max_rounds) -> List<Problem> {
  claim versions.are_versions_of(given, result)

  pattern = Pattern(given)
  var rng = random.new(seed), found = List<Problem>()
  var starts: List<Problem> = [copy given]
  for _ in 0..rounds {
    var alike = List<Problem>()
    for _ in 0..steps_per_round / (pattern.steps + 20) {
      tried = vary(starts[rng.below(starts.size)], given, edit rng)
      if pattern.is_like(tried) { alike.push(tried) }
    }

    // These come last, so that one which stands in the way of two others can be replaced.
    alike += found

    // Each side of a tie uses up a list of picks that another version could have had.
    ranked = alike.map(it => (ways_through(it), copy it)).sorted_by(it => it.0)
    proposed = ranked.filter(((ways, _)) => ways * pattern.steps <= max_tied_steps)
    admitted = pattern.admit(proposed.map(it => it.1))
    if admitted.size >= found.size { found = admitted }
    if found.size == max_versions { break }
    starts = [copy given] + found + ranked[..min(ranked.size, max_versions)].map(it => it.1)
  }

  found
}

// Changes anything from one number to most of them, and shuffles the letters. Small changes suit a
// pattern that's hard to match, and large ones give variety.
fn vary(start: Problem, pattern: Problem, edit rng: random.Rng) -> Problem {
  latest = pattern.processes.map(it => it.arrival).max() else never
  largest = pattern.processes.map(it => it.work).max() else never
  var processes: List<Process> = copy start.processes
  for _ in 0..=rng.below(1 + rng.below(4 * processes.size)) {
    edit process = processes[rng.below(processes.size)]
    if rng.chance(0.5) {
      process.arrival = change(process.arrival, 0, min(latest + leeway, max_arrival), edit rng)
    } else {
      process.work = change(process.work, 1, min(largest + leeway, max_work), edit rng)
    }
  }

  rng.shuffle(edit processes)
  Problem { ..copy start, processes }
}

// Half of the time, it stays close to what it was.
fn change(number: Int, least: Int, most: Int, edit rng: random.Rng) -> Int {
  reach = if rng.chance(0.5) { 2 } else { most }
  (low, high) = (max(least, number - reach), min(most, number + reach))
  low + rng.below(high - low + 1)
}

// About how many lists of picks earn full marks, going by the ties in the shown solution.
fn ways_through(given: Problem) -> Int {
  var ways = 1, cpu = Machine(given)
  while not cpu.is_done() {
    ways *= cpu.choices().count(pick => policies.allows(cpu, pick))
    cpu = cpu.after(policies.correction(cpu))
  }

  ways
}
