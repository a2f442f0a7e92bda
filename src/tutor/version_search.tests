import /share/problem { Pick, Policy }
import ./diagnosis
import ./generator
import ./marking { Small, SmallPairs, small_problem }
import ./policies { numbers_of, problem_of }
import ./versions { four, pair, solutions_of }

fn could_be_practice(given: Problem) -> Bool {
  [(0, first), (a, x), (b, y), (c, z)] = numbers_of(given) else return false
  is_in_range = 2 <= first <= 8 and 1 <= a <= b <= c <= 10 and max(x, max(y, z)) <= 6
  is_in_range and (first is 2 | 8 or c > 8)
}

// NOTES.md's rules for versions, tried in the slowest way. It lists every attempt that earns full
// marks, and is kept apart from versions.stet, which it checks.
pub fn expect_versions_of(pattern: Problem, all: [Problem]) {
  expect all.size <= 20
  for version in all {
    expect (version.policy, version.quantum) == (pattern.policy, pattern.quantum)
    expect version.tie_order == pattern.tie_order
    expect version.processes.size == pattern.processes.size
    expect marking.solution(version).steps.size == marking.solution(pattern).steps.size
    revealed = diagnosis.revealed_by(version)
    expect diagnosis.revealed_by(pattern).all(suspect => revealed.has(suspect))
    for process in version.processes {
      expect process.arrival <= 3 + (pattern.processes.map(it => it.arrival).max() else never)
      expect process.work <= 3 + (pattern.processes.map(it => it.work).max() else never)
    }

    expect not could_be_practice(version)
    expect numbers_of(version) != [(0, 7), (1, 4), (3, 1), (5, 3)]
  }

  var numbers = Set<List<(Int, Int)>>(), solutions = Set<List<Pick>>()
  for given in [copy pattern] + all {
    expect not numbers.has(numbers_of(given))
    numbers.add(numbers_of(given))
    for picks in solutions_of(given) {
      expect not solutions.has(picks)
      solutions.add(picks)
    }
  }
}

test "whatever the pattern, its versions keep the rules" (
  policy: Policy,
  quantum: Small,
  pairs: SmallPairs,
  seed: u32,
) {
  set_time_limit(3m)
  pattern = small_problem(policy, pairs, quantum)
  expect_versions_of(pattern, draw(pattern, seed, rounds: 2))
}

test "a pattern of four processes has 20 versions, and another seed gives others" (seed: u32) {
  set_time_limit(2m)
  all = draw(four(), seed)
  expect all.size == 20 and all != draw(four(), Int(seed) + 1)
  expect_versions_of(four(), all)
}

test "a pattern whose ties take every list of picks has no versions" {
  expect draw(pair(), 0).is_empty()
}

test "a pattern that allows just one version gets it" {
  // Only one process arriving while the other runs reveals as much, and the pattern has A, A, B.
  pattern = problem_of(:first_come, [(0, 3), (1, 1)])
  expect draw(pattern, 0, rounds: 5).map(it => solutions_of(it)) == [[policies.picks_of("BBA")]]
}

test "an early find doesn't stand in the way of the only two versions that fit together" {
  set_time_limit(3m)
  pattern = problem_of(:round_robin, [(0, 7), (0, 3)], quantum: 1)
  expect draw(pattern, each(0..8), rounds: 30).size == 2
}

test "at least 95 of 100 suggestions get 20 versions" {
  set_time_limit(3m)
  var full = 0
  for policy in Policy.all {
    for seed in 0..25 {
      pattern = generator.revealing_problem(:suggestion, policy, seed)
      all = draw(pattern, seed)
      expect_versions_of(pattern, all)
      if all.size == 20 { full += 1 }
    }
  }

  expect full >= 95
}

test "a pattern at the limits of length and of ties has versions" {
  set_time_limit(3m)
  pairs = each(List.filled_by(6, place => (Int(place), 30)), List.filled(6, (30, 30)))
  pattern = problem_of(:round_robin, pairs, quantum: 1)
  all = draw(pattern, 0)
  expect all.size == 20 and versions.are_fit(pattern, all)
}
