import crc
import ./marking
import ./policies { numbers_of }

test "a made-up problem reveals every confusion" (purpose: Purpose, policy: Policy, seed: u32) {
  expect diagnosis.revealed_by(revealing_problem(purpose, policy, seed))
    == diagnosis.suspects(policy)
}

// Suggestions have been published, and practice only stays clear of those that can still be made.
test "Suggest makes the problems that it always has" {
  var listing = ""
  for policy in Policy.all {
    for seed in 0..100 {
      given = revealing_problem(:suggestion, policy, seed)
      listing.add("{given.quantum}:")
      for process in given.processes { listing.add("{process.arrival},{process.work};") }
    }
  }

  expect crc.crc32(0, listing) == 2431758219
}

// Over many problems: their steps, their work, and how many processes and solutions are different.
fn size_and_variety(purpose: Purpose, policy: Policy) -> List<Int> {
  problems = List.filled_by(300, seed => revealing_problem(purpose, policy, seed))
  solutions = problems.map(given => marking.solution(given).steps.map(step => step.ran))
  [
    solutions.sum(picks => picks.size),
    problems.sum(given => given.processes.sum(it => it.work)),
    Set.of(problems.map(numbers_of)).size,
    Set.of(solutions).size,
  ]
}

test "practice problems are about as small and as varied as suggestions" {
  for policy in Policy.all {
    suggested = size_and_variety(:suggestion, policy)
    for i, figure in size_and_variety(:practice, policy) {
      expect suggested[i] * 80 <= figure * 100 <= suggested[i] * 120
    }
  }
}
