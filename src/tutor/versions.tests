import /share/problem { Policy }
import ./diagnosis { perfect_attempts }
import ./marking { Small, small_problem }
import ./policies { problem_of }

// Its solution is A, A, A, A, C, D, B, and it reveals all seven of its policy's confusions.
pub fn four() -> Problem { problem_of(:shortest_job, [(0, 7), (2, 4), (4, 1), (5, 3)]) }

// A, B and B, A both earn full marks, which leaves nothing for a version.
pub fn pair() -> Problem { problem_of(:first_come, [(0, 1), (0, 1)]) }

fn fit_four(all: [List<(Int, Int)>]) -> Bool {
  are_fit(four(), all.map(pairs => problem_of(:shortest_job, pairs)))
}

test "a version is as long and as revealing as its pattern, and stays near its numbers" {
  pairs = [(0, 10), (2, 4), (8, 3), (4, 1)]
  expect fit_four([pairs])
  expect not are_fit(four(), [problem_of(:first_come, pairs)])
  expect not are_fit(four(), [problem_of(:shortest_job, pairs, quantum: 3)])
  expect not are_fit(four(), [
    Problem { ..problem_of(:shortest_job, pairs), tie_order: :running_first },
  ])
  expect not fit_four([[(0, 11), (2, 4), (8, 3), (4, 1)]])
  expect not fit_four([[(0, 10), (2, 4), (9, 3), (4, 1)]])

  // The first has six steps, and the second doesn't reveal first come, first served.
  expect not fit_four([[(0, 10), (2, 4), (4, 3), (4, 1)]])
  expect not fit_four([[(0, 10), (2, 1), (8, 4), (4, 3)]])
}

test "no two have the same numbers in another order, or the same solution" {
  expect not fit_four([[(2, 4), (0, 7), (4, 1), (5, 3)]])
  expect not fit_four([[(0, 10), (2, 4), (4, 1), (8, 3)]])

  first: List<(Int, Int)> = [(0, 10), (2, 4), (8, 3), (4, 1)]
  expect fit_four([first, [(2, 4), (0, 9), (8, 3), (4, 1)]])
  expect not fit_four([first, [(2, 4), (0, 10), (8, 3), (4, 1)]])
  expect not fit_four([first, [(0, 9), (2, 4), (8, 3), (4, 1)]])

  // This one's shown solution differs from the first's, but C and D tie.
  expect not fit_four([first, [(0, 9), (2, 4), (8, 1), (4, 1)]])
  expect fit_four([[(0, 9), (2, 4), (4, 2), (8, 1)]])
}

test "no version has a worked example's numbers, or any that practice can deal" {
  expect fit_four([[(1, 4), (0, 7), (3, 1), (6, 3)]])
  expect not fit_four([[(1, 4), (0, 7), (3, 1), (5, 3)]])
  expect not fit_four([[(1, 4), (0, 8), (3, 1), (6, 3)]])
}

// Each list of picks that earns full marks.
pub fn solutions_of(given: Problem) -> List<List<Pick>> {
  perfect_attempts(given, []).map(steps => steps.map(step => step.pick))
}

test "two problems share a solution just if one's full marks begin or equal the other's" (
  policy: Policy,
  quantum: Small,
  first: [(Small, Small); 3],
  place: u8,
  changed: (Small, Small),
) {
  var second = copy first
  second[place % 3] = changed
  (one, other) = (small_problem(policy, first, quantum), small_problem(policy, second, quantum))
  expect share_a_solution(Machine(one), Machine(other)) == solutions_of(one).any(hers => {
    solutions_of(other)
      .any(his => hers[..min(hers.size, his.size)] == his[..min(hers.size, his.size)])
  })
}
