import ./marking { Mark, Small, SmallPairs, small_problem }
import ./policies { picks_of, problem_of }

fn blamed(policy: Policy, pairs: [(Int, Int)], letters: Str) -> List<Confusion> {
  blame(policy, marking.replay(problem_of(policy, pairs), picks_of(letters)).steps)
}

const three = [(0, 5), (1, 3), (3, 2)]

test "a student who makes no slip isn't told that she's confused" {
  expect blamed(:shortest_job, three, each("", "AAACB")).is_empty()
}

test "one policy is told from another" {
  expect blamed(:shortest_job, three, "AAABB") == [:first_come]
  expect blamed(:shortest_job, three, "ABACB") == [:shortest_remaining]
  expect blamed(:first_come, three, "AAACC") == [:shortest_job]
  expect blamed(:first_come, three, "ABBBC") == [:round_robin, :round_robin]
  expect blamed(:shortest_remaining, three, "AABCA") == [:shortest_job]
}

test "each misread rule is recognized" {
  expect blamed(:shortest_remaining, [(0, 5), (3, 4)], "ABB") == [:total_work]
  expect blamed(:shortest_job, [(0, 3), (1, 2), (2, 6)], "AAACC") == [:longest_first]
  expect blamed(:first_come, [(0, 3), (1, 4), (2, 6)], "ABC") == [:newest_first, :newest_first]
  expect blamed(:first_come, [(0, 3), (2, 6), (1, 4)], "AAAB") == [:list_order]
  expect blamed(:round_robin, [(0, 5), (1, 4), (3, 6)], "AABBC") == [:queue_jumping]
  expect blamed(:round_robin, [(0, 5), (1, 6)], "AB") == [:short_turns]
  expect blamed(:shortest_job, three, "C-") == [:too_early, :needless_idle]
}

test "one confusion that explains two slips is likelier than two that explain one each" {
  expect blamed(:shortest_job, three, "ABABB") == [:round_robin, :round_robin]
}

test "a later slip can change what an earlier one is put down to" {
  pairs = [(0, 5), (1, 3), (2, 6)]
  expect blamed(:shortest_job, pairs, "AB") == [:shortest_remaining]
  expect blamed(:shortest_job, pairs, "ABC") == [:newest_first, :newest_first]
}

test "right picks decide between two confusions that explain the same slip" {
  // Shortest remaining time would pick C too, but not B, which went first in the tie at the start.
  steps = marking.replay(problem_of(:first_come, [(0, 4), (0, 6), (1, 1)]), picks_of("BC")).steps
  expect causes(:first_come, steps)[1] == [:newest_first, :shortest_remaining]
}

test "a slip that fits no confusion isn't blamed on one" {
  pairs = [(0, 5), (1, 9), (2, 7), (3, 6)]
  expect marking.replay(problem_of(:shortest_job, pairs), picks_of("AAAAC")).slips() == 1
  expect blamed(:shortest_job, pairs, "AAAAC").is_empty()
}

test "a problem only reveals the confusions that would go wrong on it" {
  in_order_of_size = problem_of(:shortest_job, [(0, 3), (1, 4), (2, 5)])
  expect revealed_by(in_order_of_size)
    == [:longest_first, :round_robin, :newest_first, :too_early, :needless_idle]
  expect revealed_by(problem_of(:shortest_job, three)) == suspects(:shortest_job)
}

test "a problem doesn't reveal a confusion that the other side of a tie gets past" {
  // Someone who runs the shortest job takes B first, and A is then alone until it finishes.
  given = problem_of(:round_robin, [(0, 4), (0, 1)])
  expect marking.replay(given, picks_of("BA")).mark()
    == Mark { right: 2, answered: 2, is_done: true }
  expect not revealed_by(given).has(:shortest_job)
}

// Each attempt that begins with these picks and gets full marks.
pub fn perfect_attempts(given: Problem, picks: [Pick]) -> List<List<Step>> {
  replayed = marking.replay(given, picks)
  if replayed.slips() > 0 { return [] }
  if replayed.cpu.is_done() { return [replayed.steps] }
  replayed.cpu.choices().flat_map(pick => perfect_attempts(given, picks + [pick]))
}

// A confusion may have no pick of its own, as picking too early hasn't once all have arrived.
fn rules_out(step: Step, suspect: Confusion) -> Bool {
  typical = step.before.choices().filter(pick => would_pick(suspect, step.before, pick))
  not typical.is_empty() and not typical.has(step.pick)
}

test "a problem reveals a confusion just if nobody who has it can get full marks" (
  policy: Policy,
  quantum: Small,
  pairs: SmallPairs,
) {
  given = small_problem(policy, pairs, quantum)
  perfect = perfect_attempts(given, [])
  expect revealed_by(given) == suspects(policy).filter(suspect => {
    perfect.all(steps => steps.any(step => rules_out(step, suspect)))
  })
}
