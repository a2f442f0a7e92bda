import /share/problem { Policy }
import ./board { Board }
import ./marking { Small, SmallPairs, play_out, small_problem }
import ./policies { picks_of, problem_of }

// ## Decisions

test "students who took different sides of a tie can still face the same hard decision" {
  given = problem_of(:shortest_job, [(0, 2), (0, 2), (4, 5), (4, 3)])
  steps =
    ["ABCC", "BACC", "BADC"].flat_map(letters => marking.replay(given, picks_of(letters)).steps)
  expect decisions(steps, 3).map(it => (it.time, it.missed, it.faced)) == [(4, 2, 3)]
}

test "the hardest decisions count each student who was given that reason at that time" (
  policy: Policy,
  quantum: Small,
  pairs: SmallPairs,
  seeds: [u16; 6],
) {
  given = small_problem(policy, pairs, quantum)
  attempts = seeds.map(seed => {
    play_out(given, cpu => cpu.choices()[(Int(seed) / (cpu.now + 1)) % cpu.choices().size])
  })

  told = attempts.flat_map(attempt => Board(given, attempt).decisions)
  steps = attempts.flat_map(attempt => copy attempt.steps)
  all = decisions(steps, steps.size)
  for hard in all {
    faced = told.filter(it => it.start == hard.time and it.reason == hard.reason)
    slips = faced.filter(it => it.pick != it.ran).map(it => it.pick)
    expect (hard.missed, hard.faced) == (slips.size, faced.size)
    most = slips.count(it => it == hard.commonest_slip)
    expect slips.all(slip => slips.count(it => it == slip) <= most)
  }

  // Each slip is in one row, and those that are shown have the most.
  expect all.sum(it => it.missed) == told.count(it => it.pick != it.ran)
  expect decisions(steps, 3).map(it => it.missed)
    == all.map(it => it.missed).sorted().reversed()[..min(3, all.size)]
}

// ## Situations

// Its decisions are at 0, 1, 2, 3, 5, 7 and 9, and the right picks are idle, A, A, B, A, idle and
// C.
fn rows(attempts: [Str]) -> List<Text> {
  given = problem_of(:round_robin, [(1, 4), (2, 2), (9, 1)])
  steps = attempts.flat_map(letters => marking.replay(given, picks_of(letters)).steps)
  situations(steps).map(it => "{it.situation.title}: {it.wrong} of {it.picks}")
}

test "a situation only gets a row if it has a slip" {
  expect rows([]).is_empty() and rows(["-AABA-C", ""]).is_empty()
  expect rows(["-AABA-C", "-AB"]) == ["A process arrives while another runs: 1 of 2"]
}

test "the most wrong picks come first, and equal rows keep their order" {
  expect rows(["C-BA"]) == [
    "Nothing is ready: 1 of 1",
    "The CPU is free: 1 of 1",
    "A turn ends: 1 of 1",
    "A process arrives while another runs: 1 of 1",
  ]

  expect rows(["-AAAA--", "-AAA"]) == ["A turn ends: 2 of 2", "The CPU is free: 1 of 4"]
}

// It's told from the timeline alone, unit by unit.
test "each step counts under the first situation that fits" (
  policy: Policy,
  quantum: Small,
  pairs: SmallPairs,
  seed: u16,
) {
  given = small_problem(policy, pairs, quantum)
  played = play_out(given, cpu => cpu.choices()[(Int(seed) / (cpu.now + 1)) % cpu.choices().size])
  units = played.steps.flat_map(step => List.filled(step.until - step.before.now, step.ran))
  for step in played.steps {
    (now, so_far) = (step.before.now, units[..step.before.now])
    previous = so_far.last() else :idle
    stretch = now - 1 - (so_far.find_last_where(it => it != previous) else -1)
    expected: Situation = if units[now] is :idle {
      :nothing_ready
    } else if previous is :idle or not units[now..].has(previous) {
      :cpu_free
    } else if policy == :round_robin and stretch % quantum == 0 {
      :turn_ends
    } else {
      :arrival
    }

    expect situation_of(step.before) == expected
  }
}
