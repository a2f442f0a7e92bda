import /share/problem { Policy }
import ./board { Board }
import ./marking { Small, SmallPairs, play_out, small_problem }
import ./policies { picks_of, problem_of }

fn graded(policy: Policy, pairs: [(Int, Int)], letters: Str) -> Text {
  grade = Paper(problem_of(policy, pairs), picks_of(letters)).grade
  "{grade.mark.right} / {grade.out_of}"
}

// Only picks are saved, so a change that fails this would regrade old attempts.
test "saved picks keep the grades that were worked out by hand" {
  // The decisions are at 0, 1, 3, 4, 6, 7 and 9, or at 0, 1, 3, 4, 5, 7 and 9 if C goes before B.
  gaps = [(1, 3), (3, 2), (3, 1), (9, 1)]
  expect graded(:first_come, gaps, each("-AABC-D", "-AACB-D")) == "7 / 7"
  expect graded(:first_come, gaps, "-AA-C-D") == "6 / 7"
  expect graded(:shortest_job, gaps, "-ACBB-D") == "5 / 7"
  expect graded(:shortest_remaining, gaps, "-ABCB-D") == "6 / 7"

  // A is alone when its first turn ends, so the decisions are at 0, 3, 4, 6 and 7.
  expect graded(:round_robin, [(0, 5), (3, 3)], "AABAB") == "5 / 5"
  expect graded(:round_robin, [(0, 5), (3, 3)], "ABBBB") == "3 / 5"
}

test "an unfinished attempt is out of all its steps" {
  expect graded(:round_robin, [(0, 5), (3, 3)], "") == "0 / 5"
  expect graded(:round_robin, [(0, 5), (3, 3)], "AABA") == "4 / 5"
}

test "the side of a tie can change how many steps there are" {
  pairs = [(0, 4), (0, 1)]
  expect graded(:round_robin, pairs, each("", "-")) == "0 / 3"
  expect graded(:round_robin, pairs, "A") == "1 / 3"
  expect graded(:round_robin, pairs, "B") == "1 / 2"
}

fn finished(right: Int, out_of: Int) -> Grade {
  Grade { mark: Mark { right, answered: out_of, is_done: true }, out_of }
}

// Each pair is a mark and what it's out of.
fn percent(pairs: [(Int, Int)]) -> Int? {
  percent_of(pairs.map(((right, out_of)) => finished(right, out_of)))
}

test percent {
  []               => none
  [(1, 3)]         => 33
  [(2, 3)]         => 67
  [(1, 8)]         => 13
  [(2, 2), (0, 8)] => 20
}

test "what an attempt earns is rounded to a hundredth of a mark, with halves going up" {
  // Two thirds of 4 is 2.67, which is 44.5% of 6. Without that rounding, it would be 44.4%.
  expect total_of([finished(2, 3), finished(0, 2)], [4, 2]) == 45

  // An eighth of 5 is 0.625, and 0.63 is 10.5% of 6, where 0.62 would be 10.3%.
  expect total_of([finished(1, 8), finished(0, 1)], [5, 1]) == 11
}

test "students who took different sides of a tie can still face the same hard decision" {
  given = problem_of(:shortest_job, [(0, 2), (0, 2), (4, 5), (4, 3)])
  steps = ["ABCC", "BACC", "BADC"].flat_map(letters => Paper(given, picks_of(letters)).steps)
  expect hardest_decisions(steps, 3).map(it => (it.time, it.missed, it.faced)) == [(4, 2, 3)]
}

test "the hardest decisions count each student who was given that reason at that time" (
  policy: Policy,
  quantum: Small,
  pairs: SmallPairs,
  seeds: [u16; 6],
) {
  given = small_problem(policy, pairs, quantum)
  attempts = seeds.map(seed => {
    play_out(given, cpu => cpu.choices()[(Int(seed) / (cpu.now + 1)) % cpu.choices().size])
  })

  told = attempts.flat_map(attempt => Board(given, attempt).decisions)
  steps = attempts.flat_map(attempt => copy attempt.steps)
  all = hardest_decisions(steps, steps.size)
  for hard in all {
    faced = told.filter(it => it.start == hard.time and it.reason == hard.reason)
    slips = faced.filter(it => it.pick != it.ran).map(it => it.pick)
    expect (hard.missed, hard.faced) == (slips.size, faced.size)
    most = slips.count(it => it == hard.commonest_slip)
    expect slips.all(slip => slips.count(it => it == slip) <= most)
  }

  // Each slip is in one row, and those that are shown have the most.
  expect all.sum(it => it.missed) == told.count(it => it.pick != it.ran)
  expect hardest_decisions(steps, 3).map(it => it.missed)
    == all.map(it => it.missed).sorted().reversed()[..min(3, all.size)]
}
