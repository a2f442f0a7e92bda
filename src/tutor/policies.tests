import /share/problem { Policy, Problem, Process, Quantum }

// Each pair is an arrival time and an amount of work.
pub fn problem_of(policy: Policy, pairs: [(Int, Int)], quantum: Quantum = 2) -> Problem {
  Problem { policy, quantum, processes: pairs.map(((arrival, work)) => Process { arrival, work }) }
}

// A round-robin problem from before newcomers went first.
pub fn old_turns(pairs: [(Int, Int)], quantum: Quantum = 2) -> Problem {
  Problem { ..problem_of(:round_robin, pairs, quantum), tie_order: :running_first }
}

// The arrivals and amounts of work, without their letters.
pub fn numbers_of(given: Problem) -> List<(Int, Int)> {
  given.processes.map(it => (Int(it.arrival), Int(it.work))).sorted()
}

// Reads picks such as "AB-C", where a dash leaves the CPU idle.
pub fn picks_of(letters: Str) -> List<Pick> {
  letters.bytes.map(byte => if byte == '-' { Pick.idle } else { Pick.run(Size(byte - 'A')) })
}

// What runs in each unit of time, if every pick is the correction.
fn solution(given: Problem) -> Text {
  var cpu = Machine(given), chart = ""
  while not cpu.is_done() {
    pick = correction(cpu)
    next = cpu.after(pick)
    chart.add((if pick is :idle { "-" } else { pick.label() }).repeat(next.now - cpu.now))
    cpu = next
  }

  chart
}

fn allowed_after(given: Problem, letters: Str) -> List<Pick> {
  var cpu = Machine(given)
  for pick in picks_of(letters) { cpu = cpu.after(pick) }
  cpu.choices().filter(pick => allows(cpu, pick))
}

test "each policy gives the timeline that was worked out by hand" {
  pairs = [(0, 5), (1, 3), (3, 2)]
  expect solution(problem_of(:first_come, pairs)) == "AAAAABBBCC"
  expect solution(problem_of(:shortest_job, pairs)) == "AAAAACCBBB"
  expect solution(problem_of(:shortest_remaining, pairs)) == "ABBBCCAAAA"
  expect solution(problem_of(:round_robin, pairs)) == "AABBAACCBA"
}

test "the CPU is idle until something arrives, in whatever order they're listed" {
  policy =
    each(Policy.first_come, Policy.shortest_job, Policy.shortest_remaining, Policy.round_robin)
  expect solution(problem_of(policy, [(6, 1), (2, 3)])) == "--BBB-A"
}

test "every side of a tie is allowed" {
  expect allowed_after(problem_of(:first_come, [(0, 3), (1, 1), (0, 2)]), "") == picks_of("AC")
  expect allowed_after(problem_of(:shortest_job, [(0, 3), (1, 2), (3, 2)]), "AA") == picks_of("BC")
  expect allowed_after(problem_of(:shortest_remaining, [(0, 5), (2, 3)]), "A") == picks_of("AB")
  expect allowed_after(problem_of(:round_robin, [(0, 5), (2, 3)]), "A") == picks_of("AB")
}

test "in round robin, a newcomer goes ahead of the process whose turn ended as it arrived" {
  expect solution(problem_of(:round_robin, [(0, 4), (2, 3)])) == "AABBAAB"

  // C and A only compete once B has had its turn.
  expect solution(problem_of(:round_robin, [(0, 4), (1, 2), (2, 2)])) == "AABBCCAA"

  // Of two newcomers, the earlier letter is first, and both are ahead of B.
  expect solution(problem_of(:round_robin, [(2, 1), (0, 3), (2, 1)])) == "BBACB"

  // A was alone at the end of its first turn, and B arrives as its second ends.
  expect solution(problem_of(:round_robin, [(0, 6), (4, 1)])) == "AAAABAA"
}

test "in the old order, the running process carries on, or else the earliest letter runs" {
  expect solution(old_turns([(0, 4), (2, 3)])) == "AAAABBB"
  expect solution(old_turns([(0, 4), (1, 2), (2, 2)])) == "AABBAACC"
}

test "under shortest remaining time, the running process wins a tie with a newcomer" {
  expect solution(problem_of(:shortest_remaining, [(0, 4), (2, 2)])) == "AAAABB"
}

test "a process that's alone starts new turns, and a newcomer waits for the current one" {
  expect solution(problem_of(:round_robin, [(0, 8), (4, 1)], quantum: 3)) == "AAAAAABAA"
}

test "a process that finishes early doesn't shorten the next one's turn" {
  expect solution(problem_of(:round_robin, [(0, 1), (0, 4), (0, 1)], quantum: 3)) == "ABBBCB"
}
