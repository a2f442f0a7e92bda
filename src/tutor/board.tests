import /share/problem { Policy }
import ./marking { Small, SmallPairs, small_problem }
import ./policies { picks_of, problem_of }

fn story(given: Problem) -> List<Text> {
  solved(given).decisions.map(decision => "{decision.start}: {decision.events} {decision.reason}")
}

test "each decision says what happened, and why its answer is right" {
  expect story(problem_of(:shortest_job, [(1, 3), (2, 4), (2, 2), (12, 1)])) == [
    "0: The clock starts. Nothing is ready, so the CPU waits for the next arrival.",
    "1: A arrives. A is the only process that's ready.",
    "2: A is running. B and C arrive. A keeps the CPU, since this policy never interrupts.",
    "4: A has finished. C has the least work: B needs 4, C needs 2.",
    "6: C has finished. B is the only process that's ready.",
    "10: B has finished. Nothing is ready, so the CPU waits for the next arrival.",
    "12: D arrives. D is the only process that's ready.",
  ]
}

test "turns and ties are explained" {
  expect story(problem_of(:round_robin, [(0, 3), (1, 1), (2, 1)])) == [
    "0: A arrives. A is the only process that's ready.",
    "1: A is running. B arrives. A has 1 unit of its turn left.",
    "2: A's turn is over. C arrives. B has the longest wait: A since 2, B since 1, C since 2.",
    "3: B has finished. A and C tie for the longest wait, so each is right: A since 2, C since 2.",
    "4: C has finished. A is the only process that's ready.",
  ]
}

test "a question looks the same whatever its answer is" {
  pairs = [(0, 5), (1, 3), (3, 2)]
  (by_arrival, by_work) = (problem_of(:first_come, pairs), problem_of(:shortest_job, pairs))
  expect Board(by_arrival, marking.replay(by_arrival, picks_of("AAA"))).question
    == Board(by_work, marking.replay(by_work, picks_of("AAA"))).question
}

// All of a board but its policy, and what it says about the steps that have been answered.
fn unexplained(given: Problem, replayed: Replay) -> Board {
  var board = Board(given, replayed)
  board.problem.policy = :first_come
  for edit decision in board.decisions { (decision.events, decision.reason) = ("", "") }

  // A turn's end is an event, and says nothing of who is next.
  if edit board.question is some(question) {
    question.events = question.events.replace("'s turn is over", " is running")
  }

  board
}

test "two policies have the same board for as long as their timelines agree" (
  policy: Policy,
  other_policy: Policy,
  quantum: Small,
  pairs: SmallPairs,
) {
  (given, other) =
    (small_problem(policy, pairs, quantum), small_problem(other_policy, pairs, quantum))
  picks = marking.solution(given).steps.map(step => step.ran)
  for answered in 0..=picks.size {
    (replayed, other_replayed) =
      (marking.replay(given, picks[..answered]), marking.replay(other, picks[..answered]))
    if other_replayed.slips() > 0 or other_replayed.cpu.now != replayed.cpu.now { return }
    expect unexplained(given, replayed) == unexplained(other, other_replayed)
  }
}

test "every solution ends where its board said it would" (given: Problem) {
  board = solved(given)
  expect board.now == board.end and board.question is none
}
