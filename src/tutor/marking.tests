import /share/problem { Policy }
import ./policies { old_turns, picks_of, problem_of }

test "after a slip, the timeline goes on from the correction" {
  replayed = replay(problem_of(:shortest_job, [(0, 5), (1, 3), (3, 2)]), picks_of("ABACB"))
  expect replayed.steps.map(step => step.ran) == picks_of("AAACB")
  expect replayed.steps.map(step => step.until) == [1, 3, 5, 7, 10]
  expect replayed.slips() == 1 and replayed.cpu.is_done()
}

test "the timeline follows whichever side of a tie was picked" {
  picks = picks_of(each("AB", "BA"))
  replayed = replay(problem_of(:first_come, [(0, 2), (0, 3)]), picks)
  expect replayed.steps.map(step => step.ran) == picks and replayed.slips() == 0
}

test "a slip at a tie lets the running process carry on, or else runs the earliest letter" {
  // At 2, A arrives with as much work as B has left.
  running = replay(problem_of(:shortest_remaining, [(2, 3), (0, 5)]), picks_of("B-"))
  expect running.steps.map(step => step.ran) == picks_of("BB")

  // At 3, A and B need the same, though B came first.
  waiting = replay(problem_of(:shortest_job, [(2, 2), (1, 2), (0, 3)]), picks_of("CCC-"))
  expect waiting.steps.map(step => step.ran) == picks_of("CCCA")
}

test "a slip at a round-robin tie is corrected to the newcomer, except in the old order" {
  // At 2, A arrives just as B's turn ends.
  turning = replay(problem_of(:round_robin, [(2, 1), (0, 5)]), picks_of("B-"))
  expect turning.steps.map(step => step.ran) == picks_of("BA")
  older = replay(old_turns([(2, 1), (0, 5)]), picks_of("B-"))
  expect older.steps.map(step => step.ran) == picks_of("BB")
}

test "the longest problem there can be is played to its end" {
  solved = solution(problem_of(:round_robin, List.filled(6, (30, 30)), quantum: 1))
  expect solved.steps.size == 181 and solved.cpu.now == 210
}

// ## Against a slow model

// Small numbers make ties and idle gaps likely.
pub type Small = Int where 1 <= it <= 7
pub type SmallPairs = List<(Small, Small)> where 2 <= it.size <= 6

pub fn small_problem(policy: Policy, pairs: SmallPairs, quantum: Small) -> Problem {
  problem_of(policy, pairs.map(((arrival, work)) => (arrival - 1, Int(work))), quantum)
}

test "whatever is picked, the timeline is one that the policy could have made" (
  policy: Policy,
  quantum: Small,
  pairs: SmallPairs,
  seed: u16,
) {
  given = small_problem(policy, pairs, quantum)
  played = play_out(given, cpu => cpu.choices()[(Int(seed) / (cpu.now + 1)) % cpu.choices().size])
  expect played.steps.map(step => step.before.now) == check_unit_by_unit(given, chart_of(played))
}

test "round robin's solution and its corrections are the textbook's chart" (
  quantum: Small,
  pairs: SmallPairs,
) {
  given = small_problem(:round_robin, pairs, quantum)
  expect chart_of(solution(given)) == textbook_chart(given)
  expect chart_of(play_out(given, _ => Pick.idle)) == textbook_chart(given)
}

// What runs in each unit of time.
pub fn chart_of(played: Replay) -> List<Pick> {
  played.steps.flat_map(step => List.filled(step.until - step.before.now, step.ran))
}

// Round robin with one queue and no ties: arrivals join it before a process whose turn has ended.
pub fn textbook_chart(given: Problem) -> List<Pick> {
  var left = given.processes.map(process => Int(process.work))
  var chart = List<Pick>(), queue = List<Size>(), turn = 0
  while left.sum() > 0 {
    for place, process in given.processes {
      if process.arrival == chart.size { queue.push(place) }
    }

    if turn == given.quantum {
      ended = queue.remove(0)
      queue.push(ended)
      turn = 0
    }

    place = queue.first() else {
      chart.push(:idle)
      continue
    }

    chart.push(:run(place))
    left[place] -= 1
    turn += 1
    if left[place] == 0 {
      _ = queue.remove(0)
      turn = 0
    }
  }

  chart
}

// Makes the picks that `choose` does, until every process has finished.
pub fn play_out(given: Problem, choose: fn(Machine) -> Pick) -> Replay {
  var picks = List<Pick>(), cpu = Machine(given)
  while not cpu.is_done() {
    pick = choose(cpu)
    picks.push(pick)
    cpu = cpu.after(followed(cpu, pick))
  }

  replay(given, picks)
}

// Follows a timeline one unit at a time, with a real queue. Those who join it at the same moment
// share a place. Returns the times at which there was something to decide.
fn check_unit_by_unit(given: Problem, units: [Pick]) -> List<Int> {
  var left = given.processes.map(process => Int(process.work))
  var queue = List<List<Size>>(), current: Size? = none, turn = 0
  var decisions = List<Int>(), last_finish: Int? = none
  for now, unit in units {
    var joining = List<Size>()
    for place, process in given.processes {
      if process.arrival == now { joining.push(place) }
    }

    is_turn_over = given.policy == :round_robin and turn == given.quantum
    is_contested = is_turn_over and not queue.is_empty()
    if now == 0 or not joining.is_empty() or last_finish == now or is_contested {
      decisions.push(now)
    }

    if (is_turn_over or given.policy == :shortest_remaining) and current.take() is some(place) {
      joining.push(place)
    }

    if not joining.is_empty() { queue.push(joining) }
    if current is none and unit is :run(chosen) {
      waiting = queue.flat_map(group => copy group)
      if given.policy is :first_come | :round_robin {
        expect queue[0].has(chosen)
      } else {
        expect waiting.has(chosen) and waiting.all(other => left[chosen] <= left[other])
      }

      for edit group in queue { group.retain(other => other != chosen) }
      queue.retain(group => not group.is_empty())
      (current, turn) = (chosen, 0)
    }

    if current is some(place) {
      expect unit == :run(place)
      left[place] -= 1
      turn += 1
      if left[place] == 0 { (current, last_finish) = (none, now + 1) }
    } else {
      expect queue.is_empty()
    }
  }

  expect left.all(amount => amount == 0)
  decisions
}
