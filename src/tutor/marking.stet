// Marking. Only a student's picks are saved, and her timeline and mark come from replaying them.
import /share/problem { Pick, Problem }
import ./machine { Machine }
import ./policies
import ./timeline

// One decision. `ran` is what the timeline followed, from `before.now` up to `until`.
pub data Step { before: Machine, pick: Pick, ran: Pick, until: Int }

pub fn Step.is_slip(self) -> Bool { @pick != @ran }

// `cpu` is stopped at the next decision, unless it's done.
pub data Replay { steps: List<Step>, cpu: Machine }

pub fn Replay.slips(self) -> Int { @steps.count(step => step.is_slip()) }

// Each decision is worth one mark.
pub data Mark { right: Int, answered: Int, is_done: Bool }

pub fn Replay.mark(self) -> Mark {
  claim result.right == @steps.size - @slips()
  claim result.answered == @steps.size and result.is_done == @cpu.is_done()

  right = @steps.count(step => not step.is_slip())
  Mark { right, answered: @steps.size, is_done: @cpu.is_done() }
}

// What the timeline follows when `pick` is made.
fn followed(cpu: Machine, pick: Pick) -> Pick {
  claim policies.allows(cpu, result)
  claim (result == pick) == policies.allows(cpu, pick)

  if policies.allows(cpu, pick) { pick } else { policies.correction(cpu) }
}

pub fn replay(given: Problem, picks: [Pick]) -> Replay {
  claim result.steps.size == picks.size
  claim every i, step in result.steps { step.pick == picks[i] and is_fair(step) }
  claim every i, step in result.steps { step.before == reached(Machine(given), picks[..i]) }
  claim result.cpu == reached(Machine(given), picks)
  claim result.slips() == slips_in(Machine(given), picks)

  // Each pick is judged on what the timeline before it shows.
  claim every i, step in result.steps { timeline.leads_to(given, result.steps[..i], step.before) }
  claim timeline.leads_to(given, result.steps, result.cpu)
  claim every step in result.steps { step.before.is_done() or ends_at_next_decision(step) }

  // No process gets more than its work, and the attempt is over just when each has had all of it.
  claim every place, process in given.processes {
    timeline.time_run(result.steps, place) <= process.work
  }

  claim result.cpu.is_done() == every place, process in given.processes {
    timeline.time_run(result.steps, place) == process.work
  }

  var steps = List<Step>(), cpu = Machine(given)
  for done, pick in picks {
    invariant steps.size == done
    invariant cpu == reached(Machine(given), picks[..done])
    invariant steps.count(step => step.is_slip()) == slips_in(Machine(given), picks[..done])
    invariant timeline.leads_to(given, steps, cpu)

    ran = followed(cpu, pick)
    next = cpu.after(ran)
    steps.push(Step { before: cpu, pick, ran, until: next.now })
    proof timeline.one_more_step(given, steps, next)
    cpu = next
  }

  Replay { steps, cpu }
}

// The corrections, from `start` until every process has finished.
fn picks_to_finish(start: Machine) -> List<Pick> {
  claim terminates
  claim result.size == decisions_from(start)
  claim reached(start, result).is_done() and slips_in(start, result) == 0
  claim every i, pick in result { pick == policies.correction(reached(start, result[..i])) }

  var picks = List<Pick>(), cpu = copy start
  while not cpu.is_done() {
    decreases cpu.still_to_come()
    invariant picks.size + decisions_from(cpu) == decisions_from(start)
    invariant cpu == reached(start, picks) and slips_in(start, picks) == 0
    invariant every i, made in picks { made == policies.correction(reached(start, picks[..i])) }

    pick = policies.correction(cpu)
    picks.push(pick)
    cpu = cpu.after(pick)
  }

  picks
}

pub fn Replay.steps_left(self) -> Int {
  claim result == decisions_from(@cpu)

  picks_to_finish(@cpu).size
}

// The length of `solution`, which is quicker to find without its steps.
pub fn steps_in(given: Problem) -> Int {
  claim result == decisions_from(Machine(given))

  picks_to_finish(Machine(given)).size
}

pub fn solution(given: Problem) -> Replay {
  claim result.cpu.is_done() and result.slips() == 0
  claim result.steps.size == decisions_from(Machine(given))

  // It settles each tie as a correction would.
  claim every step in result.steps { step.ran == policies.correction(step.before) }

  replay(given, picks_to_finish(Machine(given)))
}

// ## What's proved about marks

// The timeline obeys the policy, and a pick is a slip just when the policy forbids it.
spec fn is_fair(step: Step) -> Bool {
  policies.allows(step.before, step.ran)
    and step.is_slip() != policies.allows(step.before, step.pick)
}

spec fn ends_at_next_decision(step: Step) -> Bool {
  step.until > step.before.now
    and step.before.has_decision_at(step.until, step.ran)
    and every time in step.before.now + 1..step.until {
      not step.before.has_decision_at(time, step.ran)
    }
}

// How many decisions are left, if each tie goes as a correction would.
pub spec fn decisions_from(cpu: Machine) -> Int {
  decreases cpu.still_to_come()
  claim result >= 0 and (result == 0) == cpu.is_done()

  if cpu.is_done() { 0 } else { 1 + decisions_from(cpu.after(policies.correction(cpu))) }
}

pub spec fn reached(start: Machine, picks: [Pick]) -> Machine {
  pick = picks.last() else return start
  cpu = reached(start, picks[..picks.size - 1])
  cpu.after(followed(cpu, pick))
}

pub spec fn slips_in(start: Machine, picks: [Pick]) -> Int {
  claim result >= 0

  pick = picks.last() else return 0
  earlier = picks[..picks.size - 1]
  slips_in(start, earlier) + if policies.allows(reached(start, earlier), pick) { 0 } else { 1 }
}

pub spec fn is_mark_of(mark: Mark, given: Problem, picks: [Pick]) -> Bool {
  mark.answered == picks.size
    and mark.right == picks.size - slips_in(Machine(given), picks)
    and mark.is_done == reached(Machine(given), picks).is_done()
}

// Two students make the same picks, except that one slips where the other picks the correction.
// They end up at the same point, and exactly one mark apart.
pub proof fn one_slip_costs_one_mark(start: Machine, careless: [Pick], careful: [Pick], at: Size) {
  require at < careless.size and careful.size == careless.size
  require every i in 0..careless.size { i == at or careless[i] == careful[i] }
  require not policies.allows(reached(start, careless[..at]), careless[at])
  require careful[at] == policies.correction(reached(start, careless[..at]))
  claim reached(start, careless) == reached(start, careful)
  claim slips_in(start, careless) == slips_in(start, careful) + 1

  last = careless.size - 1
  if at < last {
    one_slip_costs_one_mark(start, careless[..last], careful[..last], at)
  }
}
