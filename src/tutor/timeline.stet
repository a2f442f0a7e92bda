// What a machine's fields mean, in terms of the timeline that led to it. The policies are stated
// by those fields, and marking.replay proves that they mean this at every step.
import /share/problem { Problem }
import ./machine { Machine }
import ./marking { Step }
import ./policies

pub spec fn leads_to(given: Problem, steps: [Step], cpu: Machine) -> Bool {
  cpu.policy == given.policy
    and cpu.quantum == given.quantum
    and cpu.tie_order == given.tie_order
    and cpu.now == (steps.last()?.until else 0)
    and cpu.last_ran == last_to_run(steps)
    and cpu.jobs.size == given.processes.size
    and (given.policy != :round_robin or cpu.turn_used == turn_so_far(given, steps))
    and every place, job in cpu.jobs {
      process = given.processes[place]
      job.arrival == process.arrival
        and job.work == process.work
        and job.left == process.work - time_run(steps, place)
        and job.waiting_since == (last_stop(steps, place) else process.arrival)
    }
}

// How long a process has run in all.
pub spec fn time_run(steps: [Step], place: Size) -> Int {
  steps.sum(step => if step.ran == :run(place) { step.until - step.before.now } else { 0 })
}

spec fn last_to_run(steps: [Step]) -> Size? {
  step = try steps.last()
  if step.ran is :run(place) { place } else { last_to_run(steps[..steps.size - 1]) }
}

// When a process last ran, or none if it hasn't yet.
spec fn last_stop(steps: [Step], place: Size) -> Int? {
  step = try steps.last()
  if step.ran == :run(place) { step.until } else { last_stop(steps[..steps.size - 1], place) }
}

// How long a process has now been running without a break.
spec fn stretch(steps: [Step], place: Size) -> Int {
  step = steps.last() else return 0
  if step.ran != :run(place) { return 0 }
  stretch(steps[..steps.size - 1], place) + step.until - step.before.now
}

// A turn starts when a process gets the CPU, and again after each quantum, until it finishes.
spec fn turn_so_far(given: Problem, steps: [Step]) -> Int {
  some(:run(place)) = steps.last()?.ran else return 0
  process = given.processes.get(place) else return 0
  if time_run(steps, place) == process.work {
    0
  } else {
    stretch(steps, place).floor_mod(given.quantum)
  }
}

// Following a pick that the policy allows keeps the machine in step with the timeline.
pub proof fn one_more_step(given: Problem, steps: [Step], next: Machine) {
  require steps.size > 0

  spec earlier = steps[..steps.size - 1]
  spec step = steps[steps.size - 1]

  require leads_to(given, earlier, step.before)
  require policies.allows(step.before, step.ran)
  require step.before.after(step.ran) returns _
  require next == step.before.after(step.ran) and step.until == next.now

  claim leads_to(given, steps, next)

  length = step.until - step.before.now
  prove every place: Size {
    time_run(steps, place)
      == time_run(earlier, place) + if step.ran == :run(place) { length } else { 0 }
  }

  prove every place, job in next.jobs {
    job.left == given.processes[place].work - time_run(steps, place)
  }

  prove every place, job in next.jobs {
    job.waiting_since == (last_stop(steps, place) else given.processes[place].arrival)
  }

  if given.policy == :round_robin and step.ran is :run(place) {
    prove time_run(earlier, place) < given.processes[place].work

    // Either its stretch goes on, or it takes over between turns and both of these are 0.
    prove step.before.turn_used == stretch(earlier, place).floor_mod(given.quantum)
    prove stretch(steps, place).floor_mod(given.quantum)
      == (step.before.turn_used + length) % given.quantum
  }
}
