// What each policy allows. The claims say it as a textbook would, apart from the code that decides.
import /share/problem { Pick }
import ./habit
import ./machine { Job, Machine }

pub fn allows(cpu: Machine, pick: Pick) -> Bool {
  claim result == textbook_allows(cpu, pick)

  // Whatever the policy, a process only runs between its arrival and its end, and the CPU is never
  // idle while one could run.
  claim if result and pick is :run(place) {
    place < cpu.jobs.size and cpu.jobs[place].arrival <= cpu.now and cpu.jobs[place].left > 0
  }

  claim if result and pick is :idle {
    every job in cpu.jobs { job.arrival > cpu.now or job.left <= 0 }
  }

  habit.of_policy(cpu.policy).allows(cpu, pick)
}

// What a solution shows, and the timeline follows after a slip. So every decision has a right
// answer.
pub fn correction(cpu: Machine) -> Pick {
  claim allows(cpu, result)

  // In a round-robin tie, the earliest letter that hasn't run yet goes first. In any other, the
  // process that ran last carries on if it may, and otherwise the earliest letter runs.
  claim if cpu.policy == :round_robin
      and cpu.tie_order == :newcomer_first
      and any place in 0..cpu.jobs.size { is_newcomer_in_front(cpu, place) } {
    result is :run(chosen)
      and is_newcomer_in_front(cpu, chosen)
      and every place in 0..chosen { not is_newcomer_in_front(cpu, place) }
  } else if cpu.last_ran is some(last) and textbook_allows(cpu, :run(last)) {
    result == :run(last)
  } else {
    every place: Size {
      if textbook_allows(cpu, :run(place)) { result is :run(chosen) and chosen <= place }
    }
  }

  pick = habit.of_policy(cpu.policy).choose(cpu)
  if pick is :run(place) and newcomer_tied_with(cpu, place) is some(newcomer) {
    return :run(newcomer)
  }

  pick
}

// Between turns, the earliest letter that hasn't run yet and has waited just as long as `place`.
fn newcomer_tied_with(cpu: Machine, place: Size) -> Size? {
  if cpu.policy != :round_robin or cpu.tie_order != :newcomer_first { return none }
  if cpu.turn_used > 0 { return none }
  since = cpu.jobs[place].waiting_since
  cpu.jobs.find_where(
    it => it.arrival <= cpu.now and it.left == it.work and it.waiting_since == since
  )
}

// It hasn't run yet, and the policy lets it run now.
spec fn is_newcomer_in_front(cpu: Machine, place: Size) -> Bool {
  textbook_allows(cpu, :run(place)) and cpu.jobs[place].left == cpu.jobs[place].work
}

pub spec fn can_run(cpu: Machine, job: Job) -> Bool { job.arrival <= cpu.now and job.left > 0 }

spec fn textbook_allows(cpu: Machine, pick: Pick) -> Bool {
  :run(place) = pick else return every job in cpu.jobs { not can_run(cpu, job) }
  if place >= cpu.jobs.size or not can_run(cpu, cpu.jobs[place]) { return false }

  may_interrupt =
    cpu.policy == :shortest_remaining or (cpu.policy == :round_robin and cpu.turn_used <= 0)
  if cpu.last_ran is some(last) and last < cpu.jobs.size and can_run(cpu, cpu.jobs[last]) {
    if not may_interrupt { return place == last }
  }

  chosen = cpu.jobs[place]
  every other in cpu.jobs {
    if can_run(cpu, other) {
      match cpu.policy {
        :first_come => chosen.arrival <= other.arrival
        :shortest_job => chosen.work <= other.work
        :shortest_remaining => chosen.left <= other.left
        :round_robin => chosen.waiting_since <= other.waiting_since
      }
    }
  }
}
