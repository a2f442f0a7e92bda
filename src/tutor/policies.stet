// What each policy allows. The claims say it as a textbook would, apart from the code that decides.
import /share/problem { Pick }
import ./habit
import ./machine { Job, Machine }

pub fn allows(cpu: Machine, pick: Pick) -> Bool {
  claim result == textbook_allows(cpu, pick)

  // Whatever the policy, a process only runs between its arrival and its end, and the CPU is never
  // idle while one could run.
  claim if result and pick is :run(place) {
    place < cpu.jobs.size and cpu.jobs[place].arrival <= cpu.now and cpu.jobs[place].left > 0
  }

  claim if result and pick is :idle {
    every job in cpu.jobs { job.arrival > cpu.now or job.left <= 0 }
  }

  habit.of_policy(cpu.policy).allows(cpu, pick)
}

// What the timeline follows after a slip. So every decision has a right answer.
pub fn correction(cpu: Machine) -> Pick {
  claim allows(cpu, result)

  // In a tie, the process that ran last carries on if it may. Otherwise the earliest letter runs.
  claim if cpu.last_ran is some(last) and textbook_allows(cpu, :run(last)) {
    result == :run(last)
  } else {
    every place: Size {
      if textbook_allows(cpu, :run(place)) { result is :run(chosen) and chosen <= place }
    }
  }

  habit.of_policy(cpu.policy).choose(cpu)
}

pub spec fn can_run(cpu: Machine, job: Job) -> Bool { job.arrival <= cpu.now and job.left > 0 }

spec fn textbook_allows(cpu: Machine, pick: Pick) -> Bool {
  :run(place) = pick else return every job in cpu.jobs { not can_run(cpu, job) }
  if place >= cpu.jobs.size or not can_run(cpu, cpu.jobs[place]) { return false }

  may_interrupt =
    cpu.policy == :shortest_remaining or (cpu.policy == :round_robin and cpu.turn_used <= 0)
  if cpu.last_ran is some(last) and last < cpu.jobs.size and can_run(cpu, cpu.jobs[last]) {
    if not may_interrupt { return place == last }
  }

  chosen = cpu.jobs[place]
  every other in cpu.jobs {
    if can_run(cpu, other) {
      match cpu.policy {
        :first_come => chosen.arrival <= other.arrival
        :shortest_job => chosen.work <= other.work
        :shortest_remaining => chosen.left <= other.left
        :round_robin => chosen.waiting_since <= other.waiting_since
      }
    }
  }
}
