// A habit is a way of choosing what runs. Each policy is one, and so are most of the ways to
// misunderstand a policy.
import /share/problem { Pick, Policy }
import ./machine { Machine }

// Which ready process goes first.
pub type Order =
  | earliest_arrival
  | latest_arrival
  | least_work
  | least_left
  | most_left
  | longest_wait
  | not_yet_run
  | next_letter

// When a process that hasn't finished can lose the CPU.
pub type Interrupts = not_at_all | between_turns | at_any_time

pub data Habit { order: Order, interrupts: Interrupts }

pub table of_policy(policy: Policy) -> Habit {
  :first_come         => Habit { order: :earliest_arrival, interrupts: :not_at_all }
  :shortest_job       => Habit { order: :least_work, interrupts: :not_at_all }
  :shortest_remaining => Habit { order: :least_left, interrupts: :at_any_time }
  :round_robin        => Habit { order: :longest_wait, interrupts: :between_turns }
}

// The lowest rank goes first, and equal ranks are a tie.
fn Order.rank(self, cpu: Machine, place: Size) -> Int {
  job = cpu.jobs[place]
  match self {
    :earliest_arrival => job.arrival
    :latest_arrival => -job.arrival
    :least_work => job.work
    :least_left => job.left
    :most_left => -job.left
    :longest_wait => job.waiting_since
    :not_yet_run => if job.left == job.work { -1 } else { job.waiting_since }
    :next_letter => if cpu.last_ran is some(last) and place <= last {
      Int(place) + cpu.jobs.size
    } else {
      place
    }
  }
}

// The process that has to keep the CPU, if there is one.
pub fn Habit.holder(self, cpu: Machine) -> Size? {
  match @interrupts {
    :not_at_all => cpu.running()
    :between_turns if cpu.turn_used > 0 => cpu.running()
    else => none
  }
}

// The first in the list of the ready processes that have the lowest rank.
fn Order.best(self, cpu: Machine) -> Size? {
  claim if result is some(found) { cpu.is_ready(found) }
  claim every other in 0..cpu.jobs.size {
    if cpu.is_ready(other) {
      result is some(found) and @rank(cpu, found) <= @rank(cpu, other)
    }
  }

  cpu.places().filter(place => cpu.is_ready(place)).min_by(place => @rank(cpu, place))
}

pub fn Habit.allows(self, cpu: Machine, pick: Pick) -> Bool {
  if @holder(cpu) is some(holder) { return pick == :run(holder) }
  best = @order.best(cpu) else return pick == :idle
  pick is :run(place) and cpu.is_ready(place) and @order.rank(cpu, place) == @order.rank(cpu, best)
}

// One pick that the habit allows. In a tie, the running process carries on.
pub fn Habit.choose(self, cpu: Machine) -> Pick {
  claim @allows(cpu, result)

  if cpu.running() is some(place) and @allows(cpu, :run(place)) { return :run(place) }
  if @order.best(cpu) is some(best) { :run(best) } else { :idle }
}
