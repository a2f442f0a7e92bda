// An imaginary computer, stopped at a moment when its scheduler has to decide.
import /share/problem { Arrival, Pick, Policy, Problem, Quantum, TieOrder, Work }

// A process, and how far it has got. `waiting_since` is when it arrived or last ran.
pub data Job { arrival: Arrival, work: Work, left: Int, waiting_since: Int }

// Only this module can make or change one, so every machine comes from `new` and `after`.
pub type Machine {
  pub readonly policy: Policy,
  pub readonly quantum: Quantum,
  pub readonly tie_order: TieOrder,
  pub readonly jobs: List<Job>,
  pub readonly now: Int = 0,
  pub readonly last_ran: Size? = none,
  pub readonly turn_used: Int = 0,  // This is 0 between turns.
}
  claim every job in @jobs { 0 <= job.left <= job.work and job.waiting_since >= 0 }
  // Time only passes in work, or in waiting for an arrival.
  claim @now == 0 or any latest in @jobs {
    0 < @now <= latest.arrival + @jobs.sum(job => job.work - job.left)
  }
  claim 0 <= @turn_used < @quantum
  // In the middle of a turn, the process that ran last can go on.
  claim if @turn_used > 0 {
    @last_ran is some(place)
      and @jobs.get(place) is some(job)
      and job.arrival <= @now
      and job.left > 0
  }

pub fn Machine.new(given: Problem) -> Machine {
  jobs = given.processes.map(process => Job {
    arrival: process.arrival,
    work: process.work,
    left: process.work,
    waiting_since: process.arrival,
  })

  Machine { policy: given.policy, quantum: given.quantum, tie_order: given.tie_order, jobs }
}

pub fn Machine.is_done(self) -> Bool {
  claim result == every job in @jobs { job.left == 0 }

  @jobs.all(job => job.left <= 0)
}

pub fn Machine.is_ready(self, place: Size) -> Bool {
  place < @jobs.size and @jobs[place].arrival <= @now and @jobs[place].left > 0
}

pub fn Machine.places(self) -> List<Size> { List.filled_by(@jobs.size, place => place) }

// The process that was on the CPU just now, unless it has finished.
pub fn Machine.running(self) -> Size? {
  if @last_ran is some(place) and @is_ready(place) { place } else { none }
}

// What a student is offered. That includes the processes that haven't arrived, since picking one
// is a mistake worth finding.
pub fn Machine.choices(self) -> List<Pick> {
  claim every pick: Pick { result.has(pick) == @offers(pick) }

  // They're in order of letter, with idling last, so their order is no hint.
  claim every i in 1..result.size {
    result[i - 1] is :run(earlier) and (if result[i] is :run(later) { earlier < later })
  }

  if @is_done() { return [] }
  prove every place in 0..@jobs.size { @places()[place] == place }
  @places().filter(place => @jobs[place].left > 0).map(place => Pick.run(place)) + [Pick.idle]
}

fn Machine.next_arrival(self) -> Int? {
  claim if result is some(time) { time > @now }
  claim every job in @jobs {
    job.arrival <= @now or (result is some(time) and time <= job.arrival)
  }

  @jobs.map(job => job.arrival).filter(time => time > @now).min()
}

// Follows `pick` up to the next decision. An arrival is one under every policy, so that a student
// has the chance to interrupt a process that she shouldn't.
pub fn Machine.after(self, pick: Pick) -> Machine {
  proved require if pick is :run(place) { @is_ready(place) }
  claim never panics

  // The clock moves on to the next decision, and skips none.
  claim if pick is :idle and every job in @jobs { job.arrival <= @now } {
    result == self
  } else {
    result.now > @now and @has_decision_at(result.now, pick)
  }

  claim every time in @now + 1..result.now { not @has_decision_at(time, pick) }
  claim if result.now > @now { result.still_to_come() < @still_to_come() }

  :run(place) = pick else return Machine { ..copy self, now: @next_arrival() else @now }

  prove @jobs.sum(job => job.work - job.left) < 1 << 61
  length = @run_length(place)
  var next = Machine { ..copy self, now: @now + length, last_ran: place }
  next.jobs[place].left -= length
  next.jobs[place].waiting_since = next.now
  next.turn_used = if next.jobs[place].left == 0 { 0 } else { (@turn_used + length) % @quantum }
  next
}

fn Machine.run_length(self, place: Size) -> Int {
  var length = @jobs[place].left
  if @next_arrival() is some(time) { length = min(length, time - @now) }

  // If nobody else is waiting, one turn follows another with nothing to decide.
  if @policy == :round_robin and @places().any(other => other != place and @is_ready(other)) {
    length = min(length, @quantum - @turn_used)
  }

  length
}

// Whether there's something to decide at a later time, if `pick` is followed until then: a process
// arrives, or the running one finishes, or its turn ends while another is waiting.
pub spec fn Machine.has_decision_at(self, time: Int, pick: Pick) -> Bool {
  if any job in @jobs { job.arrival == time } { return true }
  :run(place) = pick else return false
  elapsed = time - @now
  if @jobs.get(place)?.left == elapsed { return true }

  @policy == :round_robin
    and (@turn_used + elapsed) % @quantum == 0
    and any other, job in @jobs { other != place and job.arrival <= time and job.left > 0 }
}

// The work and the waiting for arrivals that lie ahead. Each step lessens it, so timelines end.
pub spec fn Machine.still_to_come(self) -> Int {
  claim result >= 0

  @jobs.sum(job => job.left + max(job.arrival - @now, 0))
}

pub spec fn Machine.offers(self, pick: Pick) -> Bool {
  :run(place) = pick else return any job in @jobs { job.left > 0 }
  place < @jobs.size and @jobs[place].left > 0
}
