// An imaginary computer, stopped at a moment when its scheduler has to decide.
import /share/problem { Pick, Policy, Problem, Quantum }

// A process, and how far it has got. `waiting_since` is when it arrived or last ran.
pub data Job { arrival: Int, work: Int, left: Int, waiting_since: Int }

pub data Machine {
  policy: Policy,
  quantum: Quantum,
  jobs: List<Job>,
  now: Int = 0,
  last_ran: Size? = none,
  turn_used: Int = 0,  // This is 0 between turns.
}

pub fn Machine.new(given: Problem) -> Machine {
  jobs = given.processes.map(process => Job {
    arrival: process.arrival,
    work: process.work,
    left: process.work,
    waiting_since: process.arrival,
  })

  Machine { policy: given.policy, quantum: given.quantum, jobs }
}

pub fn Machine.is_done(self) -> Bool { @jobs.all(job => job.left <= 0) }

pub fn Machine.is_ready(self, place: Size) -> Bool {
  place < @jobs.size and @jobs[place].arrival <= @now and @jobs[place].left > 0
}

pub fn Machine.places(self) -> List<Size> { List.filled_by(@jobs.size, place => place) }

// The process that was on the CPU just now, unless it has finished.
pub fn Machine.running(self) -> Size? {
  if @last_ran is some(place) and @is_ready(place) { place } else { none }
}

// What a student is offered. That includes the processes that haven't arrived, since picking one
// is a mistake worth finding.
pub fn Machine.choices(self) -> List<Pick> {
  if @is_done() { return [] }
  @places().filter(place => @jobs[place].left > 0).map(place => Pick.run(place)) + [Pick.idle]
}

fn Machine.next_arrival(self) -> Int? {
  claim if result is some(time) { time > @now }
  claim every job in @jobs {
    job.arrival <= @now or (result is some(time) and time <= job.arrival)
  }

  @jobs.map(job => job.arrival).filter(time => time > @now).min()
}

// Follows `pick` up to the next decision. An arrival is one under every policy, so that a student
// has the chance to interrupt a process that she shouldn't.
pub fn Machine.after(self, pick: Pick) -> Machine {
  :run(place) = pick else return Machine { ..copy self, now: @next_arrival() else @now }

  length = @run_length(place)
  var next = Machine { ..copy self, now: @now + length, last_ran: place }
  next.jobs[place].left -= length
  next.jobs[place].waiting_since = next.now
  next.turn_used = if next.jobs[place].left == 0 { 0 } else { (@turn_used + length) % @quantum }
  next
}

fn Machine.run_length(self, place: Size) -> Int {
  var length = @jobs[place].left
  if @next_arrival() is some(time) { length = min(length, time - @now) }

  // If nobody else is waiting, one turn follows another with nothing to decide.
  if @policy == :round_robin and @places().any(other => other != place and @is_ready(other)) {
    length = min(length, @quantum - @turn_used)
  }

  length
}
