// The sentences that set up a decision, and that explain its answer.
import /share/problem { Pick, Policy, letter }
import ./habit
import ./machine { Job, Machine }
import ./policies

// What has just happened, such as "A has finished. C arrives."
pub fn events(cpu: Machine) -> Text {
  var sentences = List<Text>()
  if cpu.last_ran is some(place) and cpu.jobs[place].waiting_since == cpu.now {
    if cpu.jobs[place].left == 0 {
      sentences.push("{letter(place)} has finished.")
    } else if cpu.policy == :round_robin and cpu.turn_used == 0 {
      sentences.push("{letter(place)}'s turn is over.")
    } else {
      sentences.push("{letter(place)} is running.")
    }
  }

  arriving = cpu.places().filter(place => cpu.jobs[place].arrival == cpu.now)
  if not arriving.is_empty() {
    sentences.push("{listed(arriving)} {if arriving.size == 1 { "arrives" } else { "arrive" }}.")
  }

  if sentences.is_empty() { "The clock starts." } else { sentences.join(" ") }
}

// Why the policy allows `ran`.
pub fn reason(cpu: Machine, ran: Pick) -> Text {
  :run(place) = ran else return "Nothing is ready, so the CPU waits for the next arrival."
  name = letter(place)
  ready = cpu.places().filter(other => cpu.is_ready(other))
  if ready.size == 1 { return "{name} is the only process that's ready." }

  if habit.of_policy(cpu.policy).holder(cpu) is not none {
    if cpu.policy != :round_robin {
      return "{name} keeps the CPU, since this policy never interrupts."
    }

    return "{name} has {(cpu.quantum - cpu.turn_used).with_noun("unit", "units")} of its turn left."
  }

  figures = ready.map(other => "{letter(other)} {figure(cpu.policy, cpu.jobs[other])}").join(", ")
  tied = ready.filter(other => policies.allows(cpu, :run(other)))
  if tied.size > 1 {
    return "{listed(tied)} tie for {merit(cpu.policy)}, so each is right: {figures}."
  }

  "{name} has {merit(cpu.policy)}: {figures}."
}

table merit(policy: Policy) -> Str {
  :first_come         => "the earliest arrival"
  :shortest_job       => "the least work"
  :shortest_remaining => "the least work left"
  :round_robin        => "the longest wait"
}

fn figure(policy: Policy, job: Job) -> Text {
  match policy {
    :first_come => "came at {job.arrival}"
    :shortest_job | :shortest_remaining => "needs {job.left}"
    :round_robin => "since {job.waiting_since}"
  }
}

// Gives "A", "A and B" or "A, B and C".
fn listed(places: [Size]) -> Text {
  names = places.map(place => Text(letter(place)))
  last = names.size - 1
  if last == 0 { names[0] } else { "{names[..last].join(", ")} and {names[last]}" }
}
