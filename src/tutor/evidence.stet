// What each confusion would pick, and which one a slip is put down to. The claims in diagnosis.stet
// are stated by these, so they share no code with it or with the habits.
import /share/confusion { Confusion }
import /share/problem { Pick }
import ./machine { Machine }
import ./marking { Step }
import ./policies { can_run }

pub spec fn is_typical_of(suspect: Confusion, cpu: Machine, pick: Pick) -> Bool {
  opaque

  if suspect == :needless_idle { return pick == :idle }
  :run(place) = pick
    else return suspect != :too_early and every job in cpu.jobs { not can_run(cpu, job) }
  chosen = cpu.jobs.get(place) else return false
  if suspect == :too_early { return chosen.arrival > cpu.now }
  if not can_run(cpu, chosen) { return false }

  if cpu.last_ran is some(last) and last < cpu.jobs.size and can_run(cpu, cpu.jobs[last]) {
    if not would_interrupt(suspect, cpu) { return place == last }
  }

  every other_place, other in cpu.jobs {
    if can_run(cpu, other) {
      match suspect {
        :first_come => chosen.arrival <= other.arrival
        :newest_first => chosen.arrival >= other.arrival
        :shortest_job | :total_work => chosen.work <= other.work
        :shortest_remaining => chosen.left <= other.left
        :longest_first => chosen.left >= other.left
        :round_robin | :short_turns => chosen.waiting_since <= other.waiting_since
        :queue_jumping => chosen.left == chosen.work
          or (other.left < other.work and chosen.waiting_since <= other.waiting_since)
        :list_order => places_down(cpu, place) <= places_down(cpu, other_place)
        :too_early | :needless_idle => false
      }
    }
  }
}

spec fn would_interrupt(suspect: Confusion, cpu: Machine) -> Bool {
  match suspect {
    :first_come | :shortest_job => false
    :shortest_remaining | :round_robin | :short_turns | :newest_first => true

    // The rest only get the order wrong, and interrupt when the real policy does.
    else => cpu.policy == :shortest_remaining or (cpu.policy == :round_robin and cpu.turn_used == 0)
  }
}

// How far down the list a process is from the one that ran last, going around at the end.
spec fn places_down(cpu: Machine, place: Int) -> Int {
  last = cpu.last_ran else return place
  if place > last { place - last } else { place - last + cpu.jobs.size }
}

pub spec fn fits(suspect: Confusion, step: Step) -> Bool {
  step.pick != step.ran and is_typical_of(suspect, step.before, step.pick)
}

// The slips that a confusion explains count first, and then all the picks that it agrees with.
pub spec fn weight(suspect: Confusion, steps: [Step]) -> (Int, Int) {
  (
    steps.count(step => fits(suspect, step)),
    steps.count(step => is_typical_of(suspect, step.before, step.pick)),
  )
}

pub spec fn is_as_likely(suspect: Confusion, other: Confusion, steps: [Step]) -> Bool {
  ((slips, agreements), (other_slips, other_agreements)) =
    (weight(suspect, steps), weight(other, steps))
  slips > other_slips or (slips == other_slips and agreements >= other_agreements)
}

// Each slip that fits a suspect is blamed once, on one that fits it and is as likely as any that
// do.
pub spec fn is_fair_blame(blamed: [Confusion], suspects: [Confusion], steps: [Step]) -> Bool {
  blames_each(blamed, suspects, steps, steps)
}

pub spec fn blames_each(
  blamed: [Confusion],
  suspects: [Confusion],
  steps: [Step],
  part: [Step],
) -> Bool {
  explained = part.filter(step => suspects.any(suspect => fits(suspect, step)))
  blamed.size == explained.size
    and every i, step in explained { is_likeliest(blamed[i], suspects, steps, step) }
}

pub spec fn is_likeliest(
  cause: Confusion,
  suspects: [Confusion],
  steps: [Step],
  step: Step,
) -> Bool {
  suspects.has(cause) and fits(cause, step) and every other in suspects {
    if fits(other, step) { is_as_likely(cause, other, steps) }
  }
}
