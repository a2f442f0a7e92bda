// Works out which confusions lie behind a student's slips, by comparing her picks with those that
// each confusion would have made.
import /share/confusion { Confusion }
import /share/problem { Pick, Policy, Problem }
import ./evidence
import ./habit { Habit }
import ./machine { Machine }
import ./marking { Step }
import ./policies

// What each policy gets mistaken for. Where the evidence is equal, the earlier one is blamed.
table rivals(policy: Policy) -> List<Confusion> {
  :first_come         => [:shortest_job, :shortest_remaining, :round_robin, :newest_first, :list_order]
  :shortest_job       => [:first_come, :shortest_remaining, :longest_first, :round_robin, :newest_first]
  :shortest_remaining => [:shortest_job, :total_work, :first_come, :longest_first, :round_robin, :newest_first]
  :round_robin        => [:first_come, :queue_jumping, :short_turns, :list_order, :shortest_job, :shortest_remaining]
}

pub fn suspects(policy: Policy) -> List<Confusion> {
  // Every policy is compared with each of the other three.
  claim result.has(:first_come) == (policy != :first_come)
  claim result.has(:shortest_job) == (policy != :shortest_job)
  claim result.has(:shortest_remaining) == (policy != :shortest_remaining)
  claim result.has(:round_robin) == (policy != :round_robin)
  claim result.has(:too_early) and result.has(:needless_idle)

  rivals(policy) + [Confusion.too_early, Confusion.needless_idle]
}

// Whether someone with this confusion might make this pick.
fn would_pick(suspect: Confusion, cpu: Machine, pick: Pick) -> Bool {
  claim result == evidence.is_typical_of(suspect, cpu, pick)

  right = habit.of_policy(cpu.policy)
  mistaken = match suspect {
    :first_come => habit.of_policy(:first_come)
    :shortest_job => habit.of_policy(:shortest_job)
    :shortest_remaining => habit.of_policy(:shortest_remaining)
    :round_robin | :short_turns => Habit { order: :longest_wait, interrupts: :at_any_time }
    :newest_first => Habit { order: :latest_arrival, interrupts: :at_any_time }
    :total_work => Habit { ..right, order: :least_work }
    :longest_first => Habit { ..right, order: :most_left }
    :list_order => Habit { ..right, order: :next_letter }
    :queue_jumping => Habit { ..right, order: :not_yet_run }
    :too_early => return pick is :run(place) and cpu.jobs[place].arrival > cpu.now
    :needless_idle => return pick is :idle
  }

  mistaken.allows(cpu, pick)
}

fn explains(suspect: Confusion, step: Step) -> Bool {
  claim result == evidence.fits(suspect, step)

  step.is_slip() and would_pick(suspect, step.before, step.pick)
}

// The suspects, with the one that explains the most slips first. Right picks are evidence too: of
// two that explain as many, the one that agrees with more of the other picks is likelier.
fn by_likelihood(policy: Policy, steps: [Step]) -> List<Confusion> {
  claim every suspect: Confusion {
    result.has(suspect) == (suspects(policy).has(suspect) and evidence.weight(suspect, steps).0 > 0)
  }

  claim is_likeliest_first(result, steps)

  weighed = suspects(policy).filter_map(suspect => weigh(suspect, steps))
  prove every entry in weighed {
    (entry.1, entry.2) == evidence.weight(entry.0, steps) and entry.1 > 0
  }

  weighed.sorted_by(((_, slips, agreements)) => (-slips, -agreements)).map(entry => entry.0)
}

// The suspect, the slips that it explains and the picks that it agrees with, if it explains any.
fn weigh(suspect: Confusion, steps: [Step]) -> (Confusion, Int, Int)? {
  spec weight = evidence.weight(suspect, steps)
  claim if result is some(entry) {
    entry.0 == suspect and (entry.1, entry.2) == weight and weight.0 > 0
  } else {
    weight.0 == 0
  }

  slips = steps.count(step => explains(suspect, step))
  if slips == 0 { return none }
  (suspect, slips, steps.count(step => would_pick(suspect, step.before, step.pick)))
}

spec fn is_likeliest_first(ranked: [Confusion], steps: [Step]) -> Bool {
  every later in 0..ranked.size {
    every earlier in 0..later { evidence.is_as_likely(ranked[earlier], ranked[later], steps) }
  }
}

// For each step, the confusions that would have made its slip, with the likeliest first.
pub fn causes(policy: Policy, steps: [Step]) -> List<List<Confusion>> {
  claim result.size == steps.size
  claim every i, step in steps {
    every cause: Confusion {
      result[i].has(cause) == (suspects(policy).has(cause) and evidence.fits(cause, step))
    }
  }

  claim every fitting in result { is_likeliest_first(fitting, steps) }

  ranked = by_likelihood(policy, steps)
  steps.map(step => ranked.filter(suspect => explains(suspect, step)))
}

// The likeliest cause of each slip that has one.
pub fn blame(policy: Policy, steps: [Step]) -> List<Confusion> {
  claim evidence.is_fair_blame(result, suspects(policy), steps)

  by_step = causes(policy, steps)
  prove every i, step in steps {
    by_step[i].is_empty() != suspects(policy).any(suspect => evidence.fits(suspect, step))
  }

  prove every i, step in steps {
    if by_step[i].first() is some(cause) {
      evidence.is_likeliest(cause, suspects(policy), steps, step)
    }
  }

  var blamed = List<Confusion>()
  for done, fitting in by_step {
    invariant evidence.blames_each(blamed, suspects(policy), steps, steps[..done])

    if fitting.first() is some(cause) { blamed.push(cause) }
  }

  blamed
}

pub data Finding { key confusion: Confusion, slips: Int }

// Counts the slips that each confusion is blamed for, with the commonest first.
pub fn tally(blamed: [Confusion]) -> List<Finding> {
  claim is_tally_of(result, blamed)

  all = Confusion.all.map(it => Finding {
    confusion: it,
    slips: blamed.count(other => other == it),
  })

  found = all.filter(finding => finding.slips > 0)
  prove every j in 0..found.size {
    every i in 0..j { found[i].confusion != found[j].confusion }
  }

  found.sorted_by(finding => -finding.slips)
}

pub spec fn is_tally_of(findings: [Finding], blamed: [Confusion]) -> Bool {
  (every finding in findings {
    finding.slips == blamed.count_of(finding.confusion) and finding.slips > 0
  })
    and (every cause in blamed {
      any finding in findings { finding.confusion == cause }
    })
    and every at, later in findings {
      every earlier in findings[..at] {
        earlier.confusion != later.confusion and earlier.slips >= later.slips
      }
    }
}

// The confusions that are sure to cost a mark in this problem, whichever way its ties go.
pub fn revealed_by(given: Problem) -> List<Confusion> {
  suspects(given.policy).filter(suspect => reveals(given, suspect))
}

pub fn reveals(given: Problem, suspect: Confusion) -> Bool {
  not can_finish_with(suspect, Machine(given))
}

// Whether someone with this confusion could get from here to the end without a slip.
fn can_finish_with(suspect: Confusion, cpu: Machine) -> Bool {
  claim terminates
  decreases cpu.still_to_come()

  if cpu.is_done() { return true }
  tempting = cpu.choices().filter(pick => would_pick(suspect, cpu, pick))

  // Where the confusion suggests nothing, she follows the policy.
  picks = if tempting.is_empty() { cpu.choices() } else { tempting }

  // allow(deep-input): there's one call for each decision, and a timeline lasts at most 210 units.
  picks.any(pick => policies.allows(cpu, pick) and can_finish_with(suspect, cpu.after(pick)))
}
