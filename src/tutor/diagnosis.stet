// Works out which confusions lie behind a student's slips, by comparing her picks with those that
// each confusion would have made.
import /share/confusion { Confusion }
import /share/problem { Pick, Policy, Problem }
import ./habit { Habit }
import ./machine { Machine }
import ./marking { Step }
import ./policies

// What each policy gets mistaken for. Where the evidence is equal, the earlier one is blamed.
table rivals(policy: Policy) -> List<Confusion> {
  :first_come         => [:shortest_job, :shortest_remaining, :round_robin, :newest_first, :list_order]
  :shortest_job       => [:first_come, :shortest_remaining, :longest_first, :round_robin, :newest_first]
  :shortest_remaining => [:shortest_job, :total_work, :first_come, :longest_first, :round_robin, :newest_first]
  :round_robin        => [:first_come, :queue_jumping, :short_turns, :list_order, :shortest_job, :shortest_remaining]
}

pub fn suspects(policy: Policy) -> List<Confusion> {
  rivals(policy) + [Confusion.too_early, Confusion.needless_idle]
}

// Whether someone with this confusion might make this pick.
fn would_pick(suspect: Confusion, cpu: Machine, pick: Pick) -> Bool {
  right = habit.of_policy(cpu.policy)
  mistaken = match suspect {
    :first_come => habit.of_policy(:first_come)
    :shortest_job => habit.of_policy(:shortest_job)
    :shortest_remaining => habit.of_policy(:shortest_remaining)
    :round_robin | :short_turns => Habit { order: :longest_wait, interrupts: :at_any_time }
    :newest_first => Habit { order: :latest_arrival, interrupts: :at_any_time }
    :total_work => Habit { ..right, order: :least_work }
    :longest_first => Habit { ..right, order: :most_left }
    :list_order => Habit { ..right, order: :next_letter }
    :queue_jumping => Habit { ..right, order: :not_yet_run }
    :too_early => return pick is :run(place) and cpu.jobs[place].arrival > cpu.now
    :needless_idle => return pick is :idle
  }

  mistaken.allows(cpu, pick)
}

fn explains(suspect: Confusion, step: Step) -> Bool {
  step.is_slip() and would_pick(suspect, step.before, step.pick)
}

// The suspects, with the one that explains the most slips first. Right picks are evidence too: of
// two that explain as many, the one that agrees with more of the other picks is likelier.
fn by_likelihood(policy: Policy, steps: [Step]) -> List<Confusion> {
  weighed = suspects(policy).filter_map(suspect => {
    slips = steps.count(step => explains(suspect, step))
    if slips == 0 { return none }
    agreements = steps.count(step => would_pick(suspect, step.before, step.pick))
    some((suspect, slips, agreements))
  })

  weighed.sorted_by(((_, slips, agreements)) => (-slips, -agreements)).map(entry => entry.0)
}

// For each step, the confusions that would have made its slip, with the likeliest first.
pub fn causes(policy: Policy, steps: [Step]) -> List<List<Confusion>> {
  claim result.size == steps.size
  claim every i, step in steps {
    every cause in result[i] { step.is_slip() and would_pick(cause, step.before, step.pick) }
  }

  ranked = by_likelihood(policy, steps)
  steps.map(step => ranked.filter(suspect => explains(suspect, step)))
}

// The likeliest cause of each slip that has one.
pub fn blame(policy: Policy, steps: [Step]) -> List<Confusion> {
  causes(policy, steps).filter_map(fitting => fitting.first())
}

pub data Finding { key confusion: Confusion, slips: Int }

// Counts the slips that each confusion is blamed for, with the commonest first.
pub fn tally(blamed: [Confusion]) -> List<Finding> {
  all = Confusion.all.map(it => Finding {
    confusion: it,
    slips: blamed.count(other => other == it),
  })

  all.filter(finding => finding.slips > 0).sorted_by(finding => -finding.slips)
}

// The confusions that are sure to cost a mark on the way through this problem's solution.
pub fn revealed_by(given: Problem) -> List<Confusion> {
  steps = marking.solution(given).steps
  suspects(given.policy).filter(suspect => steps.any(step => is_trap(suspect, step.before)))
}

fn is_trap(suspect: Confusion, cpu: Machine) -> Bool {
  tempting = cpu.choices().filter(pick => would_pick(suspect, cpu, pick))
  not tempting.is_empty() and not tempting.any(pick => policies.allows(cpu, pick))
}
