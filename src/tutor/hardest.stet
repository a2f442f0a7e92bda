// Where a class slipped most in one exercise.
import /share/problem { Pick }
import ./machine { Machine }
import ./marking { Step }
import ./wording

// ## Decisions, if everyone has the same numbers

// `missed` of the students who `faced` this decision got it wrong, most often by `commonest_slip`.
pub data HardDecision {
  time: Int,
  events: Text,
  reason: Text,
  faced: Int,
  missed: Int,
  commonest_slip: Pick,
}

// Ties let timelines part and meet again. So two students faced the same decision if it came at the
// same time and had the same reason, which names the right picks and any figures that decide them.
pub fn decisions(steps: [Step], limit: Size) -> List<HardDecision> {
  var alike = Map<(Int, Text), List<Step>>()
  for step in steps {
    alike.get_or_insert((step.before.now, wording.reason(step.before, step.ran)), []).push(step)
  }

  var hardest = List<HardDecision>()
  for _, faced in alike {
    if difficulty(faced) is some(found) { hardest.push(found) }
  }

  hardest.sort_by(it => (-it.missed, it.time))
  hardest.truncate(limit)
  hardest
}

// Returns none if every pick was right.
fn difficulty(faced: [Step]) -> HardDecision? {
  slips = faced.filter(step => step.is_slip())
  typical = try slips.max_by(slip => slips.count(other => other.pick == slip.pick))
  HardDecision {
    time: typical.before.now,
    events: wording.events(typical.before),
    reason: wording.reason(typical.before, typical.ran),
    faced: faced.size,
    missed: slips.size,
    commonest_slip: typical.pick,
  }
}

// ## Situations, if it has versions

// Times and letters differ between versions, so their decisions are compared by situation.
pub table Situation | title: Str {
  nothing_ready     | "Nothing is ready"
  cpu_free          | "The CPU is free"
  turn_ends         | "A turn ends"
  arrival           | "A process arrives while another runs"
}

// The first that fits.
fn situation_of(cpu: Machine) -> Situation {
  if not cpu.places().any(place => cpu.is_ready(place)) { return :nothing_ready }
  if cpu.running() is none { return :cpu_free }
  if cpu.policy == :round_robin and cpu.turn_used == 0 { :turn_ends } else { :arrival }
}

// `wrong` of the `picks` that were made in this situation were slips.
pub data HardSituation { key situation: Situation, picks: Int, wrong: Int }

// Those that have a slip, with the most first. Equal ones keep the table's order.
pub fn situations(steps: [Step]) -> List<HardSituation> {
  judged = steps.map(step => (situation_of(step.before), step.is_slip()))
  all = Situation.all.map(situation => HardSituation {
    situation,
    picks: judged.count(it => it.0 == situation),
    wrong: judged.count(it => it == (situation, true)),
  })

  all.filter(it => it.wrong > 0).sorted_by(it => -it.wrong)
}
