// Times and letters differ between versions, so their decisions are compared by situation.
import ./machine { Machine }
import ./marking { Step }

pub table Situation | title: Str {
  nothing_ready     | "Nothing is ready"
  cpu_free          | "The CPU is free"
  turn_ends         | "A turn ends"
  arrival           | "A process arrives while another runs"
}

// The first that fits.
fn situation_of(cpu: Machine) -> Situation {
  if not cpu.places().any(place => cpu.is_ready(place)) { return :nothing_ready }
  if cpu.running() is none { return :cpu_free }
  if cpu.policy == :round_robin and cpu.turn_used == 0 { :turn_ends } else { :arrival }
}

// `wrong` of the `picks` that were made in this situation were slips.
pub data HardSituation { key situation: Situation, picks: Int, wrong: Int }

// Those that have a slip, with the most first. Equal ones keep the table's order.
pub fn hardest(steps: [Step]) -> List<HardSituation> {
  judged = steps.map(step => (situation_of(step.before), step.is_slip()))
  all = Situation.all.map(situation => HardSituation {
    situation,
    picks: judged.count(it => it.0 == situation),
    wrong: judged.count(it => it == (situation, true)),
  })

  all.filter(it => it.wrong > 0).sorted_by(it => -it.wrong)
}
