// Sums up many attempts for an instructor.
import /share/confusion { Confusion }
import /share/problem { Pick, Problem }
import ./diagnosis
import ./machine { Machine }
import ./marking { Mark, Step }
import ./policies
import ./wording

// `out_of` includes the steps that haven't been answered, so stopping early doesn't raise a grade.
pub data Grade { mark: Mark, out_of: Int }

// The share of all these grades' marks that was earned, to the nearest percent.
pub fn percent_of(grades: [Grade]) -> Int? {
  out_of = grades.sum(grade => grade.out_of)
  if out_of == 0 { return none }
  (grades.sum(grade => grade.mark.right) * 100 + out_of / 2) / out_of
}

// One attempt, marked and diagnosed.
pub data Paper { steps: List<Step>, grade: Grade, blamed: List<Confusion> }

pub fn Paper.new(given: Problem, picks: [Pick]) -> Paper {
  replayed = marking.replay(given, picks)
  grade = Grade { mark: replayed.mark(), out_of: picks.size + replayed.steps_left() }
  Paper { grade, blamed: diagnosis.blame(given.policy, replayed.steps), steps: replayed.steps }
}

pub data CommonConfusion { key confusion: Confusion, slips: Int, students: List<Text> }

// Takes each student's name with what her slips were blamed on. The most widespread comes first.
pub fn common_confusions(students: [(Text, List<Confusion>)]) -> List<CommonConfusion> {
  all = Confusion.all.map(suspect => CommonConfusion {
    confusion: suspect,
    slips: students.sum(((_, blamed)) => blamed.count(it => it == suspect)),
    students: students.filter(((_, blamed)) => blamed.has(suspect)).map(it => it.0).sorted(),
  })

  all.filter(it => it.slips > 0).sorted_by(it => (-it.students.size, -it.slips))
}

// `missed` of the students who `faced` this decision got it wrong, most often by `commonest_slip`.
pub data HardDecision {
  time: Int,
  events: Text,
  reason: Text,
  faced: Int,
  missed: Int,
  commonest_slip: Pick,
}

// Ties let timelines part, so two students only faced the same decision if their machines agree.
pub fn hardest_decisions(steps: [Step], limit: Size) -> List<HardDecision> {
  var picks_at = Map<Machine, List<Pick>>()
  for step in steps { picks_at.get_or_insert(step.before, []).push(step.pick) }

  var hardest = List<HardDecision>()
  for cpu, picks in picks_at {
    if difficulty(cpu, picks) is some(found) { hardest.push(found) }
  }

  hardest.sort_by(it => (-it.missed, it.time))
  hardest.truncate(limit)
  hardest
}

// Returns none if every pick was right.
fn difficulty(cpu: Machine, picks: [Pick]) -> HardDecision? {
  slips = picks.filter(pick => not policies.allows(cpu, pick))
  commonest_slip = try slips.max_by(slip => slips.count(other => other == slip))
  HardDecision {
    time: cpu.now,
    events: wording.events(cpu),
    reason: wording.reason(cpu, policies.correction(cpu)),
    faced: picks.size,
    missed: slips.size,
    commonest_slip,
  }
}
