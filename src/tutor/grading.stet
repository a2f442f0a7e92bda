// The grade that an instructor sees for an attempt, and the average of several.
import /share/confusion { Confusion }
import /share/problem { Pick, Problem }
import ./diagnosis
import ./evidence
import ./machine { Machine }
import ./marking { Mark, Replay }
import ./policies

// `out_of` includes the steps that haven't been answered, so stopping early doesn't raise a grade.
pub data Grade { mark: Mark, out_of: Int } where 0 <= mark.right <= mark.answered <= out_of

// The share of all these grades' marks that was earned, to the nearest percent.
pub fn percent_of(grades: [Grade]) -> Int? {
  claim is_percent_of(result, grades)
  claim if result is some(percent) { 0 <= percent <= 100 }

  out_of = grades.sum(grade => grade.out_of)
  if out_of == 0 { return none }
  (grades.sum(grade => grade.mark.right) * 100 + out_of / 2) / out_of
}

// It's within half a percent, and an exact half is rounded up. With no marks to earn, it's none.
pub spec fn is_percent_of(shown: Int?, grades: [Grade]) -> Bool {
  (earned, out_of) = (grades.sum(grade => grade.mark.right), grades.sum(grade => grade.out_of))
  percent = shown else return out_of == 0
  -out_of < 2 * (percent * out_of - 100 * earned) <= out_of
}

// One attempt, marked and diagnosed.
pub data Paper { problem: Problem, replayed: Replay, grade: Grade, blamed: List<Confusion> }

pub fn Paper.new(given: Problem, picks: [Pick]) -> Paper {
  claim is_grade_of(result.grade, given, picks)
  claim result.problem == given and result.replayed == marking.replay(given, picks)
  claim evidence.is_fair_blame(
    result.blamed,
    diagnosis.suspects(given.policy),
    result.replayed.steps,
  )

  // Nobody gets full marks without finishing, or is denied them without a slip.
  claim (result.grade.mark.right == result.grade.out_of)
    == (result.grade.mark.is_done and marking.slips_in(Machine(given), picks) == 0)
  claim result.grade.out_of > 0

  replayed = marking.replay(given, picks)
  grade = Grade { mark: replayed.mark(), out_of: picks.size + replayed.steps_left() }
  blamed = diagnosis.blame(given.policy, replayed.steps)
  Paper { problem: given, replayed, grade, blamed }
}

pub spec fn is_grade_of(grade: Grade, given: Problem, picks: [Pick]) -> Bool {
  marking.is_mark_of(grade.mark, given, picks)
    and grade.out_of == picks.size + marking.decisions_from(marking.reached(Machine(given), picks))
}

// Two students make the same picks, except that one slips where the other picks the correction.
// Their instructor sees them one mark apart, out of the same number.
pub proof fn one_slip_lowers_a_grade_by_one(
  given: Problem,
  careless: [Pick],
  careful: [Pick],
  at: Size,
) {
  require at < careless.size and careful.size == careless.size
  require every i in 0..careless.size { i == at or careless[i] == careful[i] }
  require not policies.allows(marking.reached(Machine(given), careless[..at]), careless[at])
  require careful[at] == policies.correction(marking.reached(Machine(given), careless[..at]))
  claim if Paper(given, careless) returns worse {
    if Paper(given, careful) returns better {
      worse.grade.mark.right == better.grade.mark.right - 1
        and worse.grade.out_of == better.grade.out_of
    }
  }

  marking.one_slip_costs_one_mark(Machine(given), careless, careful, at)
}
