// Sums up many attempts for an instructor.
import /share/confusion { Confusion }
import /share/problem { Pick, Problem }
import ./diagnosis
import ./evidence
import ./machine { Machine }
import ./marking { Mark, Step }
import ./policies
import ./wording

// `out_of` includes the steps that haven't been answered, so stopping early doesn't raise a grade.
pub data Grade { mark: Mark, out_of: Int } where 0 <= mark.right <= mark.answered <= out_of

// The share of all these grades' marks that was earned, to the nearest percent.
pub fn percent_of(grades: [Grade]) -> Int? {
  claim is_percent_of(result, grades)
  claim if result is some(percent) { 0 <= percent <= 100 }

  out_of = grades.sum(grade => grade.out_of)
  if out_of == 0 { return none }
  (grades.sum(grade => grade.mark.right) * 100 + out_of / 2) / out_of
}

// It's within half a percent, and an exact half is rounded up. With no marks to earn, it's none.
pub spec fn is_percent_of(shown: Int?, grades: [Grade]) -> Bool {
  (earned, out_of) = (grades.sum(grade => grade.mark.right), grades.sum(grade => grade.out_of))
  percent = shown else return out_of == 0
  -out_of < 2 * (percent * out_of - 100 * earned) <= out_of
}

// What an exercise counts for in a total. A tie can change what one attempt is out of, so this is
// taken from the solution that the editor shows, which is the same for the whole class.
pub type Worth = Int where it > 0

pub fn worth_of(given: Problem) -> Worth {
  claim result == marking.decisions_from(Machine(given))

  marking.solution(given).steps.size
}

// A student's total, given her grade in each exercise and what each is worth.
pub fn total_of(grades: [Grade], worths: [Worth]) -> Int? {
  require grades.size == worths.size and every grade in grades { grade.out_of > 0 }
  claim is_total_of(result, grades, worths)
  claim if result is some(percent) { 0 <= percent <= 100 }

  if worths.is_empty() { return none }
  var hundredths = 0
  for i, grade in grades {
    hundredths += (100 * worths[i] * grade.mark.right + grade.out_of / 2) / grade.out_of
  }

  (hundredths + worths.sum() / 2) / worths.sum()
}

// It's within half a percent, and an exact half is rounded up. With no exercises, it's none.
pub spec fn is_total_of(shown: Int?, grades: [Grade], worths: [Worth]) -> Bool {
  if grades.size != worths.size or any grade in grades { grade.out_of == 0 } { return false }
  percent = shown else return worths.is_empty()
  earned = range_list(0, grades.size).sum(i => grades[i].earns(worths[i]))
  -worths.sum() < 2 * (percent * worths.sum() - earned) <= worths.sum()
}

// The hundredths of a mark that this grade earns. It's within half of one, and a half goes up.
spec fn Grade.earns(self, worth: Worth) -> Int {
  require @out_of > 0
  claim -@out_of < 2 * (result * @out_of - 100 * worth * @mark.right) <= @out_of
  claim 0 <= result <= 100 * worth
  claim if @mark.right == @out_of { result == 100 * worth }

  (100 * worth * @mark.right + @out_of / 2) / @out_of
}

// In each exercise, the first student got at least as large a share of her steps right.
pub spec fn are_as_good(hers: [Grade], others: [Grade]) -> Bool {
  hers.size == others.size and every i, grade in hers {
    grade.mark.right * others[i].out_of >= others[i].mark.right * grade.out_of
  }
}

// Neither rounding can put one student below another who did no better.
pub proof fn doing_as_well_totals_as_much(
  hers: [Grade],
  her_total: Int?,
  others: [Grade],
  other_total: Int?,
  worths: [Worth],
) {
  require is_total_of(her_total, hers, worths) and is_total_of(other_total, others, worths)
  claim if are_as_good(hers, others) { (her_total else 0) >= (other_total else 0) }

  if are_as_good(hers, others) {
    sum_le(
      range_list(0, worths.size),
      i => others[i].earns(worths[i]),
      i => hers[i].earns(worths[i]),
    )
  }
}

// One attempt, marked and diagnosed.
pub data Paper { steps: List<Step>, grade: Grade, blamed: List<Confusion> }

pub fn Paper.new(given: Problem, picks: [Pick]) -> Paper {
  claim is_grade_of(result.grade, given, picks)
  claim result.steps == marking.replay(given, picks).steps
  claim evidence.is_fair_blame(result.blamed, diagnosis.suspects(given.policy), result.steps)

  // Nobody gets full marks without finishing, or is denied them without a slip.
  claim (result.grade.mark.right == result.grade.out_of)
    == (result.grade.mark.is_done and marking.slips_in(Machine(given), picks) == 0)
  claim result.grade.out_of > 0

  replayed = marking.replay(given, picks)
  grade = Grade { mark: replayed.mark(), out_of: picks.size + replayed.steps_left() }
  Paper { grade, blamed: diagnosis.blame(given.policy, replayed.steps), steps: replayed.steps }
}

pub spec fn is_grade_of(grade: Grade, given: Problem, picks: [Pick]) -> Bool {
  marking.is_mark_of(grade.mark, given, picks)
    and grade.out_of == picks.size + marking.decisions_from(marking.reached(Machine(given), picks))
}

// Two students make the same picks, except that one slips where the other picks the correction.
// Their instructor sees them one mark apart, out of the same number.
pub proof fn one_slip_lowers_a_grade_by_one(
  given: Problem,
  careless: [Pick],
  careful: [Pick],
  at: Size,
) {
  require at < careless.size and careful.size == careless.size
  require every i in 0..careless.size { i == at or careless[i] == careful[i] }
  require not policies.allows(marking.reached(Machine(given), careless[..at]), careless[at])
  require careful[at] == policies.correction(marking.reached(Machine(given), careless[..at]))
  claim if Paper(given, careless) returns worse {
    if Paper(given, careful) returns better {
      worse.grade.mark.right == better.grade.mark.right - 1
        and worse.grade.out_of == better.grade.out_of
    }
  }

  marking.one_slip_costs_one_mark(Machine(given), careless, careful, at)
}

// The two stay apart, since a name can look like anything, including an address.
pub data Named { name: Text, email: Text }
pub Named is Ordered

pub data CommonConfusion { key confusion: Confusion, slips: Int, students: List<Named> }

// Takes each student with what her slips were blamed on. The most widespread comes first.
pub fn common_confusions(students: [(Named, List<Confusion>)]) -> List<CommonConfusion> {
  claim every common in result { common.slips > 0 and sums_up(common, students) }

  // None is left out or listed twice.
  claim every student in students {
    every cause in student.1 {
      any common in result { common.confusion == cause }
    }
  }

  claim every at, later in result {
    every earlier in result[..at] {
      earlier.confusion != later.confusion
        and (earlier.students.size, earlier.slips) >= (later.students.size, later.slips)
    }
  }

  all = Confusion.all.map(suspect => CommonConfusion(suspect, students))
  found = all.filter(it => it.slips > 0)
  prove every j in 0..found.size {
    every i in 0..j { found[i].confusion != found[j].confusion }
  }

  found.sorted_by(it => (-it.students.size, -it.slips))
}

fn CommonConfusion.new(
  suspect: Confusion,
  students: [(Named, List<Confusion>)],
) -> CommonConfusion {
  claim result.confusion == suspect and sums_up(result, students)
  claim every student in students {
    if student.1.has(suspect) { result.slips > 0 }
  }

  CommonConfusion {
    confusion: suspect,
    slips: students.sum(((_, blamed)) => blamed.count(it => it == suspect)),
    students: students.filter(((_, blamed)) => blamed.has(suspect)).map(it => it.0).sorted(),
  }
}

// It has all the slips that its confusion was blamed for, and names just those who made them.
spec fn sums_up(common: CommonConfusion, students: [(Named, List<Confusion>)]) -> Bool {
  suspect = common.confusion
  names = students.filter(((_, blamed)) => blamed.has(suspect)).map(it => it.0)
  common.slips == students.sum(((_, blamed)) => blamed.count(it => it == suspect))
    and is_permutation(common.students, names)
}

// `missed` of the students who `faced` this decision got it wrong, most often by `commonest_slip`.
pub data HardDecision {
  time: Int,
  events: Text,
  reason: Text,
  faced: Int,
  missed: Int,
  commonest_slip: Pick,
}

// Ties let timelines part and meet again. So two students faced the same decision if it came at the
// same time and had the same reason, which names the right picks and any figures that decide them.
pub fn hardest_decisions(steps: [Step], limit: Size) -> List<HardDecision> {
  var alike = Map<(Int, Text), List<Step>>()
  for step in steps {
    alike.get_or_insert((step.before.now, wording.reason(step.before, step.ran)), []).push(step)
  }

  var hardest = List<HardDecision>()
  for _, faced in alike {
    if difficulty(faced) is some(found) { hardest.push(found) }
  }

  hardest.sort_by(it => (-it.missed, it.time))
  hardest.truncate(limit)
  hardest
}

// Returns none if every pick was right.
fn difficulty(faced: [Step]) -> HardDecision? {
  slips = faced.filter(step => step.is_slip())
  typical = try slips.max_by(slip => slips.count(other => other.pick == slip.pick))
  HardDecision {
    time: typical.before.now,
    events: wording.events(typical.before),
    reason: wording.reason(typical.before, typical.ran),
    faced: faced.size,
    missed: slips.size,
    commonest_slip: typical.pick,
  }
}
