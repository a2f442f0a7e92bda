// A student's total over all of a class's exercises.
import ./grading { Grade }

// What an exercise counts for in a total. A tie can change what one attempt is out of, so this is
// the number of steps in the solution that the editor shows, which is the same for the whole class.
pub type Worth = Int where it > 0

// A student's total, given her grade in each exercise and what each is worth.
pub fn total_of(grades: [Grade], worths: [Worth]) -> Int? {
  require grades.size == worths.size and every grade in grades { grade.out_of > 0 }
  claim is_total_of(result, grades, worths)
  claim if result is some(percent) { 0 <= percent <= 100 }

  if worths.is_empty() { return none }
  var hundredths = 0
  for i, grade in grades {
    hundredths += (100 * worths[i] * grade.mark.right + grade.out_of / 2) / grade.out_of
  }

  (hundredths + worths.sum() / 2) / worths.sum()
}

// It's within half a percent, and an exact half is rounded up. With no exercises, it's none.
pub spec fn is_total_of(shown: Int?, grades: [Grade], worths: [Worth]) -> Bool {
  if grades.size != worths.size or any grade in grades { grade.out_of == 0 } { return false }
  percent = shown else return worths.is_empty()
  earned = range_list(0, grades.size).sum(i => earned_by(grades[i], worths[i]))
  -worths.sum() < 2 * (percent * worths.sum() - earned) <= worths.sum()
}

// The hundredths of a mark that this grade earns. It's within half of one, and a half goes up.
spec fn earned_by(grade: Grade, worth: Worth) -> Int {
  require grade.out_of > 0
  claim -grade.out_of < 2 * (result * grade.out_of - 100 * worth * grade.mark.right) <= grade.out_of
  claim 0 <= result <= 100 * worth
  claim if grade.mark.right == grade.out_of { result == 100 * worth }

  (100 * worth * grade.mark.right + grade.out_of / 2) / grade.out_of
}

// In each exercise, the first student got at least as large a share of her steps right.
pub spec fn are_as_good(hers: [Grade], others: [Grade]) -> Bool {
  hers.size == others.size and every i, grade in hers {
    grade.mark.right * others[i].out_of >= others[i].mark.right * grade.out_of
  }
}

// Neither rounding can put one student below another who did no better.
pub proof fn doing_as_well_totals_as_much(
  hers: [Grade],
  her_total: Int?,
  others: [Grade],
  other_total: Int?,
  worths: [Worth],
) {
  require is_total_of(her_total, hers, worths) and is_total_of(other_total, others, worths)
  claim if are_as_good(hers, others) { (her_total else 0) >= (other_total else 0) }

  if are_as_good(hers, others) {
    sum_le(
      range_list(0, worths.size),
      i => earned_by(others[i], worths[i]),
      i => earned_by(hers[i], worths[i]),
    )
  }
}
