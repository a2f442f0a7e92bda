import /share/problem { Policy }
import ./policies { picks_of, problem_of }

fn graded(policy: Policy, pairs: [(Int, Int)], letters: Str) -> Text {
  grade = Paper(problem_of(policy, pairs), picks_of(letters)).grade
  "{grade.mark.right} / {grade.out_of}"
}

// Only picks are saved, so a change that fails this would regrade old attempts.
test "saved picks keep the grades that were worked out by hand" {
  // The decisions are at 0, 1, 3, 4, 6, 7 and 9, or at 0, 1, 3, 4, 5, 7 and 9 if C goes before B.
  gaps = [(1, 3), (3, 2), (3, 1), (9, 1)]
  expect graded(:first_come, gaps, each("-AABC-D", "-AACB-D")) == "7 / 7"
  expect graded(:first_come, gaps, "-AA-C-D") == "6 / 7"
  expect graded(:shortest_job, gaps, "-ACBB-D") == "5 / 7"
  expect graded(:shortest_remaining, gaps, "-ABCB-D") == "6 / 7"

  // A is alone when its first turn ends, so the decisions are at 0, 3, 4, 6 and 7.
  expect graded(:round_robin, [(0, 5), (3, 3)], "AABAB") == "5 / 5"
  expect graded(:round_robin, [(0, 5), (3, 3)], "ABBBB") == "3 / 5"
}

test "an unfinished attempt is out of all its steps" {
  expect graded(:round_robin, [(0, 5), (3, 3)], "") == "0 / 5"
  expect graded(:round_robin, [(0, 5), (3, 3)], "AABA") == "4 / 5"
}

test "the side of a tie can change how many steps there are" {
  pairs = [(0, 4), (0, 1)]
  expect graded(:round_robin, pairs, each("", "-")) == "0 / 3"
  expect graded(:round_robin, pairs, "A") == "1 / 3"
  expect graded(:round_robin, pairs, "B") == "1 / 2"
}

pub fn finished(right: Int, out_of: Int) -> Grade {
  Grade { mark: Mark { right, answered: out_of, is_done: true }, out_of }
}

// Each pair is a mark and what it's out of.
fn percent(pairs: [(Int, Int)]) -> Int? {
  percent_of(pairs.map(((right, out_of)) => finished(right, out_of)))
}

test percent {
  []               => none
  [(1, 3)]         => 33
  [(2, 3)]         => 67
  [(1, 8)]         => 13
  [(2, 2), (0, 8)] => 20
}
