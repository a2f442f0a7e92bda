// What makes problems fit to be the versions of an instructor's pattern.
import /share/confusion { Confusion }
import /share/problem { Pick, Policy, Problem, Process }
import ./diagnosis
import ./generator
import ./machine { Machine }
import ./marking
import ./policies
import ./worked_example

// It takes two to publish, or the whole class would have the same numbers after all.
pub const min_versions = 2
pub const max_versions = 20

// How far a version's arrivals and work may go beyond the pattern's largest.
pub const leeway = 3

// An instructor's problem, with what each of its versions has to match.
pub type Pattern {
  pub readonly problem: Problem,
  pub readonly steps: Int,
  revealed: List<Confusion>,
}
  claim @steps == marking.decisions_from(Machine(@problem))
  claim @revealed == diagnosis.revealed_by(@problem)

pub fn Pattern.new(given: Problem) -> Pattern {
  Pattern { problem: given, steps: marking.steps_in(given), revealed: diagnosis.revealed_by(given) }
}

// Whether it's the same kind of problem, as long, and at least as revealing.
pub fn Pattern.is_like(self, version: Problem) -> Bool {
  claim result == is_like(@problem, version)

  original = @problem.processes
  (version.policy, version.quantum) == (@problem.policy, @problem.quantum)
    and version.tie_order == @problem.tie_order
    and version.processes.size == original.size
    and version.processes.all(it => original.any(other => it.arrival <= other.arrival + leeway))
    and version.processes.all(it => original.any(other => it.work <= other.work + leeway))
    and marking.steps_in(version) == @steps
    and @revealed.all(suspect => diagnosis.reveals(version, suspect))
}

// Whether a problem that's like the pattern may join the versions that it has so far.
fn has_room_for(pattern: Problem, earlier: [Problem], version: Problem) -> Bool {
  earlier.size < max_versions
    and not is_solved_elsewhere(version.processes)
    and are_apart(pattern, version)
    and earlier.all(other => are_apart(other, version))
}

// Takes the proposals in order, and keeps each that can be a version beside those before it.
pub fn Pattern.admit(self, proposed: [Problem]) -> List<Problem> {
  claim are_versions_of(@problem, result)

  var admitted = List<Problem>()
  for version in proposed {
    if @is_like(version) and has_room_for(@problem, admitted, version) { admitted.push(version) }
  }

  admitted
}

pub fn are_fit(given: Problem, all: [Problem]) -> Bool {
  claim result == are_versions_of(given, all)

  pattern = Pattern(given)
  for i, version in all {
    if not (pattern.is_like(version) and has_room_for(given, all[..i], version)) { return false }
  }

  true
}

fn is_solved_elsewhere(processes: [Process]) -> Bool {
  generator.can_practice(processes) or have_same_numbers(processes, worked_example.processes)
}

fn are_apart(one: Problem, other: Problem) -> Bool {
  not have_same_numbers(one.processes, other.processes)
    and not share_a_solution(Machine(one), Machine(other))
}

// In any order of the letters.
fn have_same_numbers(one: [Process], other: [Process]) -> Bool {
  claim if is_permutation(one, other) { result }

  one.size == other.size
    and one.all(process => one.count(it => it == process) == other.count(it => it == process))
}

// Whether some picks are right in both until either ends. A tie can end one early, and the other's
// picks would then earn full marks in it too.
fn share_a_solution(one: Machine, other: Machine) -> Bool {
  claim terminates
  decreases one.still_to_come()
  claim result or every picks: List<Pick> {
    not (finishes_cleanly(one, picks) and finishes_cleanly(other, picks))
  }

  if one.is_done() or other.is_done() { return true }

  choices = one.choices()
  for done, pick in choices {
    invariant every picks: List<Pick> {
      if picks.first() is some(first) and choices[..done].has(first) {
        not (finishes_cleanly(one, picks) and finishes_cleanly(other, picks))
      }
    }

    if not (policies.allows(one, pick) and policies.allows(other, pick)) { continue }

    // allow(deep-input): there's one call for each decision, and a timeline lasts at most 210 units.
    if share_a_solution(one.after(pick), other.after(pick)) { return true }
  }

  false
}

// ## What's proved about versions

pub spec fn are_versions_of(pattern: Problem, all: [Problem]) -> Bool {
  every i, version in all {
    is_like(pattern, version) and has_room_for(pattern, all[..i], version)
  }
}

pub spec fn is_like(pattern: Problem, version: Problem) -> Bool {
  version.policy == pattern.policy
    and version.quantum == pattern.quantum
    and version.tie_order == pattern.tie_order
    and version.processes.size == pattern.processes.size
    and marking.decisions_from(Machine(version)) == marking.decisions_from(Machine(pattern))
    and (every cause in diagnosis.revealed_by(pattern) { diagnosis.reveals(version, cause) })
    and every process in version.processes {
      (any other in pattern.processes { process.arrival <= other.arrival + 3 })
        and any other in pattern.processes { process.work <= other.work + 3 }
    }
}

// From `cpu` on, every pick is right, and they take it to the end.
spec fn finishes_cleanly(cpu: Machine, picks: [Pick]) -> Bool {
  pick = picks.first() else return cpu.is_done()
  policies.allows(cpu, pick) and finishes_cleanly(cpu.after(pick), picks[1..])
}

// Marking looks at a list of picks from its end, and the search from its beginning.
proof fn no_slips_finish_cleanly(start: Machine, picks: [Pick], from: Size) {
  require from <= picks.size and marking.slips_in(start, picks[..from]) == 0
  require finishes_cleanly(marking.reached(start, picks[..from]), picks[from..])
  claim finishes_cleanly(start, picks)

  if from > 0 { no_slips_finish_cleanly(start, picks, from - 1) }
}

// grading.Paper proves that just these attempts get them.
spec fn earns_full_marks(given: Problem, picks: [Pick]) -> Bool {
  marking.slips_in(Machine(given), picks) == 0 and marking.reached(Machine(given), picks).is_done()
}

// Picks that are posted for the pattern, or for one version, fall short in every other version.
pub proof fn full_marks_cant_be_passed_on(
  pattern: Problem,
  all: [Problem],
  picks: List<Pick>,
  at: Size,
  other: Problem,
) {
  require are_versions_of(pattern, all) and at < all.size
  require other == pattern or all[..at].has(other)
  claim not (earns_full_marks(all[at], picks) and earns_full_marks(other, picks))

  if earns_full_marks(all[at], picks) and earns_full_marks(other, picks) {
    no_slips_finish_cleanly(Machine(all[at]), picks, picks.size)
    no_slips_finish_cleanly(Machine(other), picks, picks.size)
  }
}

// In any order of the letters, a version's numbers aren't any whose solution a student can see.
pub proof fn numbers_arent_repeated(pattern: Problem, all: [Problem], policy: Policy, seed: Int) {
  require are_versions_of(pattern, all)
  claim all.size <= 20
  claim every at, version in all {
    not is_permutation(pattern.processes, version.processes)
      and not is_permutation(version.processes, worked_example.processes)
      and every other in all[..at] { not is_permutation(other.processes, version.processes) }
  }

  claim if generator.revealing_problem(:practice, policy, seed) returns dealt {
    every version in all { not is_permutation(version.processes, dealt.processes) }
  }
}
