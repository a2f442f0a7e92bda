// A scheduling problem: a few processes, and the policy to run them under.

pub table Policy     | title: Str                      | short: Str {
  first_come         | "First come, first served"      | "FCFS"
  shortest_job       | "Shortest job first"            | "SJF"
  shortest_remaining | "Shortest remaining time first" | "SRTF"
  round_robin        | "Round robin"                   | "RR"
}

// The rule, as a student is told it.
pub table Policy.rule(self) -> Str {
  :first_come         => "When the CPU is free, run the process that arrived earliest, and let it finish."
  :shortest_job       => "When the CPU is free, run the waiting process with the least work, and let it finish."
  :shortest_remaining => "Always run the process with the least work left, even if that interrupts another."
  :round_robin        => "Processes take turns. When a turn ends, run the one that has waited longest since it arrived or last ran."
}

pub const min_processes = 2
pub const max_processes = 6
pub const max_arrival = 30
pub const max_work = 30

pub type Arrival = Int where 0 <= it <= max_arrival, "Enter a time from 0 to 30."
pub type Work = Int where 1 <= it <= max_work, "Enter from 1 to 30 units."
pub type Quantum = Int where 1 <= it <= 10, "Enter from 1 to 10 units."

pub data Process { arrival: Arrival, work: Work }

pub type Processes = List<Process>
  where min_processes <= it.size <= max_processes, "List from 2 to 6 processes."

// Which side the app takes at a round-robin tie. It isn't a setting: `running_first` is the old
// order, which is only for problems that were saved while it applied.
pub type TieOrder = newcomer_first | running_first

// `quantum` is the length of a turn. Only round robin uses that, or `tie_order`.
pub data Problem {
  policy: Policy,
  quantum: Quantum = 2,
  processes: Processes,
  tie_order: TieOrder = :newcomer_first,
}

pub fn Problem.has_old_order(self) -> Bool { @tie_order == :running_first }

// What to do with the CPU at one decision. A process goes by its place in the problem's list.
pub type Pick = run(Size) | idle

// Processes are called A, B, C and so on.
pub fn letter(place: Size) -> Str { ["A", "B", "C", "D", "E", "F"][place] }

pub fn Pick.label(self) -> Str {
  match self {
    :run(place) => letter(place)
    :idle => "Idle"
  }
}
