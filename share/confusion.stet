// The ways to misunderstand a policy that the tutor can recognize.

pub table Confusion  | title: Str {
  first_come         | "Uses first come, first served"
  shortest_job       | "Uses shortest job first"
  shortest_remaining | "Uses shortest remaining time"
  round_robin        | "Takes turns, as in round robin"
  total_work         | "Compares total work, not what's left"
  longest_first      | "Runs the longest job first"
  newest_first       | "Runs the newest arrival"
  list_order         | "Goes down the list in order"
  queue_jumping      | "Lets newcomers jump the queue"
  short_turns        | "Cuts a turn short at an arrival"
  too_early          | "Runs a process before it arrives"
  needless_idle      | "Leaves the CPU idle while work waits"
}

// The rule that has been missed.
pub table Confusion.advice(self) -> Str {
  :first_come         => "Arriving first doesn't earn a process the CPU until it's done. Only first come, first served works that way."
  :shortest_job       => "Picking the smallest job and letting it finish is shortest job first. Check what this policy compares, and whether it interrupts."
  :shortest_remaining => "Only shortest remaining time first hands the CPU to whichever process has the least left."
  :round_robin        => "Only round robin moves on because another process has been waiting. This policy has no turns."
  :total_work         => "Work that's been done no longer counts. Compare what each process still has left."
  :longest_first      => "The comparison is the other way around: the least work goes first."
  :newest_first       => "Arriving doesn't give a process the CPU. It joins the others, and the policy chooses among them all."
  :list_order         => "The letters are only names. What counts is when each process began to wait."
  :queue_jumping      => "A newcomer joins the back of the queue, even behind processes that have had a turn."
  :short_turns        => "An arrival doesn't end a turn. The running process keeps the CPU for its whole quantum, unless it finishes."
  :too_early          => "A scheduler can't see the future. It chooses among the processes that have arrived."
  :needless_idle      => "None of these policies waits for a better job. If anything is ready, something runs."
}
