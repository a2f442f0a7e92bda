// Every student can read the solutions for these processes, so no version of an exercise has them.
import /share/problem { Process }

pub const processes: List<Process> = [
  Process { arrival: 0, work: 7 },
  Process { arrival: 1, work: 4 },
  Process { arrival: 3, work: 1 },
  Process { arrival: 5, work: 3 },
]
