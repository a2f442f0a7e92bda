// The worked examples, which put the same processes under each policy.
import server/backend { User }
import /share/problem { Policy, Problem, Process }
import ./tutor/board { Board }

export query list(_user: User) -> List<Board> {
  processes: List<Process> = [
    Process { arrival: 0, work: 7 },
    Process { arrival: 1, work: 4 },
    Process { arrival: 3, work: 1 },
    Process { arrival: 5, work: 3 },
  ]

  Policy.all.map(policy => board.solved(Problem { policy, processes: copy processes }))
}
