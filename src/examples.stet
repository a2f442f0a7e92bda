// The worked examples, which put the same processes under each policy.
import server/backend { User }
import /share/problem { Policy, Problem }
import ./tutor/board { Board }
import ./tutor/worked_example

export query list(_user: User) -> List<Board> {
  Policy.all.map(policy => board.solved(Problem {
    policy,
    processes: copy worked_example.processes,
  }))
}
