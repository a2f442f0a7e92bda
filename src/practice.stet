// Practice on made-up problems, which is private and counts toward no mark.
import calls
import server/backend { After, Tx, User }
import server/private_rows { Private }
import /share/problem { Pick, Policy, Problem }
import ./access
import ./attempts
import ./state { Round, State }
import ./tutor/board { Board }
import ./tutor/generator
import ./tutor/habit
import ./tutor/marking

pub data Practice { number: Int, board: Board }

export query current(user: User, db: State) -> Practice? {
  claim never uses habit.of_policy except [marking.replay, Board.new]
  claim before marking.replay(_, replayed) { access.own_round(db, user)?.picks == replayed }
  claim if access.own_round(db, user) is some(saved) {
    succeeds
      and result is some(shown)
      and shown.board.shows(saved.problem, marking.replay(saved.problem, saved.picks))
  }

  round = try access.own_round(db, user)
  Practice {
    number: round.number,
    board: Board(round.problem, marking.replay(round.problem, round.picks)),
  }
}

// The server makes up the problem. If a student could choose it, she could rehearse an exercise.
export mutation start(_user: User, policy: Policy) -> After<NewRound, ()> {
  After(NewRound { problem: generator.revealing_problem(:practice, policy, Random.below(1 << 48)) })
}

type NewRound { problem: Problem }
  claim not generator.can_suggest(@problem.processes)
  claim generator.can_practice(@problem.processes)  // No version of an exercise has such numbers.
  claim not @problem.has_old_order()

NewRound is backend.Change {
  fn save(self, user: User, edit db: State, edit _tx: Tx) {
    number = (access.own_round(db, user)?.number else 0) + 1
    db.practice.put(user.id, Private(user.id, Round { number, problem: @problem }))
  }
}

export mutation answer(user: User, edit db: State, number: Int, step: Int, pick: Pick) {
  claim never uses habit.of_policy except [marking.replay]
  claim before marking.replay(_, replayed) { access.own_round(old db, user)?.picks == replayed }
  claim if succeeds {
    access.own_round(db, user) is some(saved) and saved.picks.get(step) == pick
  }

  var round =
    access.own_round(db, user) else fail calls.invalid("Choose a policy to practice first.")
  if round.number != number {
    fail calls.invalid("You've started another problem since that one.")
  }

  attempts.check_answer(round.problem, round.picks, step, pick)
  round.picks.push(pick)
  db.practice.put(user.id, Private(user.id, round))
}
