// A class, as one of its students sees it.
import server/backend { Now, User }
import /share/confusion { Confusion }
import /share/problem { Problem }
import ./access
import ./classes { JoinedClass }
import ./state { State }
import ./tutor/diagnosis { Finding }
import ./tutor/habit
import ./tutor/marking { Mark }

pub data Assignment {
  key id: Text,
  title: Text,
  problem: Problem,
  due: Moment?,
  is_open: Bool,
  mark: Mark,
}

// `findings` covers all of her attempts in the class.
pub data Coursework { class: JoinedClass, assignments: List<Assignment>, findings: List<Finding> }

export query mine(user: User, db: State, now: Now, class_id: Text) -> Coursework {
  claim never uses habit.of_policy except [marking.replay, diagnosis.blame]
  claim before marking.replay(given, replayed) {
    any id: Text {
      db.problem_for(id, user.id) == given and replayed == access.saved_picks(db, id, user.id)
    }
  }

  claim before diagnosis.blame(_, judged) {
    any id: Text {
      db.problem_for(id, user.id) is some(hers)
        and judged == marking.replay(hers, access.saved_picks(db, id, user.id)).steps
    }
  }

  claim if succeeds {
    every shown in result.assignments {
      access.is_assigned(db, user, shown.id)
        and db.problem_for(shown.id, user.id) == shown.problem
        and marking.is_mark_of(shown.mark, shown.problem, access.saved_picks(db, shown.id, user.id))
    }
  }

  class = JoinedClass(db, class_id, access.joined_class(db, user, class_id))
  var assignments = List<Assignment>(), blamed = List<Confusion>()
  for (id, exercise) in access.assigned_exercises(db, user, class_id) {
    given = access.problem_of(db, user, id, user.id)
    replayed = marking.replay(given, access.picks(db, user, id, user.id))
    blamed += diagnosis.blame(given.policy, replayed.steps)
    assignments.push(Assignment {
      id,
      title: exercise.title,
      problem: given,
      due: exercise.due,
      is_open: exercise.stage_at(now) == :open,
      mark: replayed.mark(),
    })
  }

  Coursework { class, assignments, findings: diagnosis.tally(blamed) }
}
