// What the gradebook and the results know about one student: who she is, and her marked attempts.
import server/backend { User }
import /share/confusion { Confusion }
import ./access
import ./account
import ./state { Enrollment, State }
import ./tutor/common_confusions { Named }
import ./tutor/grading { Paper }
import ./tutor/marking

// It has a paper for each exercise that was asked for, in that order.
pub data StudentWork { name: Text, email: Text, papers: List<Paper> }

pub fn StudentWork.new(
  db: State,
  user: User,
  student_id: Str,
  enrollment: Enrollment,
  exercise_ids: [Text],
) -> StudentWork {
  proved require every id in exercise_ids { access.is_published(db, id) }
  claim if every id in exercise_ids { access.is_author_of(db, user, id) } { succeeds }
  claim if succeeds {
    result.papers.size == exercise_ids.size
      and every i, id in exercise_ids { is_her_paper(db, id, student_id, result.papers[i]) }
  }

  var papers = List<Paper>()
  for id in exercise_ids {
    given = access.problem_of(db, user, id, student_id)
    papers.push(Paper(given, access.picks(db, user, id, student_id)))
  }

  StudentWork { name: account.name_of(db, student_id), email: enrollment.email, papers }
}

// Her part in `common_confusions.among`.
pub fn StudentWork.blame(self) -> (Named, List<Confusion>) {
  (Named { name: @name, email: @email }, @papers.flat_map(paper => copy paper.blamed))
}

spec fn is_her_paper(db: State, exercise_id: Str, student_id: Str, paper: Paper) -> Bool {
  access.is_her_grade(db, exercise_id, student_id, paper.grade)
    and db.problem_for(exercise_id, student_id) == paper.problem
    and paper.replayed
      == marking.replay(paper.problem, access.saved_picks(db, exercise_id, student_id))
}
