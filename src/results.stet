// How a class did on one exercise, for its instructor.
import calls
import server/backend { User }
import /share/confusion { Confusion }
import ./access
import ./state { State }
import ./student_work { StudentWork }
import ./tutor/board { Board }
import ./tutor/common_confusions { CommonConfusion, Named }
import ./tutor/diagnosis
import ./tutor/grading { Grade }
import ./tutor/habit
import ./tutor/hardest { HardDecision, HardSituation }
import ./tutor/marking { Step }

const no_results = calls.not_found("This exercise hasn't been published, so it has no results.")

pub data StudentResult {
  id: Text,
  name: Text,
  email: Text,
  version: Int?,
  grade: Grade,
  main_confusion: Confusion?,
}

// `average` is a percentage, over the attempts that are finished. If the exercise has versions,
// `solution` is the pattern's, and `situations` takes the place of `hardest`.
pub data Results {
  class_id: Text,
  title: Text,
  has_versions: Bool,
  solution: Board,
  students: List<StudentResult>,
  average: Int?,
  confusions: List<CommonConfusion>,
  hardest: List<HardDecision>,
  situations: List<HardSituation>,
}

export query of_exercise(user: User, db: State, id: Text) -> Results {
  claim before habit.of_policy(_) { access.is_author_of(db, user, id) }
  claim succeeds == (access.is_author_of(db, user, id) and access.is_published(db, id))
  claim if succeeds {
    every student in result.students {
      access.is_her_grade(db, id, student.id, student.grade)
        and student.version == db.deals.row((id, student.id))
    }
  }

  claim if succeeds {
    grading.is_percent_of(
      result.average,
      result.students.map(it => it.grade).filter(grade => grade.mark.is_done),
    )
  }

  exercise = access.published_exercise(db, user, id, no_results)
  var students = List<StudentResult>()
  var blamed = List<(Named, List<Confusion>)>()
  var steps = List<Step>()
  for (student_id, enrollment) in access.roster(db, user, exercise.class_id) {
    work = StudentWork(db, user, student_id, enrollment, [id])
    blamed.push(work.blame())
    paper = work.papers[0]
    students.push(StudentResult {
      id: student_id,
      name: work.name,
      email: work.email,
      version: db.deals.get((id, student_id)),
      grade: paper.grade,
      main_confusion: diagnosis.tally(paper.blamed).first()?.confusion,
    })

    steps += paper.replayed.steps
  }

  has_versions = exercise.versions is not none
  Results {
    class_id: exercise.class_id,
    title: exercise.title,
    has_versions,
    solution: board.solved(exercise.problem),
    average: grading.percent_of(students.map(it => it.grade).filter(grade => grade.mark.is_done)),
    students,
    confusions: common_confusions.among(blamed),
    hardest: if has_versions { [] } else { hardest.decisions(steps, 3) },
    situations: if has_versions { hardest.situations(steps) } else { [] },
  }
}

pub data Review {
  title: Text,
  student: Text,
  email: Text,
  version: Int?,
  grade: Grade,
  board: Board,
}

export query of_student(user: User, db: State, id: Text, student_id: Text) -> Review {
  claim before habit.of_policy(_) { access.is_author_of(db, user, id) }
  claim if succeeds { access.is_her_grade(db, id, student_id, result.grade) }
  claim if succeeds {
    picks = access.saved_picks(db, id, student_id)
    db.problem_for(id, student_id) is some(hers)
      and result.board.shows(hers, marking.replay(hers, picks))
  }

  exercise = access.published_exercise(db, user, id, no_results)
  enrollment = access.enrollment(db, user, exercise.class_id, student_id)
  work = StudentWork(db, user, student_id, enrollment, [id])
  paper = work.papers[0]
  Review {
    title: exercise.title,
    student: work.name,
    email: work.email,
    version: db.deals.get((id, student_id)),
    grade: paper.grade,
    board: Board(paper.problem, paper.replayed),
  }
}
