// A whole class's marks and confusions, for its instructor.
import server/backend { User }
import /share/confusion { Confusion }
import ./access
import ./account
import ./state { State }
import ./tutor/grading { CommonConfusion, Grade, Paper }
import ./tutor/habit

pub data Heading { id: Text, title: Text }

// There's a grade for each exercise, and `total` is the percentage of all their marks.
pub data StudentGrades { id: Text, name: Text, email: Text, grades: List<Grade>, total: Int? }

pub data Gradebook {
  exercises: List<Heading>,
  students: List<StudentGrades>,
  confusions: List<CommonConfusion>,
}

export query of_class(user: User, db: State, class_id: Text) -> Gradebook {
  claim before habit.of_policy(_) { access.is_instructor_of(db, user, class_id) }

  published = access.taught_exercises(db, user, class_id).filter(((_, it)) => it.stage != :draft)
  var students = List<StudentGrades>(), blamed = List<(Text, List<Confusion>)>()
  for (student_id, enrollment) in access.roster(db, user, class_id) {
    name = account.name_of(db, student_id)
    papers = published.map(((id, it)) => Paper(it.problem, access.picks(db, user, id, student_id)))
    grades = papers.map(paper => paper.grade)
    students.push(StudentGrades {
      id: student_id,
      name,
      email: enrollment.email,
      total: grading.percent_of(grades),
      grades,
    })

    blamed.push((name, papers.flat_map(paper => copy paper.blamed)))
  }

  Gradebook {
    exercises: published.map(((id, exercise)) => Heading { id, title: exercise.title }),
    students,
    confusions: grading.common_confusions(blamed),
  }
}
