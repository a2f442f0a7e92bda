// A whole class's marks and confusions, for its instructor.
import server/backend { User }
import /share/confusion { Confusion }
import ./access
import ./state { State }
import ./student_work { StudentWork }
import ./tutor/common_confusions { CommonConfusion, Named }
import ./tutor/grading { Grade }
import ./tutor/habit
import ./tutor/machine { Machine }
import ./tutor/marking
import ./tutor/totals { Worth }

pub data Heading { id: Text, title: Text, worth: Worth }

// There's a grade for each exercise, and `total` is the percentage of their worth that she has
// earned.
pub data StudentGrades { id: Text, name: Text, email: Text, grades: List<Grade>, total: Int? }

pub data Gradebook {
  exercises: List<Heading>,
  students: List<StudentGrades>,
  confusions: List<CommonConfusion>,
}

export query of_class(user: User, db: State, class_id: Text) -> Gradebook {
  claim before habit.of_policy(_) { access.is_instructor_of(db, user, class_id) }
  claim succeeds == access.is_instructor_of(db, user, class_id)

  // It has the class's students and its published exercises, and no others.
  claim if succeeds {
    every id: Text {
      (any student in result.students { student.id == id })
        == (db.enrollments.row((class_id, id)) is not none)
    }
  }

  claim if succeeds {
    every id: Text {
      (any heading in result.exercises { heading.id == id })
        == (db.exercises.row(id) is some(set) and set.class_id == class_id and set.stage != :draft)
    }
  }

  // An exercise is worth as many marks as the editor's solution has steps.
  claim if succeeds {
    every heading in result.exercises {
      db.exercises.row(heading.id) is some(set)
        and heading.worth == marking.decisions_from(Machine(set.problem))
    }
  }

  // Each grade is that of her own saved picks, in the exercise that heads its column.
  claim if succeeds {
    every student in result.students {
      totals.is_total_of(student.total, student.grades, result.exercises.map(it => it.worth))
        and student.grades.size == result.exercises.size
        and every column, heading in result.exercises {
          access.is_her_grade(db, heading.id, student.id, student.grades[column])
        }
    }
  }

  // Nobody's total is below that of a student who did no better in any exercise. So full marks add
  // the same for everyone, whichever way the ties went, and a slip never adds more.
  claim if succeeds {
    every one in result.students {
      every other in result.students {
        if totals.are_as_good(one.grades, other.grades) {
          (one.total else 0) >= (other.total else 0)
        }
      }
    }
  }

  published = access.taught_exercises(db, user, class_id).filter(((_, it)) => it.is_published())
  exercises = published.map(((id, set)) => Heading {
    id,
    title: set.title,
    worth: marking.steps_in(set.problem),
  })

  ids = exercises.map(heading => heading.id)
  worths = exercises.map(heading => heading.worth)
  roster = access.roster(db, user, class_id)
  var students = List<StudentGrades>(), blamed = List<(Named, List<Confusion>)>()
  for done, (student_id, enrollment) in roster {
    invariant students.size == done and every i, student in students { student.id == roster[i].0 }
    invariant every student in students {
      totals.is_total_of(student.total, student.grades, worths)
        and student.grades.size == ids.size
        and every column, id in ids {
          access.is_her_grade(db, id, student.id, student.grades[column])
        }
    }

    work = StudentWork(db, user, student_id, enrollment, ids)
    blamed.push(work.blame())
    grades = work.papers.map(paper => paper.grade)
    students.push(StudentGrades {
      id: student_id,
      name: work.name,
      email: work.email,
      total: totals.total_of(grades, worths),
      grades,
    })
  }

  prove every one in students {
    every other in students {
      if totals.are_as_good(one.grades, other.grades) { (one.total else 0) >= (other.total else 0) }
    }
  } by {
    totals.doing_as_well_totals_as_much(one.grades, one.total, other.grades, other.total, worths)
  }

  Gradebook { exercises, students, confusions: common_confusions.among(blamed) }
}
