// The parts that an exercise's results and a class's marks share.
import ../../../src/tutor/common_confusions { CommonConfusion }
import ../../../src/tutor/grading { Grade }
import ../names { PersonName }

pub view GradeChip(grade: Grade) {
  live mark = grade.mark

  if @mark.answered == 0 {
    <span class="muted">"Not started"</span>
  } else if not @mark.is_done {
    <span class="badge">"{@mark.right} / {grade.out_of}, unfinished"</span>
  } else {
    <span class="badge {tone(@mark.right * 100 / grade.out_of)}">
      "{@mark.right} / {grade.out_of}"
    </span>
  }
}

fn tone(percent: Int) -> Literal {
  if percent >= 85 { "success" } else if percent >= 60 { "warning" } else { "danger" }
}

// Each bar is the share of the class that has shown a confusion.
pub view CommonConfusions(confusions: [CommonConfusion], class_size: Int) {
  if confusions.is_empty() { <p class="empty">"No confusions have shown up yet."</p> }
  <div class="confusions">
    for common in confusions {
      count = common.students.size
      <details>
        <summary>
          <b>"{common.confusion.title} "</b>
          <small>
            "{count.with_noun("student", "students")}, {common.slips.with_noun("slip", "slips")}"
          </small>
          <span class="share"><span style.width="{count * 100 / class_size}%"></span></span>
        </summary>
        <ul>
          for student in common.students key student.email {
            <li>
              <span><PersonName name={student.name}/></span>" "
              <span class="address badge">{student.email}</span>
            </li>
          }
        </ul>
        <p class="muted">"They're told: {common.confusion.advice()}"</p>
      </details>
    }
  </div>
}
