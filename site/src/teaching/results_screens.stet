// How the class did on one exercise, and how one student did.
import fields
import extra/data_table
import ../../../src/results { StudentResult }
import ../../../src/tutor/hardest { HardDecision, HardSituation }
import ../decisions { SolutionCard, policy_name }
import ../layout { BackLink, Shell }
import ../names { PersonName, isolated }
import ../studying/attempt_layout { AttemptLayout, Score }
import ./insights { CommonConfusions, GradeChip }

view ResultsScreen(id: Text) at "/exercises/{id}/results" in Shell {
  live report = await Server.results.of_exercise(id)
  live grades = @report.students.map(student => student.grade)

  <title>{@report.title}</title>
  <hgroup>
    <BackLink href="/teach/{@report.class_id}" label="Exercises"/>
    <h1>{@report.title}</h1>
    <p>{policy_name(@report.solution.problem)}</p>
  </hgroup>
  <dl class="stats">
    <div>
      <dt>"Finished"</dt><dd>"{@grades.count(it => it.mark.is_done)} of {@grades.size}"</dd>
    </div>
    <div>
      <dt>"Part way"</dt>
      <dd>"{@grades.count(it => it.mark.answered > 0 and not it.mark.is_done)}"</dd>
    </div>
    <div>
      <dt>"Finishers' average"</dt>
      <dd>
        if @report.average is some(percent) { "{percent}%" } else { "–" }
      </dd>
    </div>
    <div><dt>"Full marks"</dt><dd>"{@grades.count(it => it.mark.right == it.out_of)}"</dd></div>
  </dl>
  if @report.has_versions {
    <section>
      <header>
        <hgroup>
          <h2>"The pattern"</h2>
          <p>"Nobody was dealt these numbers. Each student has a version of them."</p>
        </hgroup>
        <a class="button" href="/exercises/{id}/versions">"See the versions"</a>
      </header>
      <SolutionCard board={@report.solution}/>
    </section>
  } else {
    <SolutionCard board={@report.solution}/>
  }
  <div class="columns">
    <section>
      <h2>"Common confusions"</h2>
      <CommonConfusions confusions={@report.confusions} class_size={@grades.size}/>
    </section>
    <section>
      <h2>"Hardest decisions"</h2>
      if @report.situations.is_empty() {
        <HardestDecisions hardest={@report.hardest}/>
      } else {
        <HardestSituations hardest={@report.situations}/>
      }
    </section>
  </div>
  <section>
    <h2>"Marks"</h2>
    <StudentTable exercise_id={id} students={@report.students} has_versions={@report.has_versions}/>
  </section>
}

view HardestDecisions(hardest: [HardDecision]) {
  if hardest.is_empty() { <p class="empty">"Nobody has slipped yet."</p> }
  <ol class="list decisions">
    for i, hard in hardest key i {
      <li>
        <span class="time">"t = {hard.time}"</span>
        <div>
          <b>
            "{hard.missed} of {hard.faced} slipped, most often by picking {hard.commonest_slip.label()}"
          </b>
          <small>"{hard.events} {hard.reason}"</small>
        </div>
      </li>
    }
  </ol>
}

view HardestSituations(hardest: [HardSituation]) {
  <ol class="list decisions">
    for hard in hardest {
      <li><b>"{hard.situation.title}: {hard.wrong} of {hard.picks} picks were wrong"</b></li>
    }
  </ol>
}

// `share` is only for sorting, and `place` is the student's in the list.
data Row {
  place: Size,
  id: Text,
  name: Text,
  email: Text,
  version: Int?,
  share: F64,
  confusion: Text,
}

Row is fields.Fields

fn Row.new(place: Size, student: StudentResult) -> Row {
  Row {
    place,
    id: student.id,
    name: student.name,
    email: student.email,
    version: student.version,
    share: F64(student.grade.mark.right) / F64(student.grade.out_of),
    confusion: student.main_confusion?.title else "",
  }
}

view StudentTable(exercise_id: Str, students: [StudentResult], has_versions: Bool) {
  live rows = List.filled_by(students.size, place => Row(place, students[place]))
  live columns = [
    data_table.column("name", "Student"),
    data_table.column("email", "Email"),
    data_table.column("version", "Version"),
    data_table.column("confusion", "Main confusion"),
    data_table.column("share", "Mark", searchable: false),
  ].filter(column => has_versions or column.field != "version")
  live table = data_table.table(@rows, row => row.id, @columns, default_sort: "name")

  <data_table.DataTable table={@table} label="Marks" empty="Nobody has joined this class yet.">
    view cell(row, field) {
      match field {
        "name" => <a class="row-link" href="/exercises/{exercise_id}/results/{row.id}">
          <PersonName name={row.name}/>
        </a>
        "email" => "{row.email}"
        "version" => if row.version is some(number) { "{number}" }
        "confusion" => "{row.confusion}"
        else => if students.get(row.place) is some(student) { <GradeChip grade={student.grade}/> }
      }
    }
  </data_table.DataTable>
}

view ReviewScreen(id: Text, student_id: Text) at "/exercises/{id}/results/{student_id}" in Shell {
  live review = await Server.results.of_student(id, student_id)

  <title>"{isolated(@review.student)}: {@review.title}"</title>
  <AttemptLayout board={@review.board} is_over>
    view heading() {
      <BackLink href="/exercises/{id}/results" label={@review.title}/>
      <h1><PersonName name={@review.student}/></h1>
      <p>
        {@review.email}
        if @review.version is some(number) { " · version {number}" }
      </p>
    }
    view score() {
      if @review.grade.mark.is_done {
        <Score mark={@review.grade.mark}/>
      } else {
        <p class="score end"><GradeChip grade={@review.grade}/></p>
      }
    }
  </AttemptLayout>
}
