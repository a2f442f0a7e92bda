// A student's exercises in one class, with her marks and what to work on.
import ../../../src/coursework { Assignment }
import ../exercise_facts { ExerciseFacts, PolicyTile }
import ../layout { Shell }
import ../names { PersonName }
import ./debrief { Findings }

view CourseworkScreen(id: Text) at "/classes/{id}" in Shell {
  live work = await Server.coursework.mine(id)
  live finished = @work.assignments.count(it => it.mark.is_done)
  live next_id = @work.assignments.first_where(it => it.is_open and not it.mark.is_done)?.id

  <title>{@work.class.title}</title>
  <hgroup>
    <h1>{@work.class.title}</h1>
    <p>
      "Taught by "<PersonName name={@work.class.instructor}/>
      " · you've finished {@finished} of {@work.assignments.size}"
    </p>
  </hgroup>
  if @work.assignments.is_empty() {
    <p class="empty">"Your instructor hasn't published any exercises yet."</p>
  }
  <ul class="list exercises">
    for assignment in @work.assignments {
      <AssignmentRow assignment={assignment} is_next={assignment.id == @next_id}/>
    }
  </ul>
  if not @work.findings.is_empty() {
    <section>
      <header>
        <h2>"What to work on"</h2><a class="button" href="/practice">"Try a practice problem"</a>
      </header>
      <Findings findings={@work.findings}/>
    </section>
  }
}

view AssignmentRow(assignment: Assignment, is_next: Bool) {
  live mark = assignment.mark
  live verb = if @mark.is_done or not assignment.is_open {
    "Review"
  } else if @mark.answered > 0 {
    "Continue"
  } else {
    "Start"
  }

  <li>
    <PolicyTile policy={assignment.problem.policy}/>
    <div>
      <a href="/exercises/{assignment.id}">{assignment.title}</a>
      <ExerciseFacts given={assignment.problem} due={assignment.due}/>
    </div>
    if not assignment.is_open { <span class="badge">"Closed"</span> }
    if @mark.is_done {
      <strong class="mark" class.success={@mark.right == @mark.answered}>
        "{@mark.right} / {@mark.answered}"
      </strong>
    } else if @mark.answered > 0 {
      <span class="mark muted">"{@mark.right} right, unfinished"</span>
    }
    <a
      class="button"
      class.primary={is_next}
      href="/exercises/{assignment.id}"
      aria-label="{@verb} {assignment.title}"
    >
      {@verb}
    </a>
  </li>
}
