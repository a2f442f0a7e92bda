// Where a student works through an exercise.
import locale
import ../../../src/attempts
import ../layout { BackLink, Shell }
import ./workbench { Workbench }

view ExerciseScreen(id: Text) at "/exercises/{id}" in Shell {
  live attempt = await Server.attempts.mine(id)

  <title>{@attempt.title}</title>
  <Workbench
    board={@attempt.board}
    may_answer={@attempt.is_open and not @attempt.has_solutions}
    on.answer={await Server.attempts.answer(id, value.step, value.pick)}
  >
    <BackLink href="/classes/{@attempt.class_id}" label="Exercises"/>
    <h1>{@attempt.title}</h1>
    if not @attempt.is_open {
      <p>"This exercise has closed."</p>
    } else if @attempt.has_solutions {
      <p>"You have an instructor's view of the solutions, so you can't answer."</p>
    } else if @attempt.due is some(due) {
      <p>"Due {locale.date_time(due)}"</p>
    }
    if @attempt.has_versions { <p>"Your classmates' numbers may differ from yours."</p> }
  </Workbench>
}
