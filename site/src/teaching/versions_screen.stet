// Where an instructor pages through an exercise's versions, with their solutions.
import icons { Icon }
import ../../../share/problem { Problem }
import ../../../src/authoring
import ../../../src/exercises
import ../decisions { DecisionList, SolutionCard, policy_name }
import ../layout { BackLink, Shell }

view VersionsScreen(id: Text, edit number: Int = 1) at "/exercises/{id}/versions" in Shell {
  live exercise = await Server.exercises.one(id)
  live details = @exercise.details

  <title>"Versions of {@details.title}"</title>
  <hgroup>
    <BackLink href="/teach/{@exercise.class_id}" label="Exercises"/>
    <h1>"Versions of {@details.title}"</h1>
    <p>{policy_name(@details.problem)}</p>
  </hgroup>
  if @exercise.versions is some(all) {
    if all.size < 2 {
      <p class="alert warning">
        "It has {all.size.with_noun("version", "versions")}, and needs two to be published. "
        <a href="/exercises/{id}/edit">"Add a process or spread the arrivals."</a>
      </p>
    }
    if not all.is_empty() { <Pages all={all} number={edit @number}/> }
  } else {
    <p class="empty">"Every student gets the same numbers in this exercise."</p>
  }
}

view Pages(all: [Problem], edit number: Int) {
  // The address may have any number, such as one from before the pattern was changed.
  live shown = @number.clamp(1, all.size)

  <div class="row">
    <h2 aria-live="polite">"Version {@shown} of {all.size}"</h2>
    <button class="end" disabled={@shown == 1} on.click={@number = @shown - 1}>
      <Icon name={icons.chevron_left}/>"Previous"
    </button>
    <button disabled={@shown == all.size} on.click={@number = @shown + 1}>
      "Next"<Icon name={icons.chevron_right}/>
    </button>
  </div>
  <Solution given={all[@shown - 1]}/>
}

view Solution(given: Problem) {
  live preview = Server.authoring.preview(given)

  if @preview is some(preview) {
    <SolutionCard board={preview.solution}/>
    <DecisionList decisions={preview.solution.decisions}/>
  }
}
