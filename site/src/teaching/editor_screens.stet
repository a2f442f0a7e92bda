// The screens where an instructor writes an exercise.
import editing { Draft }
import router
import ../../../share/problem { Problem, Process }
import ../../../src/classes
import ../../../src/exercises { Details }
import ../layout { BackLink, Field, Shell }
import ./problem_fields { ProblemFields, ProblemPreview }

const starting_problem = Problem {
  policy: :first_come,
  processes: [
    Process { arrival: 0, work: 6 },
    Process { arrival: 2, work: 4 },
    Process { arrival: 3, work: 2 },
  ],
}

view NewExercise(class_id: Text) at "/teach/{class_id}/new" in Shell {
  live taught = await Server.classes.taught(class_id)
  var draft = Draft<Details>.blank().preset((edit new) => new.problem.set(starting_problem))

  <title>"New exercise"</title>
  <hgroup><BackLink href="/teach/{class_id}" label={@taught.title}/><h1>"New exercise"</h1></hgroup>
  <form
    class="editor"
    edits={edit @draft}
    key={class_id}
    on.submit={
      _ = await Server.exercises.create(class_id, form)
      router.push("/teach/{class_id}")
    }
  >
    <Editor details={edit @draft} class_id={class_id} is_draft/>
  </form>
}

view EditExercise(id: Text) at "/exercises/{id}/edit" in Shell {
  live exercise = await Server.exercises.one(id)
  var draft = Draft.of(@exercise.details)

  <title>"Edit exercise"</title>
  <hgroup>
    <BackLink href="/teach/{@exercise.class_id}" label="Exercises"/><h1>"Edit exercise"</h1>
  </hgroup>
  <form
    class="editor"
    edits={edit @draft}
    key={id}
    on.submit={
      await Server.exercises.update(id, form)
      router.push("/teach/{@exercise.class_id}")
    }
  >
    <Editor
      details={edit @draft}
      class_id={@exercise.class_id}
      is_draft={@exercise.stage == :draft}
    />
  </form>
}

view Editor(edit details: Draft<Details>, class_id: Str, is_draft: Bool) {
  <div class="stack">
    <Field label="Title" value={edit @details.title} required/>
    <Field label="Due (optional)" type="datetime-local" value={edit @details.due}/>
    if not is_draft {
      <p class="alert">
        "This exercise has been published, so its policy and processes are fixed."
      </p>
    }
    <fieldset class="stack" disabled={not is_draft}>
      <ProblemFields given={edit @details.problem}/>
      <div>
        <label>
          <input
            type="checkbox"
            aria-describedby="versions-hint"
            checked={edit @details.has_versions}
          />
          "Different numbers for each student"
        </label>
        <small id="versions-hint" class="muted">
          "Saving makes up to 20 versions of this pattern. Each student is dealt one, and nobody gets the pattern itself."
        </small>
      </div>
    </fieldset>
    <div class="row">
      <button class="primary">
        if is_draft { "Save draft" } else { "Save" }
      </button>
      <button type="button" class="ghost" on.click={router.push("/teach/{class_id}")}>
        "Cancel"
      </button>
    </div>
  </div>
  if @details.problem.value() is some(given) {
    <ProblemPreview given={given}/>
  } else {
    <p class="empty">
      "The solution will show once every number is filled in, and within its limits."
    </p>
  }
}
