// A class's exercises, with what their instructor can do to each.
import calls
import icons { Icon }
import widgets/dialog
import widgets/menus
import ../../../src/exercises { SetExercise }
import ../exercise_facts { ExerciseFacts, PolicyTile, StageBadge }

pub view ExercisesTab(class_id: Str, all: [SetExercise]) {
  <div>
    <a class="button primary" href="/teach/{class_id}/new">
      <Icon name={icons.plus}/>"New exercise"
    </a>
  </div>
  if all.is_empty() {
    <p class="empty">"There are no exercises yet. Students only see one once you publish it."</p>
  }
  <ul class="list exercises" tabindex="-1">
    for exercise in all { <ExerciseRow exercise={exercise}/> }
  </ul>
}

view ExerciseRow(exercise: SetExercise) {
  live title = exercise.details.title
  live decision = calls.deciding_on(exercise)

  fn publish() {
    fixed = if exercise.details.has_versions {
      "policy, processes and versions"
    } else {
      "policy and processes"
    }

    detail = "Students can start at once, and its {fixed} can't be changed afterward."
    if await dialog.confirm("Publish {@title}?", detail, accept: "Publish") {
      await Server.exercises.publish(@decision.seen)
    }
  }

  fn delete() {
    if await dialog.confirm("Delete {@title}?", accept: "Delete exercise", is_destructive: true) {
      await Server.exercises.delete(@decision.seen)
    }
  }

  <li>
    <PolicyTile policy={exercise.details.problem.policy}/>
    <div>
      screen = if exercise.stage == :draft { "edit" } else { "results" }
      <a href="/exercises/{exercise.id}/{screen}">{@title}</a>
      <ExerciseFacts given={exercise.details.problem} due={exercise.details.due}/>
    </div>
    if exercise.versions is some(all) {
      count = all.size.with_noun("version", "versions")
      <a href="/exercises/{exercise.id}/versions" aria-label="{count} of {@title}">{count}</a>
    }
    <StageBadge stage={exercise.stage}/>
    if exercise.stage == :draft {
      <button class="small" aria-label="Publish {@title}" on.click={await publish()}>
        "Publish…"
      </button>
    } else {
      <a
        class="button small"
        href="/exercises/{exercise.id}/results"
        aria-label="Results of {@title}"
      >
        "Results"
      </a>
    }
    <menus.Menu aria-label="More for {@title}" class="ghost icon">
      view label() { <Icon name={icons.ellipsis}/> }
      <menus.MenuLink href="/exercises/{exercise.id}/edit">"Edit"</menus.MenuLink>
      <menus.MenuItem on.click={_ = await Server.exercises.duplicate(exercise.id)}>
        "Duplicate"
      </menus.MenuItem>
      if exercise.stage == :open {
        <menus.MenuItem on.click={await Server.exercises.close(exercise.id)}>
          "Close now"
        </menus.MenuItem>
      } else if exercise.stage == :closed {
        <menus.MenuItem on.click={await Server.exercises.reopen(exercise.id)}>
          "Reopen"
        </menus.MenuItem>
      }
      <menus.MenuItem on.click={await delete()}>"Delete"</menus.MenuItem>
    </menus.Menu>
  </li>
}
