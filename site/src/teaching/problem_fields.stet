// The fields for a policy and its processes, and the solution that follows what's typed in them.
import editing { Draft }
import icons { Icon }
import ../../../share/problem { Policy, Problem, Process, letter, max_processes, min_processes }
import ../../../src/authoring { Preview }
import ../decisions { OldOrderNote, PolicyRule }
import ../layout { Field }
import ../timeline { Timeline, Token }

pub view ProblemFields(edit given: Draft<Problem>) {
  live policy = @given.policy.value() else Policy.first_come
  live count = @given.processes.size

  <label>
    "Policy"
    // A bad quantum would stop the form, even while its field is hidden.
    <select
      value={edit @given.policy}
      on.change={if @given.quantum.value() is none { @given.quantum.set(2) }}
    >
      for choice in Policy.all { <option value={choice.name}>{choice.title}</option> }
    </select>
  </label>
  if @policy == :round_robin {
    <Field
      label="Quantum (the length of a turn)"
      type="number"
      value={edit @given.quantum}
      required
    />
  }
  <div class="process-fields">
    <span></span><b>"Arrives at"</b><b>"Units of work"</b>
    for place, _ in @given.processes key place {
      <Token pick={:run(place)}/>
      <div>
        <input
          type="number"
          aria-label="Arrival of {letter(place)}"
          value={edit @given.processes[place].arrival}
          required
        />
      </div>
      <div>
        <input
          type="number"
          aria-label="Work of {letter(place)}"
          value={edit @given.processes[place].work}
          required
        />
      </div>
    }
  </div>
  <div class="row">
    <button
      type="button"
      class="small"
      disabled={@count >= max_processes}
      on.click={@given.processes.push(Draft.of(Process { arrival: @count * 2, work: 3 }))}
    >
      <Icon name={icons.plus}/>"Add"
    </button>
    <button
      type="button"
      class="small"
      disabled={@count <= min_processes}
      on.click={_ = @given.processes.pop()}
    >
      <Icon name={icons.minus}/>"Remove last"
    </button>
    <button
      type="button"
      class="small end"
      data-tip="Make up processes that reveal every confusion"
      on.click={
        suggestion = await Server.authoring.suggest(@policy, u32(Random.below(1 << 32)))
        @given.set(suggestion)
      }
    >
      <Icon name={icons.dices}/>"Suggest"
    </button>
  </div>
}

pub view ProblemPreview(given: Problem) {
  live latest = Server.authoring.preview(given)

  // The last preview stays while the next one loads, so that typing doesn't make it flicker.
  var shown: Preview? = none
  task keep_latest {
    restart on @latest

    if @latest is not none { @shown = @latest }
  }

  <div class="card stack">
    <PolicyRule given={given}/>
    if @shown is some(preview) {
      <h2>"Solution, in {preview.solution.decisions.size} decisions"</h2>
      <Timeline board={preview.solution}/>
      <OldOrderNote given={preview.solution.problem}/>
      <h2>"What it can reveal"</h2>
      <ul class="coverage">
        for found in preview.revealed {
          <li class="revealed"><Icon name={icons.circle_check}/>{found.title}</li>
        }
      </ul>
      if not preview.missed.is_empty() {
        <h2>"What could go unnoticed"</h2>
        <ul class="coverage">
          for found in preview.missed {
            <li class="missed"><Icon name={icons.eye_off}/>{found.title}</li>
          }
        </ul>
      }
    }
  </div>
}
