// The next decision's buttons and keys, and the verdict on the last one.
import icons { Icon }
import widgets/shortcuts
import ../../../share/problem { Pick, Problem }
import ../../../src/tutor/board { Board, Decision, Question }
import ../timeline { Token, color_of }

// A finished process keeps its button, so that the others never move under the pointer. Each
// allows a double press, since a pick that's too soon has to be heard to be reported.
pub view Choices(board: Board, question: Question, saving: Pick?, on.pick: Pick) {
  <h2 class="question"><span>"t = {board.now}"</span>" {question.events} What runs next?"</h2>
  <div class="choices">
    for place, process in board.problem.processes key place {
      pick = Pick.run(place)
      left = question.work_left[place]
      <button
        class="plain choice process-{place}"
        aria-label="Run {pick.label()}"
        aria-describedby="facts-{place}"
        aria-busy={saving == pick}
        disabled={left == 0}
        data-allow-double-press=""
        on.click={on.pick(pick)}
      >
        <span class="row">
          <Token pick={pick}/>
          if question.running == place { <small>"Just ran"</small> }
        </span>
        <span id="facts-{place}" class="facts">
          <b>
            if left == 0 { "Finished" } else { "{left} of {process.work} left" }
          </b>
          <small>" arrival {process.arrival}"</small>
        </span>
        <span class="gauge"><span style.width="{left * 100 / process.work}%"></span></span>
      </button>
    }
    <button
      class="plain choice process-{color_of(:idle)}"
      aria-label="Stay idle"
      aria-busy={saving == Pick.idle}
      data-allow-double-press=""
      on.click={on.pick(:idle)}
    >
      <span class="row"><Token pick={:idle}/></span>
      <span class="facts"><b>"Run nothing"</b><small>" and wait"</small></span>
    </button>
  </div>
}

// A finished process keeps its key, so that a double press which finishes it is heard too.
pub fn keys_for(given: Problem) -> List<shortcuts.Command<Pick>> {
  List.filled_by(given.processes.size, place => command_for(:run(place))) + [command_for(:idle)]
}

fn command_for(pick: Pick) -> shortcuts.Command<Pick> {
  shortcuts.Command {
    id: pick,
    label: pick.label(),
    keys: pick.label().first_bytes(1).lower_ascii(),
  }
}

pub view Feedback(decision: Decision) {
  if decision.pick == decision.ran {
    <div class="feedback right">
      <Icon name={icons.circle_check}/>
      <p>
        <strong>"{decision.pick.label()} was right at t = {decision.start}. "</strong>
        {decision.reason}
      </p>
    </div>
  } else {
    <div class="feedback wrong">
      <Icon name={icons.circle_x}/>
      <p>
        <strong>"{decision.pick.label()} was wrong at t = {decision.start}. "</strong>
        "{decision.reason} The timeline has been corrected."
      </p>
      if decision.causes.first() is some(cause) {
        <p><strong>"{cause.title}? "</strong>{cause.advice()}</p>
      }
      if decision.causes.size > 1 {
        <p class="muted">
          "It also fits: {decision.causes[1..].map(it => Text(it.title)).join("; ")}."
        </p>
      }
    </div>
  }
}
