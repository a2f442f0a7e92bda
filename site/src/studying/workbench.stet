// An attempt: its timeline, the next decision, and what the earlier ones have shown.
import widgets/shortcuts
import ../../../share/problem { Pick }
import ../../../src/tutor/board { Board }
import ../../../src/tutor/marking { Mark }
import ../decisions { PolicyRule }
import ../timeline { Timeline }
import ./choices { Choices, Feedback }
import ./debrief { Debrief }
import ./pacing { Answer, Hold, pacing }

// The children are its heading.
pub view Workbench(
  board: Board,
  may_answer: Bool,
  children: view(),
  score: view(Mark) = view(mark) { <Score mark={mark}/> },
  on.answer: Answer,
) {
  live choices = if may_answer and board.question is some(it) { copy it.choices } else { [] }

  // A finished process keeps its key, so that a double press which finishes it is heard too.
  live commands = if @choices.is_empty() {
    []
  } else {
    List.filled_by(board.problem.processes.size, place => command_for(:run(place)))
      + [command_for(:idle)]
  }

  var listener = shortcuts.Listener()
  live pace = pacing(
    board.decisions.size,
    @choices,
    on.answer: await on.answer(value),
    on.saved: Window.scroll_into_view("verdict"),
  )

  <div
    class="stack workbench"
    class.held={@pace.hold is not none}
    role="presentation"
    on.keydown={
      if not event.repeat and @listener.press(event, @commands) is some(pick) {
        @pace.hear_pick(pick)
      }
    }
    on.keydown.escape={@pace.dismiss()}
    data-allow-double-press=""
    on.click={@pace.hear_click()}
  >
    <header class="row">
      <hgroup>children()</hgroup>
      score(board.mark)
    </header>
    <PolicyRule given={board.problem}/>
    <div class="card"><Timeline board={board}/></div>
    if may_answer and @pace.has_script {
      if board.question is some(question) {
        <Choices
          board={board}
          question={question}
          saving={@pace.saving}
          on.pick={@pace.hear_pick(value)}
        />
      }
      <div id="verdict" class="verdict" role="status">
        if board.decisions.last() is some(last) {
          <Feedback decision={last}/>
        } else {
          <p class="muted">
            "Click a process or press its letter. Each decision is worth one mark, and you get one try at it."
          </p>
        }
      </div>
    }
    if @pace.hold is some(reason) {
      <HoldNotice reason={reason} on.dismiss={@pace.dismiss()}/>
    }
    <Debrief board={board} is_over={board.mark.is_done or not may_answer}/>
  </div>
}

// A student's mark is out of the steps that she has answered.
pub view Score(mark: Mark) {
  if mark.answered > 0 {
    <p class="score end">
      <strong>"{mark.right} / {mark.answered}"</strong>
      if mark.is_done { " final mark" } else { " so far" }
    </p>
  }
}

// It doesn't take the focus, or else a pick that's made with Enter would dismiss it.
view HoldNotice(reason: Hold, on.dismiss) {
  <div class="hold" role="alert">
    <p><strong>"{reason.notice} "</strong>"Dismiss this, or press Esc, to pick again."</p>
    <button
      class="small"
      aria-keyshortcuts="Escape"
      on.click={
        event.stop_propagation()  // The workbench could take it for another pick.
        on.dismiss()
      }
    >
      "Dismiss"
    </button>
  </div>
}

fn command_for(pick: Pick) -> shortcuts.Command<Pick> {
  shortcuts.Command {
    id: pick,
    label: pick.label(),
    keys: pick.label().first_bytes(1).lower_ascii(),
  }
}
