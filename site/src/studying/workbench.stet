// An attempt: its timeline, the next decision, and what the earlier ones have shown.
import notices
import widgets/shortcuts
import ../../../share/problem { Pick }
import ../../../src/tutor/board { Board }
import ../../../src/tutor/marking { Mark }
import ../decisions { PolicyRule }
import ../timeline { Timeline }
import ./choices { Choices, Feedback }
import ./debrief { Debrief }

pub data Answer { step: Int, pick: Pick }

// Why the page has stopped taking picks.
table Hold | notice: Str {
  too_soon | "A pick came too soon, and wasn't saved."
  failed   | "Your last pick may not have been saved."
}

// The children are its heading.
pub view Workbench(
  board: Board,
  may_answer: Bool,
  children: view(),
  score: view(Mark) = view(mark) { <Score mark={mark}/> },
  on.answer: Answer,
) {
  live choices = if may_answer and board.question is some(it) { copy it.choices } else { [] }

  // A finished process keeps its key, so that a double press which finishes it is heard too.
  live commands = if @choices.is_empty() {
    []
  } else {
    List.filled_by(board.problem.processes.size, place => command_for(:run(place)))
      + [command_for(:idle)]
  }

  var listener = shortcuts.Listener()

  // Once a pick is lost, her next would answer the wrong step. So she has to see that first.
  var hold: Hold? = none

  // Any pick is too soon until this one has been saved, and its verdict has had time to be seen.
  var latest: Answer? = none
  live is_saving = @latest?.step == board.decisions.size

  fn choose(pick: Pick) {
    if @hold is not none { return }
    if @latest is not none {
      @hold = :too_soon
    } else if @choices.has(pick) {
      @latest = Answer { step: board.decisions.size, pick }
    }
  }

  // This is a task, since Stet silently drops presses on a button whose handler is still saving.
  task save {
    restart on @latest

    answer = @latest else return
    on_exit(() => { @latest = none })
    await on.answer(answer) catch error {
      @hold = :failed
      fail error
    }

    Window.scroll_into_view("verdict")
    await sleep(500ms)
  }

  // Stet drops a click if someone else's change has just moved its button, and gives this notice.
  task hold_after_dropped_click {
    run while notices.all.any(it => it.kind == :unsaved_work)

    if not @choices.is_empty() { @hold = :failed }
  }

  // The server draws a visit's first screen, where picks would be lost until the script has come.
  var has_script = false
  task start { @has_script = true }

  <div
    class="stack workbench"
    class.held={@hold is not none}
    role="presentation"
    on.keydown={
      if not event.repeat and @listener.press(event, @commands) is some(pick) { choose(pick) }
    }
    on.keydown.escape={@hold = none}
    // A verdict can move the choices, so a pick that's too soon may land anywhere.
    data-allow-double-press=""
    on.click={
      if @latest is not none and not @is_saving and not @choices.is_empty() { @hold = :too_soon }
    }
  >
    <header class="row">
      <hgroup>children()</hgroup>
      score(board.mark)
    </header>
    <PolicyRule given={board.problem}/>
    <div class="card"><Timeline board={board}/></div>
    if may_answer and @has_script {
      if board.question is some(question) {
        <Choices
          board={board}
          question={question}
          saving={if @is_saving { @latest?.pick } else { none }}
          on.pick={choose(value)}
        />
      }
      <div id="verdict" class="verdict" role="status">
        if board.decisions.last() is some(last) {
          <Feedback decision={last}/>
        } else {
          <p class="muted">
            "Click a process or press its letter. Each decision is worth one mark, and you get one try at it."
          </p>
        }
      </div>
    }
    if @hold is some(reason) { <HoldNotice reason={reason} on.dismiss={@hold = none}/> }
    <Debrief board={board} is_over={board.mark.is_done or not may_answer}/>
  </div>
}

// A student's mark is out of the steps that she has answered.
pub view Score(mark: Mark) {
  if mark.answered > 0 {
    <p class="score end">
      <strong>"{mark.right} / {mark.answered}"</strong>
      if mark.is_done { " final mark" } else { " so far" }
    </p>
  }
}

// It doesn't take the focus, or else a pick that's made with Enter would dismiss it.
view HoldNotice(reason: Hold, on.dismiss) {
  <div class="hold" role="alert">
    <p><strong>"{reason.notice} "</strong>"Dismiss this, or press Esc, to pick again."</p>
    <button
      class="small"
      aria-keyshortcuts="Escape"
      on.click={
        event.stop_propagation()  // The workbench could take it for another pick.
        on.dismiss()
      }
    >
      "Dismiss"
    </button>
  </div>
}

fn command_for(pick: Pick) -> shortcuts.Command<Pick> {
  shortcuts.Command {
    id: pick,
    label: pick.label(),
    keys: pick.label().first_bytes(1).lower_ascii(),
  }
}
