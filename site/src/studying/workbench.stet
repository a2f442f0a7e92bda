// An attempt that its student can answer, by its buttons or by their keys.
import widgets/shortcuts
import ../../../src/tutor/board { Board }
import ./attempt_layout { AttemptLayout, Score }
import ./choices { Choices, Feedback, keys_for }
import ./pacing { Answer, Hold, pacing }

// The children are its heading.
pub view Workbench(board: Board, may_answer: Bool, children: view(), on.answer: Answer) {
  live choices = if may_answer and board.question is some(it) { copy it.choices } else { [] }
  live commands = if @choices.is_empty() { [] } else { keys_for(board.problem) }
  var listener = shortcuts.Listener()
  live pace = pacing(
    board.decisions.size,
    @choices,
    on.answer: await on.answer(value),
    on.saved: Window.scroll_into_view("verdict"),
  )

  <AttemptLayout
    board={board}
    is_over={board.mark.is_done or not may_answer}
    class.held={@pace.hold is not none}
    role="presentation"
    on.keydown={
      if not event.repeat and @listener.press(event, @commands) is some(pick) {
        @pace.hear_pick(pick)
      }
    }
    on.keydown.escape={@pace.dismiss()}
    // A click that comes too soon has to be heard to be reported.
    data-allow-double-press=""
    on.click={@pace.hear_click()}
  >
    view heading() { children() }
    view score() { <Score mark={board.mark}/> }
    if may_answer and @pace.has_script {
      if board.question is some(question) {
        <Choices
          board={board}
          question={question}
          saving={@pace.saving}
          on.pick={@pace.hear_pick(value)}
        />
      }
      <div id="verdict" class="verdict" role="status">
        if board.decisions.last() is some(last) {
          <Feedback decision={last}/>
        } else {
          <p class="muted">
            "Click a process or press its letter. Each decision is worth one mark, and you get one try at it."
          </p>
        }
      </div>
    }
    if @pace.hold is some(reason) {
      <HoldNotice reason={reason} on.dismiss={@pace.dismiss()}/>
    }
  </AttemptLayout>
}

// It doesn't take the focus, or else a pick that's made with Enter would dismiss it.
view HoldNotice(reason: Hold, on.dismiss) {
  <div class="hold" role="alert">
    <p><strong>"{reason.notice} "</strong>"Dismiss this, or press Esc, to pick again."</p>
    <button
      class="small"
      aria-keyshortcuts="Escape"
      on.click={
        event.stop_propagation()  // The workbench could take it for another pick.
        on.dismiss()
      }
    >
      "Dismiss"
    </button>
  </div>
}
