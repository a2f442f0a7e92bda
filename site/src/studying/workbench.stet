// An attempt: its timeline, the next decision, and what the earlier ones have shown.
import widgets/shortcuts
import ../../../share/problem { Pick }
import ../../../src/tutor/board { Board }
import ../decisions { PolicyRule }
import ../timeline { Timeline }
import ./choices { Choices, Feedback }
import ./debrief { Debrief }

pub data Answer { step: Int, pick: Pick }

// The children are its heading.
pub view Workbench(board: Board, may_answer: Bool, children: view(), on.answer: Answer) {
  live commands = if may_answer and board.question is some(it) {
    it.choices.map(command_for)
  } else {
    []
  }

  var listener = shortcuts.Listener()

  // An answer can't be taken back, so the pause keeps a double click from answering two steps.
  action choose(pick: Pick) {
    skip if running

    await on.answer(Answer { step: board.decisions.size, pick })
    Window.scroll_into_view("verdict")
    await sleep(450ms)
  }

  <div
    class="stack workbench"
    on.keydown={
      if not event.repeat and @listener.press(event, @commands) is some(pick) { choose(pick) }
    }
  >
    <header class="row">
      <hgroup>children()</hgroup>
      if not board.decisions.is_empty() {
        <p class="score end">
          <strong>"{board.mark.right} / {board.mark.answered}"</strong>
          if board.mark.is_done { " final mark" } else { " so far" }
        </p>
      }
    </header>
    <PolicyRule given={board.problem}/>
    <div class="card"><Timeline board={board}/></div>
    if may_answer {
      if board.question is some(question) {
        <Choices board={board} question={question} on.pick={choose(value)}/>
      }
      <div id="verdict" class="verdict" role="status">
        if board.decisions.last() is some(last) {
          <Feedback decision={last}/>
        } else {
          <p class="muted">
            "Click a process or press its letter. Each decision is worth one mark, and you get one try at it."
          </p>
        }
      </div>
    }
    <Debrief board={board} is_over={board.mark.is_done or not may_answer}/>
  </div>
}

fn command_for(pick: Pick) -> shortcuts.Command<Pick> {
  shortcuts.Command {
    id: pick,
    label: pick.label(),
    keys: pick.label().first_bytes(1).lower_ascii(),
  }
}
