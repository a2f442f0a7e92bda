// An attempt: its timeline, the next decision, and what the earlier ones have shown.
import icons { Icon }
import widgets/shortcuts
import ../../../share/problem { Pick }
import ../../../src/tutor/board { Board, Decision, Question }
import ../decisions { DecisionList, PolicyRule }
import ../timeline { Timeline, Token, color_of }
import ./debrief { Findings, WaitingTimes }

pub data Answer { step: Int, pick: Pick }

// The children are its heading.
pub view Workbench(board: Board, may_answer: Bool, children: view(), on.answer: Answer) {
  live commands = if may_answer and board.question is some(it) {
    it.choices.map(command_for)
  } else {
    []
  }

  var listener = shortcuts.Listener()

  // An answer can't be taken back, so the pause keeps a double click from answering two steps.
  action choose(pick: Pick) {
    skip if running

    await on.answer(Answer { step: board.decisions.size, pick })
    await sleep(450ms)
  }

  <div
    class="stack workbench"
    on.keydown={
      if not event.repeat and @listener.press(event, @commands) is some(pick) { choose(pick) }
    }
  >
    <header class="row">
      <hgroup>children()</hgroup>
      if not board.decisions.is_empty() {
        <p class="score end">
          <strong>"{board.mark.right} / {board.mark.answered}"</strong>
          if board.mark.is_done { " final mark" } else { " so far" }
        </p>
      }
    </header>
    <PolicyRule given={board.problem}/>
    <div class="card"><Timeline board={board}/></div>
    if may_answer {
      if board.question is some(question) {
        <Choices board={board} question={question} on.pick={choose(value)}/>
      }
      <div role="status">
        if board.decisions.last() is some(last) {
          <Feedback decision={last}/>
        } else {
          <p class="muted">
            "Click a process or press its letter. Each decision is worth one mark, and you get one try at it."
          </p>
        }
      </div>
    }
    if (board.mark.is_done or not may_answer) and not board.findings.is_empty() {
      <h2>"What the slips suggest"</h2>
      <Findings findings={board.findings}/>
    }
    if board.mark.is_done { <WaitingTimes board={board}/> }
    if not board.decisions.is_empty() {
      <h2>"Decisions"</h2>
      <DecisionList decisions={board.decisions}/>
    }
  </div>
}

fn command_for(pick: Pick) -> shortcuts.Command<Pick> {
  shortcuts.Command {
    id: pick,
    label: pick.label(),
    keys: pick.label().first_bytes(1).lower_ascii(),
  }
}

// A finished process keeps its button, so that the others never move under the pointer.
view Choices(board: Board, question: Question, on.pick: Pick) {
  <h2 class="question"><span>"t = {board.now}"</span>" {question.events} What runs next?"</h2>
  <div class="choices">
    for place, process in board.problem.processes key place {
      pick = Pick.run(place)
      left = question.work_left[place]
      <button
        class="plain choice process-{place}"
        aria-label="Run {pick.label()}"
        aria-describedby="facts-{place}"
        disabled={left == 0}
        on.click={on.pick(pick)}
      >
        <span class="row">
          <Token pick={pick}/>
          if question.running == place { <small>"Just ran"</small> }
        </span>
        <span id="facts-{place}" class="facts">
          <b>
            if left == 0 { "Finished" } else { "{left} of {process.work} left" }
          </b>
          <small>" arrival {process.arrival}"</small>
        </span>
        <span class="gauge"><span style.width="{left * 100 / process.work}%"></span></span>
      </button>
    }
    <button
      class="plain choice process-{color_of(:idle)}"
      aria-label="Stay idle"
      on.click={on.pick(:idle)}
    >
      <span class="row"><Token pick={:idle}/></span>
      <span class="facts"><b>"Run nothing"</b><small>" and wait"</small></span>
    </button>
  </div>
}

view Feedback(decision: Decision) {
  if decision.pick == decision.ran {
    <div class="feedback right">
      <Icon name={icons.circle_check}/>
      <p>
        <strong>"{decision.pick.label()} was right at t = {decision.start}. "</strong>
        {decision.reason}
      </p>
    </div>
  } else {
    <div class="feedback wrong">
      <Icon name={icons.circle_x}/>
      <p>
        <strong>"{decision.pick.label()} was wrong at t = {decision.start}. "</strong>
        "{decision.reason} The timeline has been corrected."
      </p>
      if decision.causes.first() is some(cause) {
        <p><strong>"{cause.title}? "</strong>{cause.advice()}</p>
      }
      if decision.causes.size > 1 {
        <p class="muted">
          "It also fits: {decision.causes[1..].map(it => Text(it.title)).join("; ")}."
        </p>
      }
    </div>
  }
}
