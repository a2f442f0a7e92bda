// An attempt, as its student or her instructor reads it: its timeline, and what its steps have
// shown.
import ../../../src/tutor/board { Board }
import ../../../src/tutor/marking { Mark }
import ../decisions { PolicyRule }
import ../timeline { Timeline }
import ./debrief { Debrief }

// The children go below the timeline.
pub view AttemptLayout(
  board: Board,
  is_over: Bool,
  heading: view(),
  score: view(),
  children: view(),
  ...div,
) {
  <div class="stack attempt" ...>
    <header class="row">
      <hgroup>heading()</hgroup>
      score()
    </header>
    <PolicyRule given={board.problem}/>
    <div class="card"><Timeline board={board}/></div>
    children()
    <Debrief board={board} is_over={is_over}/>
  </div>
}

// A student's mark is out of the steps that she has answered.
pub view Score(mark: Mark) {
  if mark.answered > 0 {
    <p class="score end">
      <strong>"{mark.right} / {mark.answered}"</strong>
      if mark.is_done { " final mark" } else { " so far" }
    </p>
  }
}
