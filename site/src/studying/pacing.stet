// When a pick counts. Right picks must never cost a mark, and once one is lost, her next would
// answer the wrong step. So:
// - A pick is too soon until the one before it has been saved, and its verdict has been seen.
// - After one that's too soon, or may not have been saved, a notice stops all picks until she
//   dismisses it.
// - No pick is offered until the page's script is there to take it.
import notices
import ../../../share/problem { Pick }

const time_to_see_verdict = 500ms

pub data Answer { step: Int, pick: Pick }

// Why the page has stopped taking picks.
pub table Hold | notice: Str {
  too_soon     | "A pick came too soon, and wasn't saved."
  failed       | "Your last pick may not have been saved."
}

// `step` is the one on the screen, and has no `choices` if she can't answer it. `on.answer` saves a
// pick that counts, and `on.saved` follows if that succeeds.
pub helper pacing(step: Int, choices: [Pick], on.answer: Answer, on.saved) {
  // The server draws a visit's first screen, and runs no task.
  pub var has_script = false
  task start { @has_script = true }

  pub var hold: Hold? = none

  // The last pick that counted, for as long as another would be too soon.
  var latest: Answer? = none
  pub live saving: Pick? = if @latest?.step == step { @latest?.pick } else { none }

  pub fn hear_pick(pick: Pick) {
    if @hold is not none { return }
    if @latest is not none {
      @hold = :too_soon
    } else if choices.has(pick) {
      @latest = Answer { step, pick }
    }
  }

  // A verdict can move the choices, so a pick that's too soon may land anywhere on the attempt.
  pub fn hear_click() {
    if @latest is not none and @saving is none and not choices.is_empty() { @hold = :too_soon }
  }

  pub fn dismiss() { @hold = none }

  // This is a task, since Stet silently drops presses on a button whose handler is still saving.
  task save {
    restart on @latest

    answer = @latest else return
    on_exit(() => { @latest = none })
    await on.answer(answer) catch error {
      @hold = :failed
      fail error
    }

    on.saved()
    await sleep(time_to_see_verdict)
  }

  // Stet drops a click if someone else's change has just moved its button, and gives this notice.
  task hold_after_dropped_click {
    run while notices.all.any(it => it.kind == :unsaved_work)

    if not choices.is_empty() { @hold = :failed }
  }
}
