// As many made-up problems as someone likes.
import icons { Icon }
import widgets/menus
import ../../../share/problem { Policy }
import ../../../src/practice
import ../exercise_facts { PolicyTile }
import ../layout { Shell }
import ./workbench { Workbench }

view PracticeScreen() at "/practice" in Shell {
  live current = await Server.practice.current()

  <title>"Practice"</title>
  if @current is some(round) {
    <Workbench
      key={round.number}
      board={round.board}
      may_answer
      on.answer={await Server.practice.answer(round.number, value.step, value.pick)}
    >
      <div class="row"><h1>"Practice problem {round.number}"</h1><NewProblemMenu/></div>
      <p>"Only you can see this, and it doesn't count toward your marks."</p>
    </Workbench>
  } else {
    <hgroup>
      <h1>"Practice"</h1>
      <p>"Choose a policy to get a fresh problem. Only you can see how it goes."</p>
    </hgroup>
    <ul class="list exercises">
      for policy in Policy.all {
        <li>
          <PolicyTile policy={policy}/>
          <div>{policy.title}<small>{policy.rule()}</small></div>
          <button
            aria-label="Practice {policy.short}"
            on.click={await Server.practice.start(policy)}
          >
            "Practice"
          </button>
        </li>
      }
    </ul>
  }
}

view NewProblemMenu() {
  <menus.Menu class="small">
    view label() { <Icon name={icons.dices}/>"New problem" }
    for policy in Policy.all {
      <menus.MenuItem on.click={await Server.practice.start(policy)}>{policy.title}</menus.MenuItem>
    }
  </menus.Menu>
}
