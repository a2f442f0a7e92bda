// The parts that explain a problem: its rule, its solution, and the reason for each decision.
import icons { Icon }
import ../../share/problem { Problem }
import ../../src/tutor/board { Board, Decision }
import ./timeline { Timeline, Token }

// The policy's name, with its quantum if it has one.
pub fn policy_name(given: Problem) -> Text {
  title = given.policy.title
  if given.policy == :round_robin { "{title}, quantum {given.quantum}" } else { title }
}

pub view PolicyRule(given: Problem) {
  <p class="policy-rule"><strong>"{policy_name(given)}. "</strong>{given.policy.rule()}</p>
}

// Tells an instructor why a solution may disagree with her textbook's.
pub view OldOrderNote(given: Problem) {
  if given.has_old_order() {
    <p class="alert">
      "This was set before round robin put the newcomer first, so its ties go as they did then. A duplicate has the new order."
    </p>
  }
}

pub view SolutionCard(board: Board) {
  <div class="card stack">
    <div class="row process-facts">
      for place, process in board.problem.processes key place {
        <span>
          <Token pick={:run(place)}/>" arrives at {process.arrival}, needs {process.work}"
        </span>
      }
    </div>
    <Timeline board={board}/>
    <OldOrderNote given={board.problem}/>
  </div>
}

pub view DecisionList(decisions: [Decision]) {
  <ol class="list decisions">
    for decision in decisions {
      <li>
        <span class="time">"t = {decision.start}"</span>
        <Token pick={decision.ran}/>
        <div><span>{decision.reason}</span><small>{decision.events}</small></div>
        if decision.pick != decision.ran {
          <span class="badge danger"><Icon name={icons.x}/>"Picked {decision.pick.label()}"</span>
        }
      </li>
    }
  </ol>
}
