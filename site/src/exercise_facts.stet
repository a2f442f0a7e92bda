// The parts of an exercise's row, in both the instructor's list and the student's.
import locale
import ../../share/problem { Policy, Problem }
import ../../src/exercises { Stage }
import ./decisions { policy_name }

pub view PolicyTile(policy: Policy) {
  <span class="policy-tile" aria-hidden="true">{policy.short}</span>
}

pub view ExerciseFacts(given: Problem, due: Moment?) {
  <small>
    "{policy_name(given)} · {given.processes.size} processes"
    if due is some(at) { " · due {locale.date_time(at)}" }
  </small>
}

pub view StageBadge(stage: Stage) {
  match stage {
    :draft => <span class="badge warning">"Draft"</span>
    :open => <span class="badge success">"Open"</span>
    :closed => <span class="badge">"Closed"</span>
  }
}
