// A worked example of each policy.
import widgets/tabs
import ../../share/problem { Policy }
import ../../src/examples
import ./decisions { DecisionList, PolicyRule }
import ./layout { Shell }
import ./timeline { Timeline, Token }

view Policies(edit policy: Policy = :first_come) at "/policies" in Shell {
  live boards = await Server.examples.list()

  <title>"Policies"</title>
  <hgroup>
    <h1>"Policies"</h1>
    <p>
      "The same four processes, scheduled in four ways. Switch between them to see what changes."
    </p>
  </hgroup>
  <tabs.Tabs
    id="policies"
    aria-label="Policy"
    items={Policy.all}
    selected={@policy}
    on.select={@policy = value}
  >
    view label(tab) { {tab.title} }
  </tabs.Tabs>
  <tabs.Panel id="policies" class="stack">
    if @boards.first_where(board => board.problem.policy == @policy) is some(board) {
      <PolicyRule given={board.problem}/>
      <div class="card stack">
        <div class="row process-facts">
          for place, process in board.problem.processes key place {
            <span>
              <Token pick={:run(place)}/>" arrives at {process.arrival}, needs {process.work}"
            </span>
          }
        </div>
        <Timeline board={board}/>
      </div>
      <DecisionList decisions={board.decisions}/>
    }
  </tabs.Panel>
}
