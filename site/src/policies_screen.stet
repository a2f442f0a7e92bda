// A worked example of each policy.
import widgets/tabs
import ../../share/problem { Policy }
import ../../src/examples
import ./decisions { DecisionList, PolicyRule, SolutionCard }
import ./layout { Shell }

view Policies(edit policy: Policy = :first_come) at "/policies" in Shell {
  live boards = await Server.examples.list()

  <title>"Policies"</title>
  <hgroup>
    <h1>"Policies"</h1>
    <p>
      "The same four processes, scheduled in four ways. Switch between them to see what changes."
    </p>
  </hgroup>
  <tabs.Tabs
    id="policies"
    aria-label="Policy"
    items={Policy.all}
    selected={@policy}
    on.select={@policy = value}
  >
    view label(tab) { {tab.title} }
  </tabs.Tabs>
  <tabs.Panel id="policies" class="stack">
    if @boards.first_where(board => board.problem.policy == @policy) is some(board) {
      <PolicyRule given={board.problem}/>
      <SolutionCard board={board}/>
      <DecisionList decisions={board.decisions}/>
    }
  </tabs.Panel>
}
