import test_tabs { css }
import server/scenarios { wait }
import ./account { joined }
import ./authoring
import ./classroom { practice_board }
import ./main { play }
import ./people { invited }
import ./tutor/diagnosis
import ./tutor/policies { numbers_of }

with scenarios

test "practice is marked step by step, lasts through a reload, and can start afresh"
    with test_tabs {
  play(() => {
    tab = joined("ann").open_tab("/practice")
    tab.click("Practice SJF")

    // In a made-up problem, only A is there at the start.
    tab.press("a")
    wait(1s)
    tab.click("Stay idle")
    tab.reload()
    expect tab.is_visible("1 / 2 so far")

    tab.click("New problem")
    tab.click("Round robin")
    expect tab.is_visible("Practice problem 2") and tab.count(css(".cpu .bar")) == 0
    expect tab.has_text(css(".policy-rule"), "Round robin, quantum")
    tab.press("b")
    expect tab.is_visible("0 / 1 so far")
  })
}

test "an answer meant for an earlier problem or step is refused" {
  play(() => {
    ann = joined("ann")
    expect ann.send(Server.practice.answer(1, 0, :idle)) fails e
      and e.message.contains("Choose a policy")
    for _ in 0..2 { ann.send(Server.practice.start(:first_come)) }
    expect ann.send(Server.practice.answer(1, 0, :idle)) fails e
      and e.message.contains("another problem")
    ann.send(Server.practice.answer(2, 0, :idle))
    expect ann.send(Server.practice.answer(2, 0, :run(0))) fails e
      and e.message.contains("already answered")
  })
}

test "no round has the processes of a suggestion, and each reveals all of its confusions" {
  set_time_limit(5m)
  play(() => {
    ((ida, _), ann) = (invited("ida", :instructor), joined("ann"))
    var suggested = Set<List<(Int, Int)>>(), repeats = 0
    for policy in Policy.all {
      for _ in 0..300 {
        seed = u32(Random.below(1 << 32))
        suggested.add(numbers_of(ida.send(Server.authoring.suggest(policy, seed))))
      }
    }

    for policy in Policy.all {
      for _ in 0..1000 {
        ann.send(Server.practice.start(policy))
        dealt = practice_board(ann).problem
        expect diagnosis.revealed_by(dealt) == diagnosis.suspects(policy)
        if suggested.has(numbers_of(dealt)) { repeats += 1 }
      }
    }

    expect repeats == 0
  })
}
