// A Board is all that the page is told about an attempt. It has the solutions of the steps that
// have been answered, and only the question for the next one.
import /share/confusion { Confusion }
import /share/problem { Pick, Problem }
import ./diagnosis { Finding }
import ./marking { Mark, Replay }
import ./wording

// `causes` has the confusions that would have made a slip, with the likeliest first.
pub data Decision {
  key start: Int,
  until: Int,
  events: Text,
  pick: Pick,
  ran: Pick,
  reason: Text,
  causes: List<Confusion>,
}

pub data Question { events: Text, choices: List<Pick>, running: Size?, work_left: List<Int> }

// `question` is none once every process has finished.
pub data Board {
  problem: Problem,
  now: Int,
  end: Int,
  decisions: List<Decision>,
  question: Question?,
  mark: Mark,
  findings: List<Finding>,
}

pub fn Board.new(given: Problem, replayed: Replay) -> Board {
  Replay { steps, cpu } = replayed
  causes = diagnosis.causes(given.policy, steps)
  decisions = List.filled_by(steps.size, i => Decision(steps[i], causes[i]))
  question = if cpu.is_done() {
    none
  } else {
    some(Question {
      events: wording.events(cpu),
      choices: cpu.choices(),
      running: cpu.running(),
      work_left: cpu.jobs.map(job => job.left),
    })
  }

  findings = diagnosis.tally(diagnosis.blame(given.policy, steps))
  Board {
    problem: given,
    now: cpu.now,
    end: end_of(given),
    decisions,
    question,
    mark: replayed.mark(),
    findings,
  }
}

pub fn solved(given: Problem) -> Board { Board(given, marking.solution(given)) }

fn Decision.new(step: marking.Step, causes: [Confusion]) -> Decision {
  Decision {
    start: step.before.now,
    until: step.until,
    events: wording.events(step.before),
    pick: step.pick,
    ran: step.ran,
    reason: wording.reason(step.before, step.ran),
    causes,
  }
}

// The work ends at the same time under every policy, so this gives nothing away.
fn end_of(given: Problem) -> Int {
  var end = 0
  for process in given.processes.sorted_by(it => it.arrival) {
    end = max(end, process.arrival) + process.work
  }

  end
}
