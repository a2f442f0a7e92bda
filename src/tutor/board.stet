// A Board is all that the page is told about an attempt. It has the solutions of the steps that
// have been answered, and only the question for the next one.
import /share/confusion { Confusion }
import /share/problem { Pick, Problem }
import ./diagnosis { Finding }
import ./evidence
import ./habit
import ./machine { Machine }
import ./marking { Mark, Replay }
import ./wording

// `causes` has the confusions that would have made a slip, with the likeliest first.
pub data Decision {
  key start: Int,
  until: Int,
  events: Text,
  pick: Pick,
  ran: Pick,
  reason: Text,
  causes: List<Confusion>,
}

pub data Question { events: Text, choices: List<Pick>, running: Size?, work_left: List<Int> }

// `question` is none once every process has finished.
pub data Board {
  problem: Problem,
  now: Int,
  end: Int,
  decisions: List<Decision>,
  question: Question?,
  mark: Mark,
  findings: List<Finding>,
}

pub fn Board.new(given: Problem, replayed: Replay) -> Board {
  claim result.shows(given, replayed)

  // The policy is only asked about steps that have been answered.
  claim never uses habit.of_policy except [diagnosis.causes, Decision.new]
  claim before diagnosis.causes(_, judged) { judged == replayed.steps }
  claim before Decision.new(step, _) { replayed.steps.has(step) }

  // Nor can what explains those steps run the machine on, to ask about a later one.
  claim never uses Machine.after

  Replay { steps, cpu } = replayed
  causes = diagnosis.causes(given.policy, steps)
  decisions = List.filled_by(steps.size, i => Decision(steps[i], causes[i]))
  question = if cpu.is_done() {
    none
  } else {
    some(Question {
      events: wording.events(cpu),
      choices: cpu.choices(),
      running: cpu.running(),
      work_left: cpu.jobs.map(job => job.left),
    })
  }

  findings = diagnosis.tally(diagnosis.blame(given.policy, steps))
  Board {
    problem: given,
    now: cpu.now,
    end: end_of(given),
    decisions,
    question,
    mark: replayed.mark(),
    findings,
  }
}

// It has each answered step and no other, and its clock stops at the next question.
pub spec fn Board.shows(self, given: Problem, replayed: Replay) -> Bool {
  Replay { steps, cpu } = replayed
  @problem == given
    and @now == cpu.now
    and @mark == replayed.mark()
    and diagnosis.is_tally_of(@findings, diagnosis.blame(given.policy, steps))
    and (if @question is some(question) { question.only_describes(cpu) } else { cpu.is_done() })
    and @decisions.size == steps.size
    and every i, decision in @decisions { decision.shows(steps[i]) }
}

spec fn Decision.shows(self, step: marking.Step) -> Bool {
  (@start, @until, @pick, @ran) == (step.before.now, step.until, step.pick, step.ran)
    and every cause in @causes { evidence.fits(cause, step) }
}

spec fn Question.only_describes(self, cpu: Machine) -> Bool {
  Question { events, choices, running, work_left } = self  // A new field has to be listed here.
  not cpu.is_done()
    and events == wording.events(cpu)
    and choices == cpu.choices()
    and (running is none or running == cpu.last_ran)
    and work_left == cpu.jobs.map(job => job.left)
}

pub fn solved(given: Problem) -> Board { Board(given, marking.solution(given)) }

fn Decision.new(step: marking.Step, causes: [Confusion]) -> Decision {
  Decision {
    start: step.before.now,
    until: step.until,
    events: wording.events(step.before),
    pick: step.pick,
    ran: step.ran,
    reason: wording.reason(step.before, step.ran),
    causes,
  }
}

// The work ends at the same time under every policy, so this gives nothing away.
fn end_of(given: Problem) -> Int {
  var end = 0
  for process in given.processes.sorted_by(it => it.arrival) {
    end = max(end, process.arrival) + process.work
  }

  end
}
