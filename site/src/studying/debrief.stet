// What there is to learn from an attempt.
import fields
import extra/data_table
import ../../../src/tutor/board { Board }
import ../../../src/tutor/diagnosis { Finding }
import ../decisions { DecisionList }
import ../timeline { Token, finish_time }

pub view Debrief(board: Board, is_over: Bool) {
  if is_over and not board.findings.is_empty() {
    <h2>"What the slips suggest"</h2>
    <Findings findings={board.findings}/>
  }
  if board.mark.is_done { <WaitingTimes board={board}/> }
  if not board.decisions.is_empty() {
    <h2>"Decisions"</h2>
    <DecisionList decisions={board.decisions}/>
  }
}

pub view Findings(findings: [Finding]) {
  <div class="cards">
    for finding in findings {
      <div class="card finding">
        <h3>{finding.confusion.title}</h3>
        <span class="badge warning">{finding.slips.with_noun("slip", "slips")}</span>
        <p class="muted">{finding.confusion.advice()}</p>
      </div>
    }
  </div>
}

data Times { place: Size, arrival: Int, work: Int, finish: Int, turnaround: Int, waiting: Int }
Times is fields.Fields

fn Times.new(board: Board, place: Size) -> Times {
  process = board.problem.processes[place]
  (arrival, work) = (process.arrival, process.work)
  finish = finish_time(board, place) else board.now
  Times {
    place,
    arrival,
    work,
    finish,
    turnaround: finish - arrival,
    waiting: finish - arrival - work,
  }
}

view WaitingTimes(board: Board) {
  live rows = List.filled_by(board.problem.processes.size, place => Times(board, place))
  live average = F64(@rows.sum(row => row.waiting)) / F64(@rows.size)
  live columns = [
    data_table.column("place", "Process", has_data: false),
    data_table.column("arrival", "Arrival"),
    data_table.column("work", "Work"),
    data_table.column("finish", "Finish"),
    data_table.column("turnaround", "Turnaround"),
    data_table.column("waiting", "Waiting"),
  ]
  live table = data_table.table(@rows, row => "{row.place}", @columns)

  <h2>"The average wait was {@average.to_fixed(2)}"</h2>
  <data_table.Table table={@table} label="Waiting times">
    view cell(row, field) {
      if field == "place" {
        <Token pick={:run(row.place)}/>
      } else {
        "{@table.cell_text(row, field)}"
      }
    }
  </data_table.Table>
}
