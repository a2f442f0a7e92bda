// Draws an attempt: a row for the CPU, and below it a lane for each process.
import icons { Icon }
import ../../share/problem { Pick, letter }
import ../../src/tutor/board { Board }

// A stretch of time in which one thing had the CPU.
data Stretch { key start: Int, until: Int, ran: Pick }

fn stretches_of(board: Board) -> List<Stretch> {
  var stretches = List<Stretch>()
  for decision in board.decisions {
    if stretches.last()?.ran == decision.ran {
      stretches[stretches.size - 1].until = decision.until
    } else {
      stretches.push(Stretch { start: decision.start, until: decision.until, ran: decision.ran })
    }
  }

  stretches
}

// When a process finished, if it has.
pub fn finish_time(board: Board, place: Size) -> Int? {
  if board.question is some(question) and question.work_left[place] > 0 { return none }
  board.decisions.last_where(decision => decision.ran == :run(place))?.until
}

fn percent(time: Int, end: Int) -> F64 { F64(time) * 100.0 / F64(end) }

// The idle CPU has the color after the last process's.
pub fn color_of(pick: Pick) -> Int {
  if pick is :run(place) { place } else { problem.max_processes }
}

// A process's letter, in its color.
pub view Token(pick: Pick) {
  <span class="token process-{color_of(pick)}">{pick.label()}</span>
}

pub view Timeline(board: Board) {
  live stretches = stretches_of(board)

  <figure class="timeline" aria-label="Timeline">
    <div class="lane cpu">
      <span class="name">"CPU"</span>
      <div class="track">
        for stretch in @stretches { <Bar stretch={stretch} end={board.end} is_named/> }
        <Slips board={board} pick={:idle}/>
      </div>
    </div>
    for place, _ in board.problem.processes key place {
      <Lane board={board} place={place} stretches={@stretches}/>
    }
    <Axis board={board}/>
    <figcaption aria-hidden="true">
      <span><i class="arrival"></i>"Arrives"</span>
      <span><i class="waiting"></i>"Waits"</span>
      <span><i class="bar"></i>"Runs"</span>
      if board.decisions.any(decision => decision.pick != decision.ran) {
        <span><i class="slip"><Icon name={icons.x}/></i>"Wrong pick"</span>
      }
    </figcaption>
  </figure>
}

view Lane(board: Board, place: Size, stretches: [Stretch]) {
  live arrival = board.problem.processes[place].arrival
  live stay = max(0, (finish_time(board, place) else board.now) - @arrival)

  <div class="lane process-{place}">
    <Token pick={:run(place)}/>
    <div class="track">
      <i
        class="waiting"
        style.left="{percent(@arrival, board.end)}%"
        style.width="{percent(@stay, board.end)}%"
      ></i>
      for stretch in stretches if stretch.ran == :run(place) {
        <Bar stretch={stretch} end={board.end}/>
      }
      <i
        class="arrival"
        style.left="{percent(@arrival, board.end)}%"
        data-tip="{letter(place)} arrives at {@arrival}"
      ></i>
      <Slips board={board} pick={:run(place)}/>
    </div>
  </div>
}

view Bar(stretch: Stretch, end: Int, is_named: Bool = false) {
  live words = "{stretch.ran.label()}, {stretch.start} to {stretch.until}"

  <span
    class="bar process-{color_of(stretch.ran)}"
    style.left="{percent(stretch.start, end)}%"
    style.width="{percent(stretch.until - stretch.start, end)}%"
    data-tip={@words}
  >
    if is_named {
      has_room = percent(stretch.until - stretch.start, end) > 2.0
      if has_room { <b aria-hidden="true">{stretch.ran.label()}</b> }
      <span class="sr-only">{@words}</span>
    }
  </span>
}

// Marks each time at which `pick` was wrongly made.
view Slips(board: Board, pick: Pick) {
  for decision in board.decisions if decision.pick == pick and decision.ran != pick {
    words = "Wrong pick at {decision.start}: {pick.label()}"
    <i class="slip" style.left="{percent(decision.start, board.end)}%" data-tip={words}>
      <Icon name={icons.x}/>
      <span class="sr-only">{words}</span>
    </i>
  }
}

view Axis(board: Board) {
  live stride = [1, 2, 5, 10].first_where(it => board.end <= it * 22) else 20

  <div class="axis" aria-hidden="true">
    for tick in 0..=board.end / @stride {
      <span class="tick" style.left="{percent(tick * @stride, board.end)}%">
        <small>"{tick * @stride}"</small>
      </span>
    }
    if board.question is not none {
      <span class="now" style.left="{percent(board.now, board.end)}%">
        <small>"{board.now}"</small>
      </span>
    }
  </div>
}
