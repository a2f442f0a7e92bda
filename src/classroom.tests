// What the scenes share.
import calls { Seen }
import test_tabs { BrowserTab }
import server/scenarios { TestClient, wait }
import /share/problem { Pick, Problem }
import ./account { joined }
import ./attempts
import ./classes
import ./exercises { Details, SetExercise }
import ./people { invited }
import ./practice
import ./tutor/board { Board }
import ./tutor/marking
import ./tutor/policies { picks_of, problem_of }

// A class that Ida teaches. Most scenes start from one.
pub data Classroom { ida: TestClient, id: Text }

pub fn Classroom.new() -> Classroom {
  (ida, _) = invited("ida", :instructor)
  id = ida.send(Server.classes.create("Systems"))
  Classroom { ida, id }
}

pub fn Classroom.code(self) -> Text { @ida.send(Server.classes.taught(@id)).code }

pub fn Classroom.enroll(self, name: Str) -> TestClient {
  student = joined(name)
  _ = student.send(Server.classes.join(@code()))
  student
}

pub fn Classroom.student_id(self, name: Str) -> Text {
  copy (@ida.send(Server.classes.students(@id)).first_where(it => it.name == name) else never).id
}

// Its right picks are A, A, A, C and B, at the times 0, 1, 3, 5 and 7. It ends at 10.
pub fn shortest_first() -> Problem { problem_of(:shortest_job, [(0, 5), (1, 3), (3, 2)]) }

pub fn Classroom.draft(
  self,
  title: Str,
  given: Problem = shortest_first(),
  due: Moment? = none,
  has_versions: Bool = false,
) -> Text {
  @ida.send(Server.exercises.create(@id, Details { title, due, problem: given, has_versions }))
}

pub fn Classroom.publish(
  self,
  title: Str,
  given: Problem = shortest_first(),
  due: Moment? = none,
  has_versions: Bool = false,
) -> Text {
  id = @draft(title, given, due, has_versions)
  @ida.send(Server.exercises.publish(Seen.of(@exercise(id))))
  id
}

pub fn Classroom.exercise(self, id: Str) -> SetExercise { @ida.send(Server.exercises.one(id)) }

pub fn Classroom.versions(self, id: Str) -> List<Problem> { @exercise(id).versions else never }

// What a student is shown of her attempt at an exercise.
pub fn board_of(student: TestClient, id: Str) -> Board {
  student.send(Server.attempts.mine(id)).board
}

pub fn practice_board(student: TestClient) -> Board {
  (student.send(Server.practice.current()) else never).board
}

pub fn picks_on(board: Board) -> List<Pick> { board.decisions.map(decision => decision.pick) }

// Makes picks such as "AB-C", from wherever the student has got to.
pub fn answer_all(student: TestClient, id: Str, letters: Str) {
  answered = board_of(student, id).decisions.size
  for i, pick in picks_of(letters) { student.send(Server.attempts.answer(id, answered + i, pick)) }
}

// The shown solution of the problem that a student has been given, as `answer_all` takes it.
pub fn solution_for(student: TestClient, id: Str) -> Text {
  steps = marking.solution(board_of(student, id).problem).steps
  steps.map(step => Text(if step.ran is :idle { "-" } else { step.ran.label() })).join("")
}

// ## Picking on the page

pub type Input = key | click | double_click

pub fn button_for(pick: Pick) -> Text {
  if pick is :idle { "Stay idle" } else { "Run {pick.label()}" }
}

// Makes each pick, and pauses after it. A second is long enough for the next one to count.
pub fn make_picks(tab: BrowserTab, picks: [Pick], input: Input = :click, pause: Duration = 1s) {
  for pick in picks {
    match input {
      :key => tab.press(pick.label().first_bytes(1).lower_ascii())
      :click => tab.click(button_for(pick))
      :double_click => tab.double_click(button_for(pick))
    }

    if pause > 0s { wait(pause) }
  }
}
