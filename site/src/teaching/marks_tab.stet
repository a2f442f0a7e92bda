// Every student's mark in every exercise, and the confusions across them all.
import browser
import csv
import fields
import icons { Icon }
import extra/data_table
import ../../../src/gradebook { Gradebook }
import ../names { PersonName }
import ./insights { CommonConfusions, GradeChip }

pub view ConfusionsTab(class_id: Str) {
  live loaded = Server.gradebook.of_class(class_id)

  <p class="muted">
    "How many students have shown each confusion, in any exercise. Open one to see who."
  </p>
  if @loaded is some(book) {
    <CommonConfusions confusions={book.confusions} class_size={book.students.size}/>
  }
}

pub view MarksTab(class_id: Str) {
  live loaded = Server.gradebook.of_class(class_id)

  <p class="muted">
    "A student earns each exercise's worth times her share of right picks, and her total is all that she has earned as a percentage of the worth of every published exercise. A step that isn't answered earns nothing."
  </p>
  if @loaded is some(book) { <MarksTable book={book}/> }
}

// `place` is the student's in the gradebook.
data Row { place: Size, id: Text, name: Text, email: Text, total: Int? }
Row is fields.Fields

fn Row.new(book: Gradebook, place: Size) -> Row {
  student = book.students[place]
  Row { place, id: student.id, name: student.name, email: student.email, total: student.total }
}

view MarksTable(book: Gradebook) {
  live rows = List.filled_by(book.students.size, place => Row(book, place))
  live columns = [
    data_table.column("name", "Student"),
    data_table.column("email", "Email"),
    data_table.column("total", "Total"),
  ]
    + book.exercises.map(it => {
      data_table.column(it.id, "{it.title} (worth {it.worth})", has_data: false)
    })

  live table = data_table.table(@rows, row => row.id, @columns, default_sort: "name")

  <data_table.DataTable
    table={@table}
    label="Marks"
    empty="Nobody has joined this class yet."
    class="pin-first"
  >
    view buttons() {
      <button on.click={Files.download(File([spreadsheet(book)], "marks.csv"))}>
        <Icon name={icons.download}/>"Download CSV"
      </button>
    }
    view cell(row, field) {
      match field {
        "name" => <PersonName name={row.name}/>
        "email" => "{row.email}"
        "total" => if row.total is some(percent) { <b>"{percent}%"</b> }
        else => <GradeLink book={book} row={row} exercise_id={field}/>
      }
    }
  </data_table.DataTable>
}

view GradeLink(book: Gradebook, row: Row, exercise_id: Str) {
  column = book.exercises.find_where(it => it.id == exercise_id) else return
  student = book.students.get(row.place) else return

  <a class="grade-link" href="/exercises/{exercise_id}/results/{row.id}">
    <GradeChip grade={student.grades[column]}/>
  </a>
}

fn spreadsheet(book: Gradebook) -> Text {
  var sheet = csv.Writer.for_people(',', [:words])
  sheet.write_row(
    ["Student", "Email", "Total %"]
      + book.exercises.flat_map(it => ["{it.title}", "{it.title} (out of)", "{it.title} (worth)"])
  )
  for student in book.students.sorted_by(it => it.name[..]) {
    var cells: List<Text> = [student.name, student.email, student.total.map(it => "{it}") else ""]
    for column, grade in student.grades {
      cells += ["{grade.mark.right}", "{grade.out_of}", "{book.exercises[column].worth}"]
    }

    sheet.write_row(cells)
  }

  // Excel needs this mark to read the file as UTF-8.
  "\u{feff}{sheet.take_text()}"
}
