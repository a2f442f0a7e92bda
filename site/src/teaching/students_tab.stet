// Who is in a class, and the class's own settings.
import editing { Draft }
import locale
import extra/data_table
import widgets/dialog
import ../../../src/classes { Student, TaughtClass }
import ../layout { Field }
import ../names { PersonName, isolated }

pub view StudentsTab(taught: TaughtClass) {
  live students = Server.classes.students(taught.id)
  live columns = [
    data_table.column("name", "Student"),
    data_table.column("email", "Email"),
    data_table.column("joined", "Joined"),
    data_table.actions_column("Actions", width: 104),
  ]
  live table = data_table.table(@students, it => it.id, @columns, default_sort: "name")

  <data_table.DataTable
    table={@table}
    label="Students"
    empty="Nobody has joined yet. Give your students the code above."
  >
    view cell(student, field) {
      match field {
        "name" => <PersonName name={student.name}/>
        "email" => "{student.email}"
        "joined" => "{locale.date_time(student.joined)}"
        else => <RemoveButton class_id={taught.id} student={student}/>
      }
    }
  </data_table.DataTable>
  <div class="columns">
    <RenameForm taught={taught}/>
    <div class="card stack">
      <p>
        "If the code has got out, replace it. The old one stops working, and everyone who has joined stays."
      </p>
      <div>
        <button on.click={await Server.classes.replace_code(taught.id)}>"Replace code"</button>
      </div>
    </div>
  </div>
}

view RemoveButton(class_id: Str, student: Student) {
  <button
    class="ghost small"
    aria-label="Remove {student.name}"
    on.click={
      detail = "The class gets a new code, so that they can't rejoin by themselves. Their answers are kept in case they come back."
      if await dialog.confirm(
        "Remove {isolated(student.name)}?",
        detail,
        accept: "Remove student",
        is_destructive: true,
      ) {
        await Server.classes.remove_student(class_id, student.id)
      }
    }
  >
    "Remove"
  </button>
}

view RenameForm(taught: TaughtClass) {
  var title = Draft.of(taught.title)

  <form
    class="card"
    edits={edit @title}
    key={taught.id}
    on.submit={await Server.classes.rename(taught.id, form)}
  >
    <Field label="Class title" value={edit @title} required/>
    <div><button>"Rename"</button></div>
  </form>
}
