// A class, as its instructor sees it.
import icons { Icon }
import widgets/tabs
import widgets/toasts
import ../../../src/classes
import ../layout { Shell }
import ./students_tab { StudentsTab }
import ../../../src/exercises
import ./exercises_tab { ExercisesTab }
import ./marks_tab { ConfusionsTab, MarksTab }

table Tab    | label: Str {
  exercises  | "Exercises"
  marks      | "Marks"
  confusions | "Confusions"
  students   | "Students"
}

view TeachClass(id: Text, edit tab: Tab = :exercises) at "/teach/{id}" in Shell {
  live taught = await Server.classes.taught(id)
  live all = await Server.exercises.list(id)

  <title>{@taught.title}</title>
  <header>
    <hgroup>
      <h1>{@taught.title}</h1>
      <p>{@taught.students.with_noun("student", "students")}</p>
    </hgroup>
    <JoinCode code={@taught.code}/>
  </header>
  <tabs.Tabs id="class" aria-label="Class" items={Tab.all} selected={@tab} on.select={@tab = value}>
    view label(item) { {item.label} }
  </tabs.Tabs>
  <tabs.Panel id="class" class="stack">
    match @tab {
      :exercises => <ExercisesTab class_id={id} all={@all}/>
      :marks => <MarksTab class_id={id}/>
      :confusions => <ConfusionsTab class_id={id}/>
      :students => <StudentsTab taught={@taught}/>
    }
  </tabs.Panel>
}

view JoinCode(code: Str) {
  <div class="row join-code">
    <span class="muted">"Students join with"</span>
    <strong>{code}</strong>
    <button
      class="ghost icon"
      aria-label="Copy code"
      data-tip="Copy code"
      on.click={
        is_copied = await Clipboard.write(code)
        toasts.show(if is_copied { "Code copied" } else { "Your browser wouldn't copy the code." })
      }
    >
      <Icon name={icons.clipboard_copy}/>
    </button>
  </div>
}
