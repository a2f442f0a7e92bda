// The first screen, which lists someone's classes.
import router
import ../../src/account
import ../../src/classes
import ./layout { Field, Shell }
import ./names { PersonName }

view Home() at "/" in Shell {
  live is_instructor = await Server.account.is_instructor()
  live mine = await Server.classes.list()

  <hgroup>
    <h1>"Your classes"</h1>
    if @is_instructor {
      <p>"Create a class, give your students its code, and set them something to schedule."</p>
    } else {
      <p>"Join a class with the code that your instructor gave you."</p>
    }
  </hgroup>
  <div class="cards">
    for class in @mine.taught {
      <a class="card class-card" href="/teach/{class.id}">
        <h2>{class.title}</h2>
        <p class="muted">"You teach {class.students.with_noun("student", "students")}"</p>
      </a>
    }
    for class in @mine.joined {
      <a class="card class-card" href="/classes/{class.id}">
        <h2>{class.title}</h2>
        <p class="muted">"Taught by "<PersonName name={class.instructor}/></p>
      </a>
    }
    if @is_instructor { <NewClassForm/> } else { <JoinClassForm/> }
  </div>
}

view NewClassForm() {
  <form
    class="card dashed"
    on.submit={
      id = await Server.classes.create(form)
      router.push("/teach/{id}")
    }
  >
    <Field label="Class title" name="title" placeholder="Operating Systems, spring" required/>
    <button class="primary">"Create class"</button>
  </form>
}

view JoinClassForm() {
  <form
    class="card dashed"
    on.submit={
      id = await Server.classes.join(form)
      router.push("/classes/{id}")
    }
  >
    <Field label="Class code" name="code" placeholder="XXXX-XXXX" autocomplete="off" required/>
    <button class="primary">"Join class"</button>
  </form>
}
