// The first screen, which lists someone's classes.
import ../../src/account
import ../../src/classes { TaughtClass }
import ./layout { Field, Shell }

view Home() at "/" in Shell {
  live is_instructor = await Server.account.is_instructor()
  live taught = await Server.classes.list()

  <h1>"Your classes"</h1>
  <div class="cards">
    for class in @taught { <TaughtCard taught={class}/> }
    if @is_instructor { <NewClassForm/> }
  </div>
}

view TaughtCard(taught: TaughtClass) {
  <div class="card class-card"><h3>{taught.title}</h3></div>
}

view NewClassForm() {
  <form
    class="card dashed"
    on.submit={
      _ = await Server.classes.create(form)
      form.reset()
    }
  >
    <Field label="Class title" name="title" placeholder="Operating Systems, spring" required/>
    <button class="primary">"Create class"</button>
  </form>
}
