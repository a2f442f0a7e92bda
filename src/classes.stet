// An instructor's classes.
import server/backend { Tx, User }
import ./access
import ./state { Class, State }

pub type Title = state.Title

pub data TaughtClass { key id: Text, title: Title }

// The newest comes first.
export query list(user: User, db: State) -> List<TaughtClass> {
  access.taught_classes(db, user)
    .reversed()
    .map(((id, class)) => TaughtClass { id, title: class.title })
}

export mutation create(user: User, edit db: State, edit tx: Tx, title: Title) -> Text {
  access.check_instructor(user)
  id = tx.new_id()
  db.classes.insert(id, Class { title, instructor_id: user.id })
  id
}
