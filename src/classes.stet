// Classes, and who is in them.
import calls { Edit }
import fields
import server/backend { After, Tx, User }
import ./access
import ./account
import ./dealing
import ./join_code
import ./state { Class, Enrollment, State }

pub type Title = state.Title

pub data TaughtClass { key id: Text, title: Title, code: Text, students: Int }
pub data JoinedClass { key id: Text, title: Title, instructor: Text }

// In each list, the newest class comes first.
pub data Classes { taught: List<TaughtClass>, joined: List<JoinedClass> }

pub data Student { id: Text, name: Text, email: Text, joined: Moment }
pub Student is fields.Fields

fn TaughtClass.new(db: State, id: Str, class: Class) -> TaughtClass {
  TaughtClass { id, title: class.title, code: class.code, students: db.enrollments.count_under(id) }
}

pub fn JoinedClass.new(db: State, id: Str, class: Class) -> JoinedClass {
  JoinedClass { id, title: class.title, instructor: account.name_of(db, class.instructor_id) }
}

export query list(user: User, db: State) -> Classes {
  Classes {
    taught: access.taught_classes(db, user).reversed().map(((id, it)) => TaughtClass(db, id, it)),
    joined: access.joined_classes(db, user).reversed().map(((id, it)) => JoinedClass(db, id, it)),
  }
}

export query taught(user: User, db: State, id: Text) -> TaughtClass {
  TaughtClass(db, id, access.taught_class(db, user, id))
}

export query students(user: User, db: State, id: Text) -> List<Student> {
  access.roster(db, user, id).map(((student_id, enrollment)) => Student {
    id: student_id,
    name: account.name_of(db, student_id),
    email: enrollment.email,
    joined: enrollment.joined,
  })
}

// A transaction can't draw random numbers, so the code is drawn first.
export mutation create(_user: User, title: Title) -> After<NewClass, Text> {
  After(NewClass { title, code: join_code.random() })
}

data NewClass { title: Title, code: Text }

NewClass is backend.Change {
  fn save(self, user: User, edit db: State, edit tx: Tx) -> Text {
    access.check_instructor(user)
    id = tx.new_id()
    db.classes.insert(id, Class { title: @title, instructor_id: user.id, code: @code })
    id
  }
}

// The old code stops working, and those who have joined stay.
export mutation replace_code(_user: User, id: Text) -> After<NewCode, ()> {
  After(NewCode { class_id: id, code: join_code.random() })
}

data NewCode { class_id: Text, code: Text }

NewCode is backend.Change {
  fn save(self, user: User, edit db: State, edit _tx: Tx) {
    db.classes.put(@class_id, Class { ..access.taught_class(db, user, @class_id), code: @code })
  }
}

export mutation rename(user: User, edit db: State, id: Text, title: Edit<Title>) -> Title {
  var class = access.taught_class(db, user, id)
  class.title = title.over(class.title)
  db.classes.put(id, class)
  class.title
}

// Returns the class's id. Joining again changes nothing.
export mutation join(user: User, edit db: State, edit tx: Tx, code: Text) -> Text {
  id = access.class_to_join(db, user, join_code.tidy(code))
  if not db.enrollments.has((id, user.id)) {
    email = tx.members.get(user.id)?.name else panic("the caller has an account")
    db.enrollments.insert((id, user.id), Enrollment { joined: tx.now, email })
    dealing.deal_to_student(edit db, id, user.id)
  }

  id
}

// This replaces the code too, or she could use it to come straight back.
export mutation remove_student(_user: User, id: Text, student_id: Text) -> After<Removal, ()> {
  After(Removal { class_id: id, student_id, code: join_code.random() })
}

data Removal { class_id: Text, student_id: Text, code: Text }

Removal is backend.Change {
  fn save(self, user: User, edit db: State, edit _tx: Tx) {
    class = access.taught_class(db, user, @class_id)
    if not db.enrollments.has((@class_id, @student_id)) { return }
    db.enrollments.remove((@class_id, @student_id))
    db.classes.put(@class_id, Class { ..class, code: @code })
  }
}
