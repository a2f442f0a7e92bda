// Who may see and do what. Queries and mutations get their rows from these functions, and don't
// test the user themselves.
import calls
import server/backend { User }
import ./roles { Role }
import ./state { Class, State }

// ## Instructors

pub fn check_instructor(user: User) {
  if user.role < Role.instructor.rank() { fail calls.forbidden("Only an instructor can do that.") }
}

// Someone who is no longer an instructor loses their classes, until they're made one again.
fn teaches(user: User, class: Class) -> Bool {
  user.role >= Role.instructor.rank() and class.instructor_id == user.id
}

pub fn taught_classes(db: State, user: User) -> List<(Text, Class)> {
  own = db.classes.all_with_key(it => it.instructor, user.id).to_list()
  own.filter(((_, class)) => teaches(user, class))
}
