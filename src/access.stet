// Who may see and do what. Queries and mutations get their rows from these functions, and don't
// test the user themselves.
import server/backend { User }
import ./roles { Role }
import ./state { State }

// The ids of the exercises that the user teaches.
pub fn exercises_of(db: State, user: User) -> List<Text> {
  if user.role < Role.instructor.rank() { return [] }
  db.exercises.all_with_key(it => it.instructor, user.id).keys()
}
