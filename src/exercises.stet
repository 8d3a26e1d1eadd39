// An exercise is one class's terms, earlier inventions and claims.
import server/backend { Staff, Tx, User }
import ./access
import ./account
import ./state { Brief, Exercise, State, Title }

pub data Details { title: Title, brief: Brief }

pub data ListedExercise { key id: Text, title: Text, instructor: Text }

// Gives the newest first.
export query mine(user: User, db: State) -> List<ListedExercise> {
  access.exercises_of(db, user).sorted().reversed().filter_map(id => {
    exercise = try db.exercises.get(id)
    ListedExercise {
      id,
      title: exercise.title,
      instructor: account.name_of(db, exercise.instructor_id),
    }
  })
}

export mutation create(_staff: Staff, edit db: State, edit tx: Tx, details: Details) -> Text {
  id = tx.new_id()
  Details { title, brief } = details
  db.exercises.insert(id, Exercise { instructor_id: tx.user_id, title, brief })
  id
}
