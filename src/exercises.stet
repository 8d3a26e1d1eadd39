// An exercise is one class's terms, earlier inventions and claims.
import server/backend { Staff, Tx, User }
import ./access { Seat }
import ./account
import ./join_code
import ./state { Brief, Enrollment, Exercise, State, Title }

pub data Details { title: Title, brief: Brief }

// An exercise as one person sees it.
pub data ShownExercise {
  key id: Text,
  details: Details,
  instructor: Text,
  student_count: Int,
  is_closed: Bool,
  code: Text?,  // Only the instructor gets this.
  may_manage: Bool,
  may_teach: Bool,
  may_take_part: Bool,
  may_see_rivals: Bool,
  are_rivals_revealed: Bool,
}

fn shown(db: State, seat: Seat) -> ShownExercise {
  exercise = access.exercise(db, seat)
  ShownExercise {
    id: seat.exercise_id,
    details: Details { title: exercise.title, brief: exercise.brief },
    instructor: account.name_of(db, exercise.instructor_id),
    student_count: access.student_ids(db, seat).size,
    is_closed: exercise.is_closed,
    code: if seat.may(:manage) { exercise.code } else { none },
    may_manage: seat.may(:manage),
    may_teach: seat.may(:teach),
    may_take_part: seat.may(:take_part),
    may_see_rivals: seat.may_see_rivals,
    are_rivals_revealed: exercise.are_rivals_revealed,
  }
}

export query mine(user: User, db: State) -> List<ShownExercise> {
  access.seats(db, user).map(seat => shown(db, seat))
}

export query one(user: User, db: State, exercise_id: Text) -> ShownExercise {
  shown(db, access.seat(db, user, exercise_id))
}

export mutation create(_staff: Staff, edit db: State, edit tx: Tx, details: Details) -> Text {
  id = tx.new_id()
  code = join_code.from_fresh_id(tx.new_id())
  Details { title, brief } = details
  db.exercises.insert(id, Exercise { instructor_id: tx.user_id, title, brief, code })
  id
}

// Returns the exercise's id. Joining a second time changes nothing.
export mutation join(edit db: State, edit tx: Tx, code: Text) -> Text {
  id = access.exercise_to_join(db, tx, code)
  member = tx.members.get(tx.user_id) else panic("the caller is signed in")
  db.enrollments.put((id, tx.user_id), Enrollment { email: member.name })
  id
}
