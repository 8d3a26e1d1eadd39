// The instructor's control of an exercise and of who is in it.
import calls { Edit }
import server/backend { Tx }
import ./access { Seat }
import ./exercises { Details }
import ./join_code
import ./reopening
import ./state { Exercise, State }

export mutation update(
  edit db: State,
  edit tx: Tx,
  exercise_id: Text,
  change: Edit<Details>,
) -> Details {
  saved = access.exercise(db, access.seat_to(:manage, db, tx, exercise_id))
  details = change.over(Details { title: saved.title, brief: saved.brief })
  db.exercises.put(exercise_id, Exercise { ..saved, title: details.title, brief: details.brief })
  details
}

export mutation set_closed(edit db: State, edit tx: Tx, exercise_id: Text, is_closed: Bool) {
  saved = access.exercise(db, access.seat_to(:manage, db, tx, exercise_id))
  db.exercises.put(exercise_id, Exercise { ..saved, is_closed })
}

export mutation replace_code(edit db: State, edit tx: Tx, exercise_id: Text) {
  give_new_code(edit db, edit tx, access.seat_to(:manage, db, tx, exercise_id))
}

// Their claims are kept out of sight, in case they're let back in.
export mutation remove_student(
  edit db: State,
  edit tx: Tx,
  exercise_id: Text,
  student_id: Text,
  reopens_rulings: Bool = false,
) {
  claim if succeeds and not reopens_rulings { identical(db.applications, (old db).applications) }

  // Just their rulings are reopened, even those on a removed student's claims.
  claim if succeeds and reopens_rulings {
    every author_id: Text {
      reopening.has_reopened(
        (old db).on_file(exercise_id, author_id),
        db.on_file(exercise_id, author_id),
        tx.now,
        (filings, number) => filings.ruling(number)?.examiner_id == student_id,
      )
    }
  }

  claim if succeeds and reopens_rulings { (old db).exercises.row(exercise_id)?.is_closed == false }

  seat = access.seat_to(:manage, db, tx, exercise_id)
  if reopens_rulings {
    seat.permit(:teach)
    reopening.in_exercise(edit db, edit tx, seat, :examiner_removed(student_id))
  }

  if not access.student_ids(db, seat).has(student_id) { return }
  db.enrollments.remove((exercise_id, student_id))

  // They know the old code, and could walk straight back in.
  give_new_code(edit db, edit tx, seat)
}

fn give_new_code(edit db: State, edit tx: Tx, seat: Seat) {
  code = join_code.from_fresh_id(tx.new_id())
  db.exercises.put(seat.exercise_id, Exercise { ..access.exercise(db, seat), code })
}
