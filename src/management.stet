// The instructor's control of an exercise and of who is in it.
import calls { Edit }
import server/backend { Tx }
import ./access { Seat }
import ./application
import ./exercises { Details }
import ./history
import ./join_code
import ./state { Exercise, State, StudentKey }
import ./untouched { is_same_change, keeps_the_rest }

export mutation update(
  edit db: State,
  edit tx: Tx,
  exercise_id: Text,
  change: Edit<Details>,
) -> Details {
  saved = access.exercise(db, access.seat_to(:manage, db, tx, exercise_id))
  details = change.over(Details { title: saved.title, brief: saved.brief })
  db.exercises.put(exercise_id, Exercise { ..saved, title: details.title, brief: details.brief })
  details
}

export mutation set_closed(edit db: State, edit tx: Tx, exercise_id: Text, is_closed: Bool) {
  saved = access.exercise(db, access.seat_to(:manage, db, tx, exercise_id))
  db.exercises.put(exercise_id, Exercise { ..saved, is_closed })
}

export mutation replace_code(edit db: State, edit tx: Tx, exercise_id: Text) {
  give_new_code(edit db, edit tx, access.seat_to(:manage, db, tx, exercise_id))
}

// Their claims are kept out of sight, in case they're let back in.
export mutation remove_student(
  edit db: State,
  edit tx: Tx,
  exercise_id: Text,
  student_id: Text,
  reopens_rulings: Bool = false,
) {
  claim if succeeds and not reopens_rulings { identical(db.applications, (old db).applications) }

  // This goes for every author, including one who has been removed and may come back.
  claim if succeeds and reopens_rulings {
    every author_id: Text {
      has_reopened(student_id, old db, db, (exercise_id, author_id), tx.now)
    }
  }

  claim if succeeds and reopens_rulings { (old db).exercises.row(exercise_id)?.is_closed == false }

  seat = access.seat_to(:manage, db, tx, exercise_id)
  if reopens_rulings {
    seat.permit(:teach)
    reopen_rulings_by(edit db, edit tx, seat, student_id)
  }

  if not access.student_ids(db, seat).has(student_id) { return }
  db.enrollments.remove((exercise_id, student_id))

  // They know the old code, and could walk straight back in.
  give_new_code(edit db, edit tx, seat)
}

fn reopen_rulings_by(edit db: State, edit tx: Tx, seat: Seat, examiner_id: Str) {
  spec id = seat.exercise_id
  proved require db.is_taught_by(id, tx.user_id)
  claim every author_id: Text {
    has_reopened(examiner_id, old db, db, (id, author_id), tx.now)
  }

  claim keeps_the_rest(id, old db, db) and is_same_change(old tx, tx)
  claim identical(db.prior_art, (old db).prior_art)

  authors = access.author_ids(db, seat)
  for done, author_id in authors {
    invariant keeps_the_rest(id, old db, db) and is_same_change(old tx, tx)
    invariant identical(db.prior_art, (old db).prior_art)
    invariant every other: Text {
      if authors[..done].has(other) {
        has_reopened(examiner_id, old db, db, (id, other), tx.now)
      } else {
        identical(db.on_file(id, other), (old db).on_file(id, other))
      }
    }

    prove not authors[..done].has(author_id)
    spec earlier = db
    reopen_for_author(edit db, edit tx, seat, examiner_id, author_id)
    prove every other: Text {
      if other != author_id { identical(db.on_file(id, other), earlier.on_file(id, other)) }
    }

    prove has_reopened(examiner_id, old db, db, (id, author_id), tx.now)
  }

  prove every other: Text {
    if not authors.has(other) { (old db).on_file(id, other).claims.size == 0 }
  }
}

fn reopen_for_author(edit db: State, edit tx: Tx, seat: Seat, examiner_id: Str, author_id: Str) {
  spec id = seat.exercise_id
  proved require db.is_taught_by(id, tx.user_id)
  claim has_reopened(examiner_id, old db, db, (id, author_id), tx.now)
  claim db.applications.differs_only_at((old db).applications, (id, author_id))
  claim keeps_the_rest(id, old db, db) and is_same_change(old tx, tx)
  claim identical(db.prior_art, (old db).prior_art)

  var filings = access.application_on_file(db, seat, author_id)
  reopened = filings.reopen_rulings_by(examiner_id, tx.now)
  if reopened.is_empty() { return }
  db.put_application(tx, seat.exercise_id, author_id, filings)
  history.record_on_each(edit db, edit tx, seat, author_id, reopened, :reopened_by_removal)
}

spec fn has_reopened(
  examiner_id: Str,
  before: State,
  after: State,
  key: StudentKey,
  at: Moment,
) -> Bool {
  application.has_lost_rulings_by(
    before.on_file(key.0, key.1),
    after.on_file(key.0, key.1),
    examiner_id,
    at,
  )
}

fn give_new_code(edit db: State, edit tx: Tx, seat: Seat) {
  code = join_code.from_fresh_id(tx.new_id())
  db.exercises.put(seat.exercise_id, Exercise { ..access.exercise(db, seat), code })
}
