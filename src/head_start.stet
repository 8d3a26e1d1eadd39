// Filling an empty exercise with terms and inventions from elsewhere.
import calls
import server/backend { Tx }
import ../share/prior_art { PriorArt }
import ./access { Seat }
import ./library
import ./sample
import ./state { State }

export mutation load_sample(edit db: State, edit tx: Tx, exercise_id: Text) {
  seat = access.seat_to(:teach, db, tx, exercise_id)
  fill(edit db, edit tx, seat, sample.stools())
}

// The source's students and claims aren't copied.
export mutation copy_from(edit db: State, edit tx: Tx, exercise_id: Text, source_id: Text) {
  seat = access.seat_to(:teach, db, tx, exercise_id)
  art = access.prior_art(db, access.seat_to(:manage, db, tx, source_id))
  if art.tree.terms.is_empty() { fail calls.invalid("That exercise has no terms to copy.") }
  fill(edit db, edit tx, seat, art)
}

fn fill(edit db: State, edit tx: Tx, seat: Seat, art: PriorArt) {
  proved require db.is_taught_by(seat.exercise_id, tx.user_id)

  if not access.prior_art(db, seat).tree.terms.is_empty() {
    fail calls.invalid("This exercise already has terms, which that would replace.")
  }

  library.save(edit db, edit tx, seat, art)
}
