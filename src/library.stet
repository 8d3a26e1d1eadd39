// An exercise's terms, earlier inventions and client's invention. vocabulary.stet, inventions.stet,
// client_invention.stet and head_start.stet all save their changes here.
import calls
import server/backend { Tx, User }
import ../share/coverage { Coverage }
import ../share/prior_art { PriorArt }
import ../share/terms { TermId }
import ./access { Seat }
import ./application
import ./reopening { has_reopened, loses_its_ground }
import ./state { State }
import ./untouched { is_same_change, keeps_other_exercises_claims, keeps_the_rest }

export query prior_art(user: User, db: State, exercise_id: Text) -> PriorArt {
  access.prior_art(db, access.seat(db, user, exercise_id))
}

// Saves the instructor's change, and reopens the rulings that it undermines.
pub fn save(edit db: State, edit tx: Tx, seat: Seat, art: PriorArt) {
  spec id = seat.exercise_id
  proved require db.is_taught_by(id, tx.user_id)

  // Just the rulings that lose their ground are reopened, even on a removed student's claims.
  claim every author_id: Text {
    has_reopened(
      (old db).on_file(id, author_id),
      db.on_file(id, author_id),
      tx.now,
      (filings, number) => loses_its_ground(filings, number, (old db).prior_art_of(id), art),
    )
  }

  claim db.prior_art.row(id) == art and db.prior_art.differs_only_at((old db).prior_art, id)
  claim keeps_other_exercises_claims(id, old db, db) and keeps_the_rest(old db, db)
  claim is_same_change(old tx, tx)

  (was, now) = (Coverage(access.prior_art(db, seat)), Coverage(art))
  reopening.in_exercise(edit db, edit tx, seat, :prior_art_changed(was, now))
  db.put_prior_art(seat.exercise_id, art)
}

// Refuses a list of features, for an invention or a claim, that couldn't be charted.
pub fn check_features(art: PriorArt, features: [TermId]) {
  claim succeeds == application.is_fit(features, art.tree)

  for i, id in features {
    invariant application.is_fit(features[..i], art.tree)

    if not art.tree.has(id) { fail calls.invalid("One of those terms has been deleted.") }
    if features[..i].has(id) { fail calls.invalid("“{art.tree.name(id)}” is listed twice.") }
  }
}
