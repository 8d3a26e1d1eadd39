// An exercise's prior art, which vocabulary.stet and inventions.stet change.
import calls
import server/backend { Tx, User }
import ../share/prior_art { PriorArt }
import ../share/search { Search }
import ../share/terms { TermId }
import ./access { Seat }
import ./application { Application }
import ./cases { ClaimId }
import ./history
import ./state { State }

export query prior_art(user: User, db: State, exercise_id: Text) -> PriorArt {
  access.prior_art(db, access.seat(db, user, exercise_id))
}

// Saves the instructor's change, and reopens the rulings that it undermines.
pub fn save(edit db: State, edit tx: Tx, seat: Seat, art: PriorArt) {
  (was, now) = (Search(access.prior_art(db, seat)), Search(art))
  db.prior_art.put(seat.exercise_id, art)
  for author_id in access.author_ids(db, seat) {
    var filings = access.application_on_file(db, seat, author_id)
    undermined = filings.claims.keys().filter(number => is_undermined(filings, number, was, now))
    if undermined.is_empty() { continue }
    filings.reopen(undermined, tx.now)
    db.put_application(tx, seat.exercise_id, author_id, filings)
    for number in undermined {
      id = ClaimId { exercise_id: seat.exercise_id, author_id, number }
      history.record(edit db, edit tx, id, :reopened_by_prior_art)
    }
  }
}

// A ruling that was already against the chart stands, unless an invention that it cites has gone.
fn is_undermined(filings: Application, number: Int, was: Search, now: Search) -> Bool {
  ruling = filings.ruling(number) else return false
  (decision, features) = (ruling.decision, filings.features(number))
  decision.cited().any(id => now.art.invention(id) is none)
    or (decision.is_supported(was, features) and not decision.is_supported(now, features))
}

// Refuses a list of features, for an invention or a claim, that couldn't be charted.
pub fn check_features(art: PriorArt, features: [TermId]) {
  for i, id in features {
    if not art.tree.has(id) { fail calls.invalid("One of those terms has been deleted.") }
    if features[..i].has(id) { fail calls.invalid("“{art.tree.name(id)}” is listed twice.") }
  }
}
