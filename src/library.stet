// An exercise's prior art, which vocabulary.stet and inventions.stet change.
import calls
import server/backend { User }
import ../share/prior_art { PriorArt }
import ../share/terms { TermId }
import ./access { Seat }
import ./state { State }

export query prior_art(user: User, db: State, exercise_id: Text) -> PriorArt {
  access.prior_art(db, access.seat(db, user, exercise_id))
}

pub fn save(edit db: State, seat: Seat, art: PriorArt) { db.prior_art.put(seat.exercise_id, art) }

// Refuses a list of features, for an invention or a claim, that couldn't be charted.
pub fn check_features(art: PriorArt, features: [TermId]) {
  for i, id in features {
    if not art.tree.has(id) { fail calls.invalid("One of those terms has been deleted.") }
    if features[..i].has(id) { fail calls.invalid("“{art.tree.name(id)}” is listed twice.") }
  }
}
