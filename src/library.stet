// An exercise's prior art, which vocabulary.stet changes.
import server/backend { User }
import ../share/prior_art { PriorArt }
import ./access { Seat }
import ./state { State }

export query prior_art(user: User, db: State, exercise_id: Text) -> PriorArt {
  access.prior_art(db, access.seat(db, user, exercise_id))
}

pub fn save(edit db: State, seat: Seat, art: PriorArt) { db.prior_art.put(seat.exercise_id, art) }
