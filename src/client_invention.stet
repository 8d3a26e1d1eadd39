// The instructor's changes to the client's invention, which a claim has to describe.
import calls { Edit, Seen }
import server/backend { Tx }
import ../share/prior_art { Invention, InventionDetails, InventionId, PriorArt }
import ./access
import ./library
import ./state { State }

export mutation add(edit db: State, edit tx: Tx, exercise_id: Text, details: InventionDetails) {
  seat = access.seat_to(:teach, db, tx, exercise_id)
  var art = access.prior_art(db, seat)
  if art.client is not none {
    fail calls.invalid("The client's invention has already been described.")
  }

  library.check_features(art, details.features)
  art.client = Invention { id: art.next_invention_id, details }
  art.next_invention_id += 1
  library.save(edit db, edit tx, seat, art)
}

export mutation update(
  edit db: State,
  edit tx: Tx,
  exercise_id: Text,
  id: InventionId,
  change: Edit<InventionDetails>,
) -> InventionDetails {
  seat = access.seat_to(:teach, db, tx, exercise_id)
  var art = access.prior_art(db, seat)
  details = change.over(existing(art, id).details)
  library.check_features(art, details.features)
  art.client = Invention { id, details }
  library.save(edit db, edit tx, seat, art)
  details
}

export mutation delete(edit db: State, edit tx: Tx, exercise_id: Text, seen: Seen<Invention>) {
  seat = access.seat_to(:teach, db, tx, exercise_id)
  var art = access.prior_art(db, seat)
  seen.check_unchanged(existing(art, seen.value.id))
  art.client = none
  library.save(edit db, edit tx, seat, art)
}

fn existing(art: PriorArt, id: InventionId) -> Invention {
  if art.client is some(client) and client.id == id { return client }
  fail calls.invalid("The client's invention has been deleted.")
}
