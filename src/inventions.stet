// The instructor's changes to the earlier inventions.
import calls { Edit, Seen }
import unicode
import server/backend { Tx }
import ../share/prior_art { Invention, InventionDetails, InventionId, PriorArt, max_inventions }
import ./access
import ./library
import ./state { State }

export mutation add(edit db: State, edit tx: Tx, exercise_id: Text, details: InventionDetails) {
  seat = access.seat_to(:teach, db, tx, exercise_id)
  var art = access.prior_art(db, seat)
  if art.inventions.size >= max_inventions {
    fail calls.invalid("An exercise can have up to {max_inventions} inventions.")
  }

  invention = Invention { id: art.next_invention_id, details }
  check_fits(art, invention)
  art.inventions.push(invention)
  art.next_invention_id += 1
  library.save(edit db, edit tx, seat, art)
}

export mutation update(
  edit db: State,
  edit tx: Tx,
  exercise_id: Text,
  id: InventionId,
  change: Edit<InventionDetails>,
) -> InventionDetails {
  seat = access.seat_to(:teach, db, tx, exercise_id)
  var art = access.prior_art(db, seat)
  at = position(art, id)
  invention = Invention { id, details: change.over(art.inventions[at].details) }
  check_fits(art, invention)
  art.inventions[at] = invention
  library.save(edit db, edit tx, seat, art)
  invention.details
}

export mutation delete(edit db: State, edit tx: Tx, exercise_id: Text, seen: Seen<Invention>) {
  seat = access.seat_to(:teach, db, tx, exercise_id)
  var art = access.prior_art(db, seat)
  at = position(art, seen.value.id)
  seen.check_unchanged(art.inventions[at])
  _ = art.inventions.remove(at)
  library.save(edit db, edit tx, seat, art)
}

fn position(art: PriorArt, id: InventionId) -> Size {
  art.inventions.find_where(it => it.id == id)
    else fail calls.invalid("That invention has been deleted.")
}

// A ruling cites an invention by its name, so two can't share one.
fn check_fits(art: PriorArt, invention: Invention) {
  library.check_features(art, invention.details.features)
  if has_taken_name(invention, art.inventions) {
    fail calls.invalid("Another invention has that name.", field: "name")
  }
}

pub fn has_taken_name(invention: Invention, others: [Invention]) -> Bool {
  name_key = unicode.name_key(invention.details.name)
  others.any(it => it.id != invention.id and unicode.name_key(it.details.name) == name_key)
}
