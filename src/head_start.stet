// Filling an empty exercise with terms, inventions and rivals from elsewhere.
import calls
import server/backend { Tx }
import ../share/prior_art { Invention, InventionDetails, PriorArt }
import ../share/terms { Term, Tree }
import ./access { Seat }
import ./library
import ./sample
import ./state { Exercise, Rivals, State }

export mutation load_sample(edit db: State, edit tx: Tx, exercise_id: Text) {
  seat = access.seat_to(:teach, db, tx, exercise_id)
  fill(edit db, edit tx, seat, sample.stools(), sample.rivals())
}

// The source's students and claims aren't copied.
export mutation copy_from(edit db: State, edit tx: Tx, exercise_id: Text, source_id: Text) {
  seat = access.seat_to(:teach, db, tx, exercise_id)
  source = access.seat_to(:manage, db, tx, source_id)
  art = access.prior_art(db, source)
  if art.tree.terms.is_empty() { fail calls.invalid("That exercise has no terms to copy.") }
  fill(edit db, edit tx, seat, art, access.rivals(db, source))
}

fn fill(edit db: State, edit tx: Tx, seat: Seat, art: PriorArt, rivals: Rivals) {
  proved require db.is_taught_by(seat.exercise_id, tx.user_id)

  (emptied, old_rivals) = (access.prior_art(db, seat), access.rivals(db, seat))
  if not emptied.tree.terms.is_empty() or not old_rivals.products.is_empty() {
    fail calls.invalid("This exercise already has terms, which that would replace.")
  }

  library.save(edit db, edit tx, seat, numbered_after(emptied, art))

  (terms_used, rivals_used) = (emptied.tree.next_id - 1, old_rivals.next_id - 1)
  db.put_rivals(seat.exercise_id, Rivals {
    products: rivals.products.map(it => renumbered(it, rivals_used, terms_used)),
    next_id: rivals.next_id + rivals_used,
  })

  // These are secret, even if the exercise once had others that were revealed.
  exercise = access.exercise(db, seat)
  db.exercises.put(seat.exercise_id, Exercise { ..exercise, are_rivals_revealed: false })
}

// The exercise may have had terms and inventions that were deleted, and their ids stay unused.
fn numbered_after(emptied: PriorArt, art: PriorArt) -> PriorArt {
  (terms_used, inventions_used) = (emptied.tree.next_id - 1, emptied.next_invention_id - 1)
  var all = Map<Int, Term>()
  for id, term in art.tree.terms {
    all[id + terms_used] = Term { ..term, parent: term.parent.map(it => it + terms_used) }
  }

  PriorArt {
    tree: Tree { terms: all, next_id: art.tree.next_id + terms_used },
    inventions: art.inventions.map(it => renumbered(it, inventions_used, terms_used)),
    next_invention_id: art.next_invention_id + inventions_used,
    client: art.client.map(it => renumbered(it, inventions_used, terms_used)),
  }
}

fn renumbered(invention: Invention, ids_used: Int, terms_used: Int) -> Invention {
  Invention {
    id: invention.id + ids_used,
    details: InventionDetails {
      ..invention.details,
      features: invention.details.features.map(it => it + terms_used),
    },
  }
}
