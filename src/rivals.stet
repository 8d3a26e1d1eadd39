// The rival products, which the instructor describes in secret and then reveals.
import calls { Edit, Seen }
import server/backend { Tx, User }
import ../share/coverage { Coverage }
import ../share/prior_art { Invention, InventionDetails, InventionId }
import ./access { Seat }
import ./catches { Catch }
import ./inventions
import ./library
import ./state { Exercise, Rivals, State }

const max_rivals = 20

// Each rival, with the user's own claims that catch it.
export query list(user: User, db: State, exercise_id: Text) -> List<Catch> {
  claim if succeeds and db.enrollments.has((exercise_id, user.id)) {
    catches.are_listed(
      result,
      db.prior_art_of(exercise_id),
      db.on_file(exercise_id, user.id),
      db.rivals_of(exercise_id).products,
    )
  }

  seat = access.seat(db, user, exercise_id)
  rivals = access.rivals(db, seat).products
  catches.by_claims(Coverage(access.prior_art(db, seat)), access.own_application(db, seat), rivals)
}

export mutation add(edit db: State, edit tx: Tx, exercise_id: Text, details: InventionDetails) {
  claim leaves_the_claims(old db, db)

  seat = access.seat_to(:teach, db, tx, exercise_id)
  var rivals = access.rivals(db, seat)
  if rivals.products.size >= max_rivals {
    fail calls.invalid("An exercise can have up to {max_rivals} rivals.")
  }

  rival = Invention { id: rivals.next_id, details }
  check_fits(db, seat, rivals, rival)
  rivals.products.push(rival)
  rivals.next_id += 1
  db.put_rivals(exercise_id, rivals)
}

export mutation update(
  edit db: State,
  edit tx: Tx,
  exercise_id: Text,
  id: InventionId,
  change: Edit<InventionDetails>,
) -> InventionDetails {
  claim leaves_the_claims(old db, db)

  seat = access.seat_to(:teach, db, tx, exercise_id)
  var rivals = access.rivals(db, seat)
  at = position(rivals, id)
  rival = Invention { id, details: change.over(rivals.products[at].details) }
  check_fits(db, seat, rivals, rival)
  rivals.products[at] = rival
  db.put_rivals(exercise_id, rivals)
  rival.details
}

export mutation delete(edit db: State, edit tx: Tx, exercise_id: Text, seen: Seen<Invention>) {
  claim leaves_the_claims(old db, db)

  var rivals = access.rivals(db, access.seat_to(:teach, db, tx, exercise_id))
  at = position(rivals, seen.value.id)
  seen.check_unchanged(rivals.products[at])
  _ = rivals.products.remove(at)
  db.put_rivals(exercise_id, rivals)
}

export mutation reveal_all(edit db: State, edit tx: Tx, exercise_id: Text) {
  claim leaves_the_claims(old db, db)

  saved = access.exercise(db, access.seat_to(:manage, db, tx, exercise_id))
  db.exercises.put(exercise_id, Exercise { ..saved, are_rivals_revealed: true })
}

// No claim, ruling or history has changed, and nor has anything that a ruling rests on.
spec fn leaves_the_claims(before: State, after: State) -> Bool {
  identical(after.applications, before.applications)
    and identical(after.history, before.history)
    and identical(after.prior_art, before.prior_art)
}

fn position(rivals: Rivals, id: InventionId) -> Size {
  rivals.products.find_where(it => it.id == id)
    else fail calls.invalid("That rival has been deleted.")
}

fn check_fits(db: State, seat: Seat, rivals: Rivals, rival: Invention) {
  library.check_features(access.prior_art(db, seat), rival.details.features)
  if inventions.has_taken_name(rival, rivals.products) {
    fail calls.invalid("Another rival has that name.", field: "name")
  }
}
