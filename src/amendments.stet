// An author's change to a claim, which sends it back to be examined.
import calls { Edit }
import server/backend { Tx }
import ./access
import ./application { Wording }
import ./library
import ./state { State }

export mutation amend(
  edit db: State,
  edit tx: Tx,
  exercise_id: Text,
  number: Int,
  change: Edit<Wording>,
) -> Wording {
  seat = access.seat_to(:take_part, db, tx, exercise_id)
  var own = access.own_application(db, seat)
  wording = change.over(own.get(number).wording)
  library.check_features(access.prior_art(db, seat), wording.features)
  _ = own.amend(number, wording, tx.now)
  db.put_application(exercise_id, seat.user_id, own)
  wording
}
