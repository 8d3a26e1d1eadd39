// An author's change to a claim. It's a correction if the claim still includes the same features,
// and otherwise an amendment, which sends it back to be examined.
import calls { Edit }
import server/backend { Tx }
import ./access
import ./application { Remarks, Wording }
import ./cases { ClaimId }
import ./events { Event, Version }
import ./history
import ./library
import ./state { State }

// The remarks go in the history, so each amendment's begin blank.
pub data Amendment { wording: Wording, remarks: Remarks = "" }

export mutation amend(
  edit db: State,
  edit tx: Tx,
  exercise_id: Text,
  number: Int,
  change: Edit<Amendment>,
) -> Amendment {
  claim if succeeds {
    db.on_file(exercise_id, tx.user_id).claims.get(number)?.wording == result.wording
  }

  seat = access.seat_to(:take_part, db, tx, exercise_id)
  art = access.prior_art(db, seat)
  var own = access.own_application(db, seat)
  was = own.get(number).wording
  Amendment { wording, remarks } = change.over(Amendment { wording: was })
  library.check_features(art, wording.features)
  rewording = own.reword(number, wording, tx.now)
  db.put_application(tx, exercise_id, seat.user_id, own)
  prove db.on_file(exercise_id, tx.user_id).claims.get(number)?.wording == wording

  (before, after) = (Version.of(art.tree, was), Version.of(art.tree, wording))
  (event, reopened): (Event, List<Int>) = match rewording {
    :correction => (:corrected(before, after), [])
    :amendment(numbers) => (:amended(before, after), numbers)
  }

  history.record(edit db, edit tx, ClaimId.own(seat, number), event, remarks: remarks)
  for other in reopened {
    if other == number { continue }
    history.record(edit db, edit tx, ClaimId.own(seat, other), :reopened_by_amendment(number))
  }

  Amendment { wording }
}
