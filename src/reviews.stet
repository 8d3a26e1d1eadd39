// An author's appeal against a rejection, and the instructor's review of any ruling.
import calls { Seen }
import server/backend { Tx }
import ./access { Seat }
import ./application { Application, Remarks }
import ./cases { Case }
import ./history
import ./state { State }

pub type Explanation = Remarks where not it.is_blank(), "Give your reasons."

export mutation appeal(edit db: State, edit tx: Tx, seen: Seen<Case>, explanation: Explanation) {
  claim if succeeds { seen.value.is_current(old db) }

  id = seen.value.id
  seat = access.seat_to(:take_part, db, tx, id.exercise_id)
  access.check_may_appeal(seat, id.author_id)
  var own = as_seen(db, seat, seen)
  own.appeal(id.number, explanation)
  db.put_application(tx, id.exercise_id, id.author_id, own)
  history.record(edit db, edit tx, id, :appealed, remarks: explanation)
}

export mutation uphold(edit db: State, edit tx: Tx, seen: Seen<Case>, explanation: Explanation) {
  claim if succeeds { seen.value.is_current(old db) }

  id = seen.value.id
  var filings = as_seen(db, access.seat_to(:teach, db, tx, id.exercise_id), seen)
  filings.dismiss_appeal(id.number)
  db.put_application(tx, id.exercise_id, id.author_id, filings)
  history.record(edit db, edit tx, id, :upheld, remarks: explanation)
}

// This needs no appeal, since nobody would appeal an allowance that was too kind.
export mutation reopen(edit db: State, edit tx: Tx, seen: Seen<Case>, explanation: Explanation) {
  claim if succeeds { seen.value.is_current(old db) }

  id = seen.value.id
  var filings = as_seen(db, access.seat_to(:teach, db, tx, id.exercise_id), seen)
  if filings.ruling(id.number) is none { fail calls.invalid("This claim has no ruling to reopen.") }
  filings.reopen([id.number], tx.now)
  db.put_application(tx, id.exercise_id, id.author_id, filings)
  history.record(edit db, edit tx, id, :reopened_by_instructor, remarks: explanation)
}

// Returns the application that has the claim, if the claim is still as it was seen.
fn as_seen(db: State, seat: Seat, seen: Seen<Case>) -> Application {
  id = seen.value.id
  filings = access.application_of(db, seat, id.author_id)
  seen.check_unchanged(cases.case_of(access.prior_art(db, seat), filings, id))
  filings
}
