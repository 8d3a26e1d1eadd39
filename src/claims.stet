// A student's own claims.
import calls { Seen }
import server/backend { Tx, User }
import ../share/coverage { Coverage }
import ../share/terms { TermId }
import ./access
import ./application { Application, Status, Wording }
import ./cases { ClaimId }
import ./events { Version }
import ./history
import ./library
import ./state { State }

pub type Standing = waiting | allowed | rejected | withdrawn

pub fn standing(status: Status) -> Standing {
  match status {
    :waiting(_) => :waiting
    :ruled(ruling, _) => if ruling.decision is :allowed { :allowed } else { :rejected }
    :withdrawn => :withdrawn
  }
}

pub data ShownClaim {
  key number: Int,
  wording: Wording,
  chain: List<Int>,        // The claims that it rests on, ending with itself.
  features: List<TermId>,  // With those that it inherits.
  standing: Standing,
  is_anticipated: Bool,
  is_undisclosed: Bool,
}

pub fn shown(coverage: Coverage, filings: Application, number: Int) -> ShownClaim {
  filed = filings.get(number)
  features = filings.features(number)
  ShownClaim {
    number,
    wording: filed.wording,
    chain: filings.chain(number),
    is_anticipated: coverage.is_anticipated(features),
    is_undisclosed: coverage.is_undisclosed(features),
    features,
    standing: standing(filed.status),
  }
}

pub data OwnClaims { author_id: Text, claims: List<ShownClaim> }

export query mine(user: User, db: State, exercise_id: Text) -> OwnClaims {
  seat = access.seat(db, user, exercise_id)
  (coverage, own) = (Coverage(access.prior_art(db, seat)), access.own_application(db, seat))
  OwnClaims {
    author_id: user.id,
    claims: own.claims.keys().map(number => shown(coverage, own, number)),
  }
}

// Returns the new claim's number.
export mutation file(edit db: State, edit tx: Tx, exercise_id: Text, wording: Wording) -> Int {
  seat = access.seat_to(:take_part, db, tx, exercise_id)
  art = access.prior_art(db, seat)
  library.check_features(art, wording.features)
  var own = access.own_application(db, seat)
  number = own.file(wording, tx.now)
  db.put_application(tx, exercise_id, seat.user_id, own)
  history.record(edit db, edit tx, ClaimId.own(seat, number), :filed(Version.of(art.tree, wording)))
  number
}

export mutation withdraw(
  edit db: State,
  edit tx: Tx,
  exercise_id: Text,
  number: Int,
  seen: Seen<Wording>,
) {
  claim if succeeds {
    (old db).on_file(exercise_id, tx.user_id).claims.get(number) is some(filed)
      and (filed.status is :withdrawn or filed.wording == seen.value)
  }

  seat = access.seat_to(:take_part, db, tx, exercise_id)
  var own = access.own_application(db, seat)
  if own.get(number).status is :withdrawn { return }
  seen.check_unchanged(own.get(number).wording)
  own.withdraw(number)
  db.put_application(tx, exercise_id, seat.user_id, own)
  history.record(edit db, edit tx, ClaimId.own(seat, number), :withdrawn)
}
