// The figures on an exercise's first screen, and the claims that need the user's attention.
import server/backend { User }
import ../share/coverage { Coverage }
import ./access { Seat }
import ./claims
import ./docket { DocketRow }
import ./state { State }

pub data Overview {
  waiting: Int,
  allowed: Int,
  rejected: Int,
  has_filed: Bool,  // Whether the user has written a claim.
  to_look_at: List<DocketRow>,
}

export query of_exercise(user: User, db: State, exercise_id: Text) -> Overview {
  seat = access.seat(db, user, exercise_id)
  standings = access.class_applications(db, seat).values().flat_map(filings => {
    filings.claims.map((_, filed) => claims.standing(filed.status))
  })

  Overview {
    waiting: standings.count(it => it is :waiting),
    allowed: standings.count(it => it is :allowed),
    rejected: standings.count(it => it is :rejected),
    has_filed: not access.own_application(db, seat).claims.is_empty(),
    to_look_at: to_look_at(db, seat),
  }
}

// The instructor has appeals and doubtful rulings to review, and an author has rejections to
// answer.
fn to_look_at(db: State, seat: Seat) -> List<DocketRow> {
  if seat.may(:teach) {
    docket.class_rows(db, seat)
      .filter(row => row.is_on_appeal or row.is_against_chart)
      .sorted_by(row => not row.is_on_appeal)
  } else if seat.may(:take_part) {
    docket.rows_by(db, seat, Coverage(access.prior_art(db, seat)), seat.user_id)
      .filter(row => row.standing is :rejected and not row.is_on_appeal)
  } else {
    []
  }
}
