// Every claim in an exercise, and which one to examine next.
import fields
import server/backend { User }
import ../share/chart
import ../share/coverage { Coverage }
import ../share/decision { chart_supports }
import ./access { Seat }
import ./account
import ./application { Application }
import ./cases { ClaimId }
import ./claims { Standing }
import ./state { State }

pub data DocketRow {
  id: ClaimId,
  title: Text,
  author: Text,
  feature_count: Int,
  is_anticipated: Bool,
  is_undisclosed: Bool,
  standing: Standing,
  examiner: Text,
  is_against_chart: Bool,
  is_on_appeal: Bool,
}

pub DocketRow is fields.Fields

export query rows(user: User, db: State, exercise_id: Text) -> List<DocketRow> {
  claim if succeeds {
    every listed in result { is_charted(listed, db, exercise_id) }
  }

  class_rows(db, access.seat(db, user, exercise_id))
}

// A row's verdict and mark go by every feature that the saved claim includes.
spec fn is_charted(listed: DocketRow, db: State, exercise_id: Str) -> Bool {
  art = db.prior_art_of(exercise_id)
  filings = db.on_file(exercise_id, listed.id.author_id)
  features = filings.features(listed.id.number)
  listed.is_anticipated == chart.is_anticipated(art, features)
    and listed.is_undisclosed == chart.is_undisclosed(art, features)
    and listed.is_against_chart
      == (filings.ruling(listed.id.number) is some(ruling)
        and not chart_supports(art, ruling.decision, features))
}

pub fn class_rows(db: State, seat: Seat) -> List<DocketRow> {
  claim if succeeds {
    every listed in result { is_charted(listed, db, seat.exercise_id) }
  }

  coverage = Coverage(access.prior_art(db, seat))
  access.student_ids(db, seat).flat_map(author_id => rows_by(db, seat, coverage, author_id))
}

// Withdrawn claims are left out.
pub fn rows_by(db: State, seat: Seat, coverage: Coverage, author_id: Str) -> List<DocketRow> {
  proved require identical(coverage.art, db.prior_art_of(seat.exercise_id))
  claim if succeeds {
    every listed in result { is_charted(listed, db, seat.exercise_id) }
  }

  filings = access.application_of(db, seat, author_id)
  var found = List<DocketRow>()
  for number, filed in filings.claims {
    invariant every listed in found { is_charted(listed, db, seat.exercise_id) }

    if filed.status is :withdrawn { continue }
    found.push(row(db, coverage, filings, ClaimId {
      exercise_id: seat.exercise_id,
      author_id,
      number,
    }))
  }

  found
}

fn row(db: State, coverage: Coverage, filings: Application, id: ClaimId) -> DocketRow {
  proved require identical(coverage.art, db.prior_art_of(id.exercise_id))
  proved require identical(filings, db.on_file(id.exercise_id, id.author_id))
  claim if succeeds { is_charted(result, db, id.exercise_id) }

  (filed, features, ruling) =
    (filings.get(id.number), filings.features(id.number), filings.ruling(id.number))
  DocketRow {
    id,
    title: filed.wording.title,
    author: account.name_of(db, id.author_id),
    feature_count: features.size,
    is_anticipated: coverage.is_anticipated(features),
    is_undisclosed: coverage.is_undisclosed(features),
    standing: claims.standing(filed.status),
    examiner: ruling.map(it => account.name_of(db, it.examiner_id)) else "",
    is_against_chart: ruling is some(made) and not made.decision.is_supported(coverage, features),
    is_on_appeal: filings.appeal_of(id.number) is :pending(_),
  }
}

// The claims that this user could examine now.
pub data Queue { size: Int, next: ClaimId? }

// Each student begins with the classmate who follows them in the roster, so that a class that's
// examining together doesn't all open the same claim.
export query queue(user: User, db: State, exercise_id: Text) -> Queue {
  seat = access.seat(db, user, exercise_id)
  var waiting = List<ClaimId>()
  for author_id, filings in access.class_applications(db, seat) {
    if not seat.may_examine(author_id) { continue }
    for number, filed in filings.claims {
      if filed.status is :waiting(_) { waiting.push(ClaimId { exercise_id, author_id, number }) }
    }
  }

  Queue {
    size: waiting.size,
    next: waiting.first_where(id => id.author_id > user.id) else waiting.first(),
  }
}
