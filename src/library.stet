// An exercise's terms, earlier inventions and client's invention. vocabulary.stet, inventions.stet,
// client_invention.stet and head_start.stet all save their changes here.
part library_proofs

import calls
import server/backend { Tx, User }
import ../share/coverage { Coverage }
import ../share/decision { chart_supports }
import ../share/prior_art { PriorArt }
import ../share/terms { TermId }
import ./access { Seat }
import ./application { Application, Claim }
import ./history
import ./state { State, StudentKey }
import ./untouched { is_same_change, keeps_the_rest }

export query prior_art(user: User, db: State, exercise_id: Text) -> PriorArt {
  access.prior_art(db, access.seat(db, user, exercise_id))
}

// Saves the instructor's change, and reopens the rulings that it undermines.
pub fn save(edit db: State, edit tx: Tx, seat: Seat, art: PriorArt) {
  spec id = seat.exercise_id
  proved require db.is_taught_by(id, tx.user_id)

  // This goes for every author, including one who has been removed and may come back.
  claim every author_id: Text { has_followed(art, old db, db, (id, author_id), tx.now) }
  claim db.prior_art.row(id) == art and db.prior_art.differs_only_at((old db).prior_art, id)
  claim keeps_the_rest(id, old db, db) and is_same_change(old tx, tx)

  (was, now) = (Coverage(access.prior_art(db, seat)), Coverage(art))
  authors = access.author_ids(db, seat)
  for done, author_id in authors {
    invariant keeps_the_rest(id, old db, db) and is_same_change(old tx, tx)
    invariant identical(db.prior_art, (old db).prior_art)
    invariant every other: Text {
      if authors[..done].has(other) {
        has_followed(art, old db, db, (id, other), tx.now)
      } else {
        identical(db.on_file(id, other), (old db).on_file(id, other))
      }
    }

    prove not authors[..done].has(author_id)
    spec earlier = db
    update_rulings(edit db, edit tx, seat, author_id, was, now)
    prove every other: Text {
      if other != author_id { identical(db.on_file(id, other), earlier.on_file(id, other)) }
    }

    prove has_followed(art, old db, db, (id, author_id), tx.now)
  }

  prove every other: Text {
    if not authors.has(other) { (old db).on_file(id, other).claims.size == 0 }
  }

  db.put_prior_art(seat.exercise_id, art)
}

fn update_rulings(
  edit db: State,
  edit tx: Tx,
  seat: Seat,
  author_id: Str,
  was: Coverage,
  now: Coverage,
) {
  spec id = seat.exercise_id
  proved require db.is_taught_by(id, tx.user_id) and identical(was.art, db.prior_art_of(id))
  claim has_followed(now.art, old db, db, (id, author_id), tx.now)
  claim db.applications.differs_only_at((old db).applications, (id, author_id))
  claim identical(db.prior_art, (old db).prior_art)
  claim keeps_the_rest(id, old db, db) and is_same_change(old tx, tx)

  var filings = access.application_on_file(db, seat, author_id)
  undermined = reopen_undermined(edit filings, was, now, tx.now)
  if undermined.is_empty() { return }
  db.put_application(tx, seat.exercise_id, author_id, filings)
  history.record_on_each(edit db, edit tx, seat, author_id, undermined, :reopened_by_prior_art)
}

// Returns the numbers of the claims that it reopens.
fn reopen_undermined(
  edit filings: Application,
  was: Coverage,
  now: Coverage,
  at: Moment,
) -> List<Int> {
  claim follows(old filings, filings, was.art, now.art, at)
  claim application.is_harmless(old filings, filings)
  claim if result.is_empty() { follows(old filings, old filings, was.art, now.art, at) }

  undermined = filings.claims.keys().filter(number => is_undermined(filings, number, was, now))
  filings.reopen(undermined, at)
  undermined
}

// A ruling that was already against the chart stands, unless an invention that it needs has gone.
fn is_undermined(filings: Application, number: Int, was: Coverage, now: Coverage) -> Bool {
  claim result == loses_its_ground(filings, number, was.art, now.art)

  ruling = filings.ruling(number) else return false
  (decision, features) = (ruling.decision, filings.features(number))
  decision.cited().any(id => now.art.invention(id) is none)
    or (decision is :undisclosed and now.art.client is none)
    or (decision.is_supported(was, features) and not decision.is_supported(now, features))
}

// Refuses a list of features, for an invention or a claim, that couldn't be charted.
pub fn check_features(art: PriorArt, features: [TermId]) {
  claim succeeds == application.is_fit(features, art.tree)

  for i, id in features {
    invariant application.is_fit(features[..i], art.tree)

    if not art.tree.has(id) { fail calls.invalid("One of those terms has been deleted.") }
    if features[..i].has(id) { fail calls.invalid("“{art.tree.name(id)}” is listed twice.") }
  }
}
