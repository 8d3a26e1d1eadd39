// Reopens rulings all over an exercise, after a change by its instructor.
import server/backend { Tx }
import ../share/coverage { Coverage }
import ../share/decision { chart_supports }
import ../share/prior_art { PriorArt }
import ./access { Seat }
import ./application { Application }
import ./events { Event }
import ./history
import ./state { State, StudentKey }
import ./untouched { is_same_change, only_changes_claims }

pub type Cause = prior_art_changed(was: Coverage, now: Coverage) | examiner_removed(id: Str)

fn Cause.reopens(self, filings: Application, number: Int) -> Bool {
  claim result == @should_reopen(filings, number)

  match self {
    :prior_art_changed(was, now) => is_undermined(filings, number, was, now)
    :examiner_removed(id) => filings.ruling(number)?.examiner_id == id
  }
}

// A ruling that was already against the chart stands, unless an invention that it needs has gone.
fn is_undermined(filings: Application, number: Int, was: Coverage, now: Coverage) -> Bool {
  claim result == loses_its_ground(filings, number, was.art, now.art)

  ruling = filings.ruling(number) else return false
  (decision, features) = (ruling.decision, filings.features(number))
  decision.cited().any(id => now.art.invention(id) is none)
    or (decision is :undisclosed and now.art.client is none)
    or (decision.is_supported(was, features) and not decision.is_supported(now, features))
}

// What the history of each reopened claim says.
fn Cause.event(self) -> Event {
  match self {
    :prior_art_changed(_, _) => :reopened_by_prior_art
    :examiner_removed(_) => :reopened_by_removal
  }
}

// This goes through every author, including one who has been removed and may come back.
pub fn in_exercise(edit db: State, edit tx: Tx, seat: Seat, cause: Cause) {
  spec id = seat.exercise_id
  proved require db.is_taught_by(id, tx.user_id)
  claim every author_id: Text { is_done(cause, old db, db, (id, author_id), tx.now) }
  claim only_changes_claims(id, old db, db) and is_same_change(old tx, tx)

  authors = access.author_ids(db, seat)
  for done, author_id in authors {
    invariant only_changes_claims(id, old db, db) and is_same_change(old tx, tx)
    invariant every other: Text {
      if authors[..done].has(other) {
        is_done(cause, old db, db, (id, other), tx.now)
      } else {
        identical(db.on_file(id, other), (old db).on_file(id, other))
      }
    }

    prove not authors[..done].has(author_id)
    spec earlier = db
    for_author(edit db, edit tx, seat, author_id, cause)
    prove every other: Text {
      if other != author_id { identical(db.on_file(id, other), earlier.on_file(id, other)) }
    }

    prove is_done(cause, old db, db, (id, author_id), tx.now)
  }

  prove every other: Text {
    if not authors.has(other) { (old db).on_file(id, other).claims.size == 0 }
  }
}

fn for_author(edit db: State, edit tx: Tx, seat: Seat, author_id: Str, cause: Cause) {
  spec id = seat.exercise_id
  proved require db.is_taught_by(id, tx.user_id)
  claim is_done(cause, old db, db, (id, author_id), tx.now)
  claim db.applications.differs_only_at((old db).applications, (id, author_id))
  claim only_changes_claims(id, old db, db) and is_same_change(old tx, tx)

  var filings = access.application_on_file(db, seat, author_id)
  reopened = in_application(edit filings, cause, tx.now)
  if reopened.is_empty() { return }
  db.put_application(tx, seat.exercise_id, author_id, filings)
  history.record_on_each(edit db, edit tx, seat, author_id, reopened, cause.event())
}

// Returns the numbers of the claims that it reopens.
fn in_application(edit filings: Application, cause: Cause, at: Moment) -> List<Int> {
  claim has_reopened(old filings, filings, at, (was, number) => cause.should_reopen(was, number))
  claim application.is_harmless(old filings, filings)
  claim if result.is_empty() {
    has_reopened(old filings, old filings, at, (was, number) => cause.should_reopen(was, number))
  }

  numbers = filings.claims.keys().filter(number => cause.reopens(filings, number))
  filings.reopen(numbers, at)
  numbers
}

// ## What reopening means

// The claims that `loses_ruling` picks are waiting again, and the others are as they were.
pub spec fn has_reopened(
  was: Application,
  now: Application,
  at: Moment,
  loses_ruling: fn(Application, Int) -> Bool,
) -> Bool {
  now.claims.size == was.claims.size and every number, filed in was.claims {
    now.claims.get(number)
      == if loses_ruling(was, number) { filed.revised(:waiting(at)) } else { filed }
  }
}

// The same, for one cause and one student's saved claims.
spec fn is_done(cause: Cause, before: State, after: State, key: StudentKey, at: Moment) -> Bool {
  has_reopened(
    before.on_file(key.0, key.1),
    after.on_file(key.0, key.1),
    at,
    (was, number) => cause.should_reopen(was, number),
  )
}

spec fn Cause.should_reopen(self, filings: Application, number: Int) -> Bool {
  match self {
    :prior_art_changed(was, now) => loses_its_ground(filings, number, was.art, now.art)
    :examiner_removed(id) => filings.ruling(number)?.examiner_id == id
  }
}

// Whether a change to the prior art takes away the ground for a claim's ruling.
pub spec fn loses_its_ground(
  filings: Application,
  number: Int,
  was: PriorArt,
  now: PriorArt,
) -> Bool {
  features = filings.features(number)
  filings.ruling(number) is some(ruling)
    and ((any id in ruling.decision.cited() { now.invention(id) is none })
      or (ruling.decision is :undisclosed and now.client is none)
      or (chart_supports(was, ruling.decision, features)
        and not chart_supports(now, ruling.decision, features)))
}
