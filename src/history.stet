// Each claim's history, which a patent office would call its file wrapper.
import server/backend { Tx, User }
import ./access { Seat }
import ./account
import ./application { Remarks }
import ./cases { ClaimId }
import ./events { Entry, Event }
import ./state { State }
import ./untouched { is_same_change, only_adds_history }

pub fn record(edit db: State, edit tx: Tx, id: ClaimId, take event: Event, remarks: Remarks = "") {
  entry = Entry {
    author_id: id.author_id,
    number: id.number,
    actor_id: tx.user_id,
    at: tx.now,
    event,
    remarks,
  }

  db.add_entry((id.exercise_id, tx.new_id()), entry)
}

pub fn record_on_each(
  edit db: State,
  edit tx: Tx,
  seat: Seat,
  author_id: Str,
  numbers: [Int],
  event: Event,
  remarks: Remarks = "",
) {
  claim only_adds_history(old db, db) and is_same_change(old tx, tx)

  for number in numbers {
    invariant only_adds_history(old db, db) and is_same_change(old tx, tx)

    id = ClaimId { exercise_id: seat.exercise_id, author_id, number }
    record(edit db, edit tx, id, event, remarks: remarks)
  }
}

pub data ShownEntry {
  key id: Text,
  about: ClaimId,
  author: Text,
  actor: Text,
  at: Moment,
  event: Event,
  remarks: Text,
}

fn shown(db: State, exercise_id: Str, id: Str, entry: Entry) -> ShownEntry {
  ShownEntry {
    id,
    about: ClaimId { exercise_id, author_id: entry.author_id, number: entry.number },
    author: account.name_of(db, entry.author_id),
    actor: account.name_of(db, entry.actor_id),
    at: entry.at,
    event: entry.event,
    remarks: entry.remarks,
  }
}

// Consecutive entries of one claim's history, newest first, and how many came before them.
pub data Excerpt { entries: List<ShownEntry>, older_count: Int }

// To go further back, pass the id of the last entry that it gave as `before`.
export query of_claim(user: User, db: State, id: ClaimId, before: Text? = none) -> Excerpt {
  seat = access.seat(db, user, id.exercise_id)
  (found, older_count) = access.claim_history(db, seat, id.author_id, id.number, before)
  Excerpt {
    entries: found.map((entry_id, entry) => shown(db, id.exercise_id, entry_id, entry)),
    older_count,
  }
}

// The latest few entries from all of the exercise's claims.
export query recent(user: User, db: State, exercise_id: Text) -> List<ShownEntry> {
  entries = access.recent_history(db, access.seat(db, user, exercise_id), 8)
  entries.map((entry_id, entry) => shown(db, exercise_id, entry_id, entry))
}
