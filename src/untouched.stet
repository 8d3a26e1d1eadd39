// What a function leaves alone, for its claims and its loops' invariants.
//
// Every mutation is proved to keep `State.rules`. All that this proof knows about a loop is what's
// claimed of it. So a function that changes the state in a loop has to claim what it doesn't change
// too, or the proof would have to allow for any change at all.
import server/backend { Tx }
import ./state { HistoryKey, State, StudentKey }

pub spec fn only_adds_history(before: State, after: State) -> Bool {
  identical(after.applications, before.applications)
    and identical(after.prior_art, before.prior_art)
    and keeps_the_rest(before, after)
}

// It may change this exercise's claims and add to the history, and does nothing else.
pub spec fn only_changes_claims(exercise_id: Str, before: State, after: State) -> Bool {
  keeps_other_exercises_claims(exercise_id, before, after)
    and identical(after.prior_art, before.prior_art)
    and keeps_the_rest(before, after)
}

pub spec fn keeps_other_exercises_claims(exercise_id: Str, before: State, after: State) -> Bool {
  every key: StudentKey {
    if key.0 != exercise_id {
      identical(after.applications.row(key), before.applications.row(key))
    }
  }
}

// Nothing has changed but the claims and the prior art, except that the history may have grown.
pub spec fn keeps_the_rest(before: State, after: State) -> Bool {
  identical(after.names, before.names)
    and identical(after.exercises, before.exercises)
    and identical(after.enrollments, before.enrollments)
    and after.has_same_rivals(before)
    and every key: HistoryKey {
      if before.history.row(key) is not none {
        identical(after.history.row(key), before.history.row(key))
      }
    }
}

// Taking a new id edits the Tx, but not who is acting or when.
pub spec fn is_same_change(was: Tx, now: Tx) -> Bool {
  now.user_id == was.user_id and now.role == was.role and now.now == was.now
}
