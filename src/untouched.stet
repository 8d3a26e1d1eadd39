// The proofs of `State.rules` know only what a function with a loop claims, so it uses these to say
// what it leaves alone.
import server/backend { Tx }
import ./state { HistoryKey, State, StudentKey }

pub spec fn keeps_the_rest(exercise_id: Str, before: State, after: State) -> Bool {
  identical(after.names, before.names)
    and identical(after.exercises, before.exercises)
    and identical(after.enrollments, before.enrollments)
    and after.has_same_rivals(before)
    and (every key: StudentKey {
      if key.0 != exercise_id {
        identical(after.applications.row(key), before.applications.row(key))
      }
    })
    and (every key: HistoryKey {
      if before.history.row(key) is not none {
        identical(after.history.row(key), before.history.row(key))
      }
    })
}

pub spec fn only_adds_history(before: State, after: State) -> Bool {
  identical(after.applications, before.applications)
    and identical(after.prior_art, before.prior_art)
    and keeps_the_rest("", before, after)
}

pub spec fn is_same_change(was: Tx, now: Tx) -> Bool {
  now.user_id == was.user_id and now.role == was.role and now.now == was.now
}
