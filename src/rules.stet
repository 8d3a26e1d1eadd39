// The rules that every change to the saved data has to obey.
part of state

pub State is saved_state.Stored {
  keeps_members = true
  keeps_jobs = true
  staff_role = Role.instructor.rank()  // The lowest rank for an export that takes `Staff`.

  // This runs after every change, whichever mutation, job or sign-up made it. If a rule is broken,
  // nothing is saved. state.tests breaks each one on purpose.
  fn rules(before: State, after: State, edit tx: saved_state.Tx) {
    State {
      names,
      exercises,
      enrollments,
      prior_art,
      applications,
      history,
      history_bytes,
      rivals,
    } = after

    is_instructor = tx.role >= Role.instructor.rank()

    only_own_name = names.all_changes(before.names, (member_id, _, _) => member_id == tx.user_id)
    tx.guard_rule("only an instructor can set someone else's name", only_own_name or is_instructor)

    only_own_exercises = exercises.all_changes(before.exercises, (_, was, now) => {
      is_instructor
        and now?.instructor_id == tx.user_id
        and (was is none or was?.instructor_id == tx.user_id)
    })

    kept_only_own_exercises =
      tx.keeps_rule("only its instructor can create or change an exercise", only_own_exercises)
    proved require kept_only_own_exercises

    only_own_art =
      prior_art.all_changes(before.prior_art, (id, _, _) => after.is_taught_by(id, tx.user_id))
    kept_only_own_art =
      tx.keeps_rule("only the instructor changes the terms and the inventions", only_own_art)
    proved require kept_only_own_art

    joins_or_is_removed = enrollments.all_changes(before.enrollments, (key, _, now) => {
      if now is none { after.is_taught_by(key.0, tx.user_id) } else { key.1 == tx.user_id }
    })

    kept_joins_or_is_removed = tx.keeps_rule(
      "students join by themselves, and only the instructor removes one",
      joins_or_is_removed,
    )
    proved require kept_joins_or_is_removed

    only_open = applications.all_changes(before.applications, (key, _, _) => before.is_open(key.0))
      and prior_art.all_changes(before.prior_art, (id, _, _) => before.is_open(id))
    kept_only_open = tx.keeps_rule(
      "a closed exercise's terms, inventions, claims and rulings don't change",
      only_open,
    )
    proved require kept_only_open

    kept_history = tx.keeps_rule(
      "the history is never edited or removed",
      history.all_old_rows(before.history, _ => false),
    )
    proved require kept_history

    has_room = history_bytes.all_changes(before.history_bytes, (key, _, bytes) => {
      (bytes else 0) <= max_history_bytes or after.is_taught_by(key.0, key.1)
    })

    tx.guard_rule(
      "a student adds only so much to the history",
      has_room,
      message: "You've written as much as one student can in this exercise.",
    )

    guard_claims_and_rulings(before, after, edit tx)

    only_own_rivals = rivals.all_changes(before.rivals, (id, _, _) => {
      after.is_taught_by(id, tx.user_id) and before.is_open(id)
    })

    kept_only_own_rivals =
      tx.keeps_rule("only the instructor of an open exercise changes its rivals", only_own_rivals)
    proved require kept_only_own_rivals

    // An exercise that has been emptied can start afresh, with secret rivals.
    stay_revealed = exercises.all_changes(before.exercises, (id, was, now) => {
      was?.are_rivals_revealed != true
        or now?.are_rivals_revealed == true
        or before.rivals_of(id).products.is_empty()
    })

    kept_revealed = tx.keeps_rule("a rival that has been revealed stays so", stay_revealed)
    proved require kept_revealed

    rivals_fit = rivals.all_changes(before.rivals, (id, _, _) => after.has_rivals_terms(id))
      and prior_art.all_changes(before.prior_art, (id, _, _) => after.has_rivals_terms(id))
    tx.guard_rule("a rival's features are in the tree", rivals_fit)

    ids_are_fresh = prior_art.all_changes(before.prior_art, (id, _, _) => {
      has_fresh_ids(before.prior_art_of(id), after.prior_art_of(id))
    })

    tx.guard_rule("a deleted term's or invention's id isn't used again", ids_are_fresh)
  }
}

// `State.put_application` has its callers prove all of these but the last as well.
fn guard_claims_and_rulings(before: State, after: State, edit tx: saved_state.Tx) {
  only_own_claims = all_application_changes(before, after, (key, was, now) => {
    application.says_the_same(was, now) or (key.1 == tx.user_id and after.enrollments.has(key))
  })

  tx.guard_rule("only its author writes or changes a claim", only_own_claims)

  only_classmates_rule = all_application_changes(before, after, (key, was, now) => {
    is_classmate = key.1 != tx.user_id and after.enrollments.has((key.0, tx.user_id))
    application.is_only_ruled_by(was, now, if is_classmate { tx.user_id } else { none })
  })

  tx.guard_rule(
    "only a classmate of its author rules on a claim, in their own name",
    only_classmates_rule,
  )

  rulings_are_fresh = all_application_changes(
    before,
    after,
    (_, was, now) => application.has_no_stale_ruling(was, now),
  )
  tx.guard_rule("an amendment reopens every ruling that depended on it", rulings_are_fresh)

  // The one exception is a correction, which ends its own claim's rejection as unclear.
  rulings_stand = all_application_changes(before, after, (key, was, now) => {
    application.keeps_other_rulings(was, now) or after.is_taught_by(key.0, tx.user_id)
  })

  tx.guard_rule("only an amendment, a withdrawal or the instructor ends a ruling", rulings_stand)

  appeals_are_proper = all_application_changes(before, after, (key, was, now) => {
    (key.1 == tx.user_id or application.has_no_new_appeal_step(was, now, it => it is :pending(_)))
      and (after.is_taught_by(key.0, tx.user_id)
        or application.has_no_new_appeal_step(was, now, it => it is :dismissed))
  })

  tx.guard_rule(
    "only the author appeals, and only the instructor dismisses an appeal",
    appeals_are_proper,
  )
  tx.guard_rule("a claim's features are in the tree", keeps_claimed_terms(before, after))
}

pub fn State.is_taught_by(self, exercise_id: Str, user_id: Str) -> Bool {
  @exercises.get(exercise_id)?.instructor_id == user_id
}

fn State.is_open(self, exercise_id: Str) -> Bool { @exercises.get(exercise_id)?.is_closed != true }

fn State.has_rivals_terms(self, exercise_id: Str) -> Bool {
  tree = @prior_art_of(exercise_id).tree
  @rivals_of(exercise_id).products.all(rival => rival.details.features.all(term => tree.has(term)))
}

// Tests each application that has changed, given its key, and what it was and is.
fn all_application_changes(
  before: State,
  after: State,
  rule: fn(StudentKey, Application, Application) -> Bool,
) -> Bool {
  after.applications.all_changes(before.applications, (key, was, now) => {
    rule(key, opened(key, was), opened(key, now))
  })
}

fn opened(key: StudentKey, stored: Private<Application>?) -> Application {
  row = stored else return Application {}
  row.read(private_rows.read_as(key.0)) else Application {}
}

fn uses_only(tree: Tree, filings: Application) -> Bool {
  filings.claims.all((_, filed) => filed.wording.features.all(term => tree.has(term)))
}

// A claim's term can be lost by a change to the claim, or by a change to the tree.
fn keeps_claimed_terms(before: State, after: State) -> Bool {
  all_application_changes(
    before,
    after,
    (key, _, now) => uses_only(after.prior_art_of(key.0).tree, now),
  )
    and after.prior_art.all_changes(before.prior_art, (id, _, _) => {
      tree = after.prior_art_of(id).tree
      after.applications.all()
        .under(id)
        .to_list()
        .all(((key, row)) => uses_only(tree, opened(key, row)))
    })
}

// An open form may still hold an old id, which mustn't come to mean something else.
fn has_fresh_ids(was: PriorArt, now: PriorArt) -> Bool {
  was.tree.next_id <= now.tree.next_id
    and was.next_invention_id <= now.next_invention_id
    and now.tree.terms.all((id, _) => was.tree.has(id) or was.tree.next_id <= id < now.tree.next_id)
    and now.inventions.all(it => {
      was.invention(it.id) is not none or was.next_invention_id <= it.id < now.next_invention_id
    })
    and (now.client is none
      or now.client?.id == was.client?.id
      or (now.client is some(it) and was.next_invention_id <= it.id < now.next_invention_id))
}
