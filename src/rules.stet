// The tests that `State.rules` makes of a change to a student's claims.
part of state

// Tests each application that has changed, given its key, and what it was and is.
fn all_application_changes(
  before: State,
  after: State,
  rule: fn(StudentKey, Application, Application) -> Bool,
) -> Bool {
  after.applications.all_changes(before.applications, (key, was, now) => {
    rule(key, opened(key, was), opened(key, now))
  })
}

fn opened(key: StudentKey, stored: Private<Application>?) -> Application {
  row = stored else return Application {}
  row.read(private_rows.read_as(key.0)) else Application {}
}

// Whether the same claims are there, say the same things, and are still withdrawn or not.
fn says_the_same(was: Application, now: Application) -> Bool {
  was.claims.size == now.claims.size and now.claims.all((number, filed) => {
    was.claims.get(number) is some(earlier)
      and earlier.wording == filed.wording
      and (earlier.status is :withdrawn) == (filed.status is :withdrawn)
  })
}

fn all_new_rulings(was: Application, now: Application, rule: fn(Ruling) -> Bool) -> Bool {
  now.claims.all((number, filed) => {
    :ruled(ruling, _) = filed.status else return true
    was.ruling(number) == ruling or rule(ruling)
  })
}

// Whether this claim has been reworded, or any that it rests on.
fn is_amended(was: Application, now: Application, number: Int) -> Bool {
  now.claims.any(
    (base, filed) => was.claims.get(base)?.wording != filed.wording and now.rests_on(number, base)
  )
}

fn has_no_stale_ruling(was: Application, now: Application) -> Bool {
  now.claims.all(
    (number, filed) => filed.status is not :ruled(_, _) or not is_amended(was, now, number)
  )
}

// Whether each ruling is still there, unless its claim has been amended or withdrawn.
fn keeps_other_rulings(was: Application, now: Application) -> Bool {
  was.claims.all((number, filed) => {
    :ruled(ruling, _) = filed.status else return true
    now.ruling(number) == ruling
      or now.claims.get(number)?.status is some(:withdrawn)
      or is_amended(was, now, number)
  })
}

fn has_no_new_appeal_step(was: Application, now: Application, is_step: fn(Appeal) -> Bool) -> Bool {
  now.claims.all((number, _) => {
    now.appeal_of(number) == was.appeal_of(number) or not is_step(now.appeal_of(number))
  })
}

fn uses_only(tree: Tree, filings: Application) -> Bool {
  filings.claims.all((_, filed) => filed.wording.features.all(term => tree.has(term)))
}

// A claim's term can be lost by a change to the claim, or by a change to the tree.
fn keeps_claimed_terms(before: State, after: State) -> Bool {
  all_application_changes(
    before,
    after,
    (key, _, now) => uses_only(after.prior_art_of(key.0).tree, now),
  )
    and after.prior_art.all_changes(before.prior_art, (id, _, _) => {
      tree = after.prior_art_of(id).tree
      after.applications.all()
        .under(id)
        .to_list()
        .all(((key, row)) => uses_only(tree, opened(key, row)))
    })
}
