// What `State.rules` tests when an application changes.
part of application

// Whether the same claims are there, say the same things, and are still withdrawn or not.
pub fn says_the_same(was: Application, now: Application) -> Bool {
  was.claims.size == now.claims.size and now.claims.all((number, filed) => {
    was.claims.get(number) is some(earlier)
      and earlier.wording == filed.wording
      and (earlier.status is :withdrawn) == (filed.status is :withdrawn)
  })
}

// Whether each ruling that's new is in this examiner's name. With none, there may be no new ruling.
pub fn is_only_ruled_by(was: Application, now: Application, examiner_id: Str?) -> Bool {
  now.claims.all((number, _) => {
    ruling = now.ruling(number) else return true
    was.ruling(number) == ruling or ruling.examiner_id == examiner_id
  })
}

// Whether this claim has been reworded, or any that it rests on.
fn is_amended(was: Application, now: Application, number: Int) -> Bool {
  now.claims.any(
    (base, filed) => was.claims.get(base)?.wording != filed.wording and now.rests_on(number, base)
  )
}

pub fn has_no_stale_ruling(was: Application, now: Application) -> Bool {
  now.claims.all(
    (number, filed) => filed.status is not :ruled(_, _) or not is_amended(was, now, number)
  )
}

// Whether each ruling is still there, unless its claim has been amended or withdrawn.
pub fn keeps_other_rulings(was: Application, now: Application) -> Bool {
  was.claims.all((number, filed) => {
    :ruled(ruling, _) = filed.status else return true
    now.ruling(number) == ruling
      or now.claims.get(number)?.status is some(:withdrawn)
      or is_amended(was, now, number)
  })
}

pub fn has_no_new_appeal_step(
  was: Application,
  now: Application,
  is_step: fn(Appeal) -> Bool,
) -> Bool {
  now.claims.all((number, _) => {
    now.appeal_of(number) == was.appeal_of(number) or not is_step(now.appeal_of(number))
  })
}
