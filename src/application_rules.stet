// The rules that `State.put_application` demands of every change to an application.
part of application

// ## Rules that are proved, and that `State.rules` also tests on every change

// Whether the same claims are there, say the same things, and are still withdrawn or not.
pub fn says_the_same(was: Application, now: Application) -> Bool {
  was.claims.size == now.claims.size and now.claims.all((number, filed) => {
    was.claims.get(number) is some(earlier)
      and earlier.wording == filed.wording
      and (earlier.status is :withdrawn) == (filed.status is :withdrawn)
  })
}

// Whether each ruling that's new is in this examiner's name. With none, there may be no new ruling.
pub fn is_only_ruled_by(was: Application, now: Application, examiner_id: Str?) -> Bool {
  now.claims.all((number, _) => {
    ruling = now.ruling(number) else return true
    was.ruling(number) == ruling or ruling.examiner_id == examiner_id
  })
}

fn is_reworded(was: Application, now: Application, number: Int) -> Bool {
  was.claims.get(number)?.wording != now.claims.get(number)?.wording
}

// Whether this claim, or any that it rests on, has been reworded to include other features.
fn is_amended(was: Application, now: Application, number: Int) -> Bool {
  now.claims.any((base, _) => {
    is_reworded(was, now, base)
      and now.rests_on(number, base)
      and not (loses_no_feature(was, now, base) and loses_no_feature(now, was, base))
  })
}

// This builds no list, as `features` does, so the prover knows that it returns.
fn loses_no_feature(was: Application, now: Application, number: Int) -> Bool {
  claim result == (every term: TermId {
    if was.includes(number, term) { now.includes(number, term) }
  })

  was.claims.all((base, filed) => {
    not was.rests_on(number, base) or filed.wording.features.all(term => now.includes(number, term))
  })
}

fn Application.includes(self, number: Int, term: TermId) -> Bool {
  @claims.any((base, filed) => filed.wording.features.has(term) and @rests_on(number, base))
}

// Whether every claim that has been amended, or rests on one that has, is without a ruling.
pub fn has_no_stale_ruling(was: Application, now: Application) -> Bool {
  now.claims.all(
    (number, filed) => filed.status is not :ruled(_, _) or not is_amended(was, now, number)
  )
}

// Whether each ruling is still there, unless its claim has been amended or withdrawn, or it's a
// rejection as unclear and that claim itself has new words.
pub fn keeps_other_rulings(was: Application, now: Application) -> Bool {
  was.claims.all((number, filed) => {
    :ruled(ruling, _) = filed.status else return true
    now.ruling(number) == ruling
      or now.claims.get(number)?.status is some(:withdrawn)
      or is_amended(was, now, number)
      or (ruling.decision is :unclear and is_reworded(was, now, number))
  })
}

// Whether no claim's appeal has just reached a stage that `is_step` picks.
pub fn has_no_new_appeal_step(
  was: Application,
  now: Application,
  is_step: fn(Appeal) -> Bool,
) -> Bool {
  now.claims.all((number, _) => {
    now.appeal_of(number) == was.appeal_of(number) or not is_step(now.appeal_of(number))
  })
}

// ## Rules that are only proved

// Each feature is in the tree, and is listed once.
pub spec fn is_fit(features: [TermId], tree: Tree) -> Bool {
  every i, term in features {
    tree.has(term) and every j in 0..i { features[j] != term }
  }
}

// Each claim that's new or reworded lists features that can be charted.
pub spec fn has_fit_wordings(was: Application, now: Application, tree: Tree) -> Bool {
  every number, filed in now.claims {
    was.claims.get(number)?.wording == filed.wording or is_fit(filed.wording.features, tree)
  }
}

// No claim is erased, and a withdrawn one never changes again.
pub spec fn keeps_the_record(was: Application, now: Application) -> Bool {
  every number, filed in was.claims {
    now.claims.has(number) and if filed.status is :withdrawn { now.claims.get(number) == filed }
  }
}

// A claim keeps its revision only if it's withdrawn already, or if nothing but an appeal has
// happened to it and its bases are as they were.
pub spec fn has_new_revisions(was: Application, now: Application) -> Bool {
  every number, filed in was.claims {
    now.claims.get(number) is some(later)
      and later.revision >= filed.revision
      and if later.revision == filed.revision and filed.status is not :withdrawn {
        (every base: Int {
          if now.descends(number, base) { not is_reworded(was, now, base) }
        })
          and (later.status == filed.status
            or (was.ruling(number) is some(ruling) and now.ruling(number) == ruling))
      }
  }
}

// Only a rejection is appealed. While it stands, its appeal is made once and then only dismissed.
pub spec fn keeps_appeals(was: Application, now: Application) -> Bool {
  every number, filed in now.claims {
    if filed.status is :ruled(ruling, appeal) and appeal != was.appeal_of(number) {
      was.ruling(number) == ruling and match appeal {
        :not_made => false
        :pending(_) => was.appeal_of(number) is :not_made and ruling.decision is not :allowed
        :dismissed => was.appeal_of(number) is :pending(_)
      }
    }
  }
}
