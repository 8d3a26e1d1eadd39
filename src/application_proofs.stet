// The definitions and lemmas that the proofs about an application use.
part of application

// The change rewords nothing, and makes no ruling.
pub spec fn is_harmless(was: Application, now: Application) -> Bool {
  says_the_same(was, now) and is_only_ruled_by(was, now, none) and has_no_stale_ruling(was, now)
}

pub spec fn is_reopened(was: Application, now: Application, numbers: [Int], at: Moment) -> Bool {
  now.claims.size == was.claims.size and every number: Int {
    if was.claims.get(number) is some(filed) {
      now.claims.get(number)
        == if numbers.has(number) and filed.status is not :withdrawn {
          filed.revised(:waiting(at))
        } else {
          filed
        }
    } else {
      not now.claims.has(number)
    }
  }
}

// An amendment can't change which features any other claim includes, unless that rests on it. So a
// ruling that it leaves standing is still about the same features.
pub proof fn other_claims_keep_their_features(
  was: Application,
  now: Application,
  amended: Int,
  number: Int,
) {
  require every n: Int {
    if n != amended { now.claims.get(n)?.wording == was.claims.get(n)?.wording }
  }

  require was.claims.has(amended) and not was.descends(number, amended)
  claim every term: TermId {
    now.features(number).has(term) == was.features(number).has(term)
  }

  prove every base: Int { now.descends(number, base) == was.descends(number, base) } by {
    other_claims_keep_their_bases(was, now, amended, number, base)
  }
}

proof fn other_claims_keep_their_bases(
  was: Application,
  now: Application,
  amended: Int,
  number: Int,
  base: Int,
) {
  decreases max(number, 0)
  require every n: Int {
    if n != amended { now.claims.get(n)?.wording == was.claims.get(n)?.wording }
  }

  require was.claims.has(amended) and not was.descends(number, amended)
  claim now.descends(number, base) == was.descends(number, base)

  if was.claims.get(number)?.wording.builds_on is some(parent) {
    other_claims_keep_their_bases(was, now, amended, parent, base)
  }
}

// An amendment doesn't change which claims rest on the amended one.
proof fn amendment_keeps_its_dependents(
  was: Application,
  now: Application,
  amended: Int,
  number: Int,
) {
  decreases max(number, 0)
  require every n: Int {
    if n != amended { now.claims.get(n)?.wording == was.claims.get(n)?.wording }
  }

  require was.claims.has(amended) and now.claims.has(amended)
  claim now.descends(number, amended) == was.descends(number, amended)

  if was.claims.get(number)?.wording.builds_on is some(parent) {
    amendment_keeps_its_dependents(was, now, amended, parent)
  }
}

// After any change that `State.put_application` accepts, a claim that has a ruling includes the
// same features as it did before.
pub proof fn standing_rulings_keep_their_features(was: Application, now: Application, number: Int) {
  require has_no_stale_ruling(was, now) and keeps_the_record(was, now)
  require now.ruling(number) is not none
  claim every term: TermId {
    now.features(number).has(term) == was.features(number).has(term)
  }

  prove every base: Int { now.descends(number, base) == was.descends(number, base) } by {
    same_wordings_give_the_same_bases(was, now, number, base)
  }
}

proof fn same_wordings_give_the_same_bases(
  was: Application,
  now: Application,
  number: Int,
  base: Int,
) {
  decreases max(number, 0)
  require keeps_the_record(was, now)
  require every n: Int {
    if now.descends(number, n) { now.claims.get(n)?.wording == was.claims.get(n)?.wording }
  }

  claim now.descends(number, base) == was.descends(number, base)

  if now.claims.get(number)?.wording.builds_on is some(parent) {
    same_wordings_give_the_same_bases(was, now, parent, base)
  }
}

pub spec fn is_fit(features: [TermId], tree: Tree) -> Bool {
  every i, term in features {
    tree.has(term) and every j in 0..i { features[j] != term }
  }
}

pub spec fn has_fit_wordings(was: Application, now: Application, tree: Tree) -> Bool {
  every number, filed in now.claims {
    was.claims.get(number)?.wording == filed.wording or is_fit(filed.wording.features, tree)
  }
}

pub spec fn keeps_the_record(was: Application, now: Application) -> Bool {
  every number, filed in was.claims {
    now.claims.has(number) and if filed.status is :withdrawn { now.claims.get(number) == filed }
  }
}

// A claim keeps its revision only if it's withdrawn already, or if nothing but an appeal has
// happened to it and its bases are as they were.
pub spec fn has_new_revisions(was: Application, now: Application) -> Bool {
  every number, filed in was.claims {
    now.claims.get(number) is some(later)
      and later.revision >= filed.revision
      and if later.revision == filed.revision and filed.status is not :withdrawn {
        (every base: Int { if now.descends(number, base) { not is_reworded(was, now, base) } })
          and (later.status == filed.status
            or (was.ruling(number) is some(ruling) and now.ruling(number) == ruling))
      }
  }
}

// Only a rejection is appealed. While it stands, its appeal is made once and then only dismissed.
pub spec fn keeps_appeals(was: Application, now: Application) -> Bool {
  every number, filed in now.claims {
    if filed.status is :ruled(ruling, appeal) and appeal != was.appeal_of(number) {
      was.ruling(number) == ruling and match appeal {
        :not_made => false
        :pending(_) => was.appeal_of(number) is :not_made and ruling.decision is not :allowed
        :dismissed => was.appeal_of(number) is :pending(_)
      }
    }
  }
}
