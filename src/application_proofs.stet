// The definitions and lemmas that the proofs about an application use.
part of application

// The change rewords nothing, and makes no ruling.
pub spec fn is_harmless(was: Application, now: Application) -> Bool {
  says_the_same(was, now) and is_only_ruled_by(was, now, none) and has_no_stale_ruling(was, now)
}

pub spec fn is_reopened(was: Application, now: Application, numbers: [Int], at: Moment) -> Bool {
  now.claims.size == was.claims.size and every number: Int {
    if was.claims.get(number) is some(filed) {
      now.claims.get(number)
        == if numbers.has(number) and filed.status is not :withdrawn {
          filed.revised(:waiting(at))
        } else {
          filed
        }
    } else {
      not now.claims.has(number)
    }
  }
}

// Each of these claims was waiting and now has the ruling, and the others are as they were.
pub spec fn is_ruled_on(
  was: Application,
  now: Application,
  numbers: [Int],
  ruling: Ruling,
) -> Bool {
  now.claims.size == was.claims.size and every number: Int {
    if numbers.has(number) {
      was.claims.get(number) is some(filed)
        and filed.status is :waiting(_)
        and now.claims.get(number) == filed.revised(:ruled(ruling, :not_made))
    } else {
      now.claims.get(number) == was.claims.get(number)
    }
  }
}

spec fn has_same_features(was: Application, now: Application, number: Int) -> Bool {
  every term: TermId { now.includes(number, term) == was.includes(number, term) }
}

// The claim has its new wording, and it and each that rests on it has a new revision, unless that's
// withdrawn. The others are as they were.
spec fn is_reworded_to(was: Application, now: Application, number: Int, wording: Wording) -> Bool {
  now.claims.size == was.claims.size and every other: Int {
    if was.claims.get(other) is some(filed)
        and was.descends(other, number)
        and filed.status is not :withdrawn {
      now.claims.get(other) is some(later)
        and later.wording == (if other == number { wording } else { filed.wording })
        and later.revision == filed.revision + 1
    } else {
      now.claims.get(other) == was.claims.get(other)
    }
  }
}

spec fn has_noted_correction(
  was: Application,
  now: Application,
  corrected: Int,
  numbers: [Int],
  at: Moment,
) -> Bool {
  now.claims.size == was.claims.size and every number: Int {
    if was.claims.get(number) is some(filed) {
      now.claims.get(number)
        == if not numbers.has(number) or filed.status is :withdrawn {
          filed
        } else if number == corrected and was.ruling(number)?.decision == :unclear {
          filed.revised(:waiting(at))
        } else {
          filed.revised(filed.status)
        }
    } else {
      not now.claims.has(number)
    }
  }
}

// An amendment can't change which features any other claim includes, unless that rests on it. So a
// ruling that it leaves standing is still about the same features.
pub proof fn other_claims_keep_their_features(
  was: Application,
  now: Application,
  amended: Int,
  number: Int,
) {
  require every n: Int {
    if n != amended { now.claims.get(n)?.wording == was.claims.get(n)?.wording }
  }

  require was.claims.has(amended) and not was.descends(number, amended)
  claim every term: TermId {
    now.features(number).has(term) == was.features(number).has(term)
  }

  prove every base: Int { now.descends(number, base) == was.descends(number, base) } by {
    other_claims_keep_their_bases(was, now, amended, number, base)
  }
}

proof fn other_claims_keep_their_bases(
  was: Application,
  now: Application,
  amended: Int,
  number: Int,
  base: Int,
) {
  decreases max(number, 0)
  require every n: Int {
    if n != amended { now.claims.get(n)?.wording == was.claims.get(n)?.wording }
  }

  require was.claims.has(amended) and not was.descends(number, amended)
  claim now.descends(number, base) == was.descends(number, base)

  if was.claims.get(number)?.wording.builds_on is some(parent) {
    other_claims_keep_their_bases(was, now, amended, parent, base)
  }
}

// Rewording a claim doesn't change which claims rest on it.
proof fn rewording_keeps_its_dependents(
  was: Application,
  now: Application,
  amended: Int,
  number: Int,
) {
  decreases max(number, 0)
  require every n: Int {
    if n != amended { now.claims.get(n)?.wording == was.claims.get(n)?.wording }
  }

  require was.claims.has(amended) and now.claims.has(amended)
  claim now.descends(number, amended) == was.descends(number, amended)

  if was.claims.get(number)?.wording.builds_on is some(parent) {
    rewording_keeps_its_dependents(was, now, amended, parent)
  }
}

// Rewording a claim amends just the claims that rest on it, and only if its features change.
proof fn rewording_amends_its_dependents(
  was: Application,
  now: Application,
  number: Int,
  wording: Wording,
) {
  require is_reworded_to(was, now, number, wording)
  require was.claims.get(number) is some(filed)
    and filed.status is not :withdrawn
    and filed.wording != wording
  claim has_new_revisions(was, now)
  claim every other: Int {
    is_amended(was, now, other)
      == (was.descends(other, number) and not has_same_features(was, now, number))
  }

  prove every n: Int { is_reworded(was, now, n) == (n == number) }
  prove every other: Int { now.descends(other, number) == was.descends(other, number) } by {
    rewording_keeps_its_dependents(was, now, number, other)
  }
}

// After any change that `State.put_application` accepts, a claim that has a ruling includes the
// same features as it did before.
pub proof fn standing_rulings_keep_their_features(was: Application, now: Application, number: Int) {
  require has_no_stale_ruling(was, now) and keeps_the_record(was, now)
  require now.ruling(number) is not none
  claim every term: TermId {
    now.features(number).has(term) == was.features(number).has(term)
  }

  unamended_claims_keep_their_features(was, now, number)
}

proof fn unamended_claims_keep_their_features(was: Application, now: Application, number: Int) {
  decreases max(number, 0)
  require keeps_the_record(was, now)
  require now.claims.has(number) and not is_amended(was, now, number)
  claim has_same_features(was, now, number)

  if not is_reworded(was, now, number) {
    includes_its_own_and_its_bases(was, number)
    includes_its_own_and_its_bases(now, number)
    if now.claims.get(number)?.wording.builds_on is some(parent) and now.claims.has(parent) {
      prove every base: Int {
        if now.descends(parent, base) { now.descends(number, base) }
      }

      unamended_claims_keep_their_features(was, now, parent)
    }
  }
}

proof fn includes_its_own_and_its_bases(filings: Application, number: Int) {
  claim if filings.claims.get(number) is some(filed) {
    every term: TermId {
      filings.includes(number, term)
        == (filed.wording.features.has(term)
          or (filed.wording.builds_on is some(parent) and filings.includes(parent, term)))
    }
  }
}

proof fn same_wordings_give_the_same_features(was: Application, now: Application, number: Int) {
  require keeps_the_record(was, now) and every n: Int { not is_reworded(was, now, n) }
  claim has_same_features(was, now, number)

  if now.claims.has(number) { unamended_claims_keep_their_features(was, now, number) }
}

pub spec fn is_fit(features: [TermId], tree: Tree) -> Bool {
  every i, term in features {
    tree.has(term) and every j in 0..i { features[j] != term }
  }
}

pub spec fn has_fit_wordings(was: Application, now: Application, tree: Tree) -> Bool {
  every number, filed in now.claims {
    was.claims.get(number)?.wording == filed.wording or is_fit(filed.wording.features, tree)
  }
}

pub spec fn keeps_the_record(was: Application, now: Application) -> Bool {
  every number, filed in was.claims {
    now.claims.has(number) and if filed.status is :withdrawn { now.claims.get(number) == filed }
  }
}

// A claim keeps its revision only if it's withdrawn already, or if nothing but an appeal has
// happened to it and its bases are as they were.
pub spec fn has_new_revisions(was: Application, now: Application) -> Bool {
  every number, filed in was.claims {
    now.claims.get(number) is some(later)
      and later.revision >= filed.revision
      and if later.revision == filed.revision and filed.status is not :withdrawn {
        (every base: Int {
          if now.descends(number, base) { not is_reworded(was, now, base) }
        })
          and (later.status == filed.status
            or (was.ruling(number) is some(ruling) and now.ruling(number) == ruling))
      }
  }
}

// Only a rejection is appealed. While it stands, its appeal is made once and then only dismissed.
pub spec fn keeps_appeals(was: Application, now: Application) -> Bool {
  every number, filed in now.claims {
    if filed.status is :ruled(ruling, appeal) and appeal != was.appeal_of(number) {
      was.ruling(number) == ruling and match appeal {
        :not_made => false
        :pending(_) => was.appeal_of(number) is :not_made and ruling.decision is not :allowed
        :dismissed => was.appeal_of(number) is :pending(_)
      }
    }
  }
}
