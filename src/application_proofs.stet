// The definitions and lemmas that the proofs about an application use. The rules that they lead to
// are in application_rules.stet.
part of application

// ## What a method does to the claims

// The change rewords nothing, and makes no ruling.
pub spec fn is_harmless(was: Application, now: Application) -> Bool {
  says_the_same(was, now) and is_only_ruled_by(was, now, none) and has_no_stale_ruling(was, now)
}

pub spec fn is_reopened(was: Application, now: Application, numbers: [Int], at: Moment) -> Bool {
  now.claims.size == was.claims.size and every number: Int {
    if was.claims.get(number) is some(filed) {
      now.claims.get(number)
        == if numbers.has(number) and filed.status is not :withdrawn {
          filed.revised(:waiting(at))
        } else {
          filed
        }
    } else {
      not now.claims.has(number)
    }
  }
}

// Each of these claims was waiting and now has the ruling, and the others are as they were.
pub spec fn is_ruled_on(
  was: Application,
  now: Application,
  numbers: [Int],
  ruling: Ruling,
) -> Bool {
  now.claims.size == was.claims.size and every number: Int {
    if numbers.has(number) {
      was.claims.get(number) is some(filed)
        and filed.status is :waiting(_)
        and now.claims.get(number) == filed.revised(:ruled(ruling, :not_made))
    } else {
      now.claims.get(number) == was.claims.get(number)
    }
  }
}

spec fn has_same_features(was: Application, now: Application, number: Int) -> Bool {
  every term: TermId { now.includes(number, term) == was.includes(number, term) }
}

// The claim has its new wording, and it and each that rests on it has a new revision, unless that's
// withdrawn. The others are as they were.
spec fn is_reworded_to(was: Application, now: Application, number: Int, wording: Wording) -> Bool {
  now.claims.size == was.claims.size and every other: Int {
    if was.claims.get(other) is some(filed)
        and was.descends(other, number)
        and filed.status is not :withdrawn {
      now.claims.get(other) is some(later)
        and later.wording == (if other == number { wording } else { filed.wording })
        and later.revision == filed.revision + 1
    } else {
      now.claims.get(other) == was.claims.get(other)
    }
  }
}

spec fn has_noted_correction(
  was: Application,
  now: Application,
  corrected: Int,
  numbers: [Int],
  at: Moment,
) -> Bool {
  now.claims.size == was.claims.size and every number: Int {
    if was.claims.get(number) is some(filed) {
      now.claims.get(number)
        == if not numbers.has(number) or filed.status is :withdrawn {
          filed
        } else if number == corrected and was.ruling(number)?.decision == :unclear {
          filed.revised(:waiting(at))
        } else {
          filed.revised(filed.status)
        }
    } else {
      not now.claims.has(number)
    }
  }
}

// ## Lemmas

// Rewording a claim doesn't change which claims rest on it.
proof fn rewording_keeps_its_dependents(
  was: Application,
  now: Application,
  amended: Int,
  number: Int,
) {
  decreases max(number, 0)
  require every n: Int {
    if n != amended { now.claims.get(n)?.wording == was.claims.get(n)?.wording }
  }

  require was.claims.has(amended) and now.claims.has(amended)
  claim now.descends(number, amended) == was.descends(number, amended)

  if was.claims.get(number)?.wording.builds_on is some(parent) {
    rewording_keeps_its_dependents(was, now, amended, parent)
  }
}

// Rewording a claim amends just the claims that rest on it, and only if its features change.
proof fn rewording_amends_its_dependents(
  was: Application,
  now: Application,
  number: Int,
  wording: Wording,
) {
  require is_reworded_to(was, now, number, wording)
  require was.claims.get(number) is some(filed)
    and filed.status is not :withdrawn
    and filed.wording != wording
  claim has_new_revisions(was, now)
  claim every other: Int {
    is_amended(was, now, other)
      == (was.descends(other, number) and not has_same_features(was, now, number))
  }

  prove every n: Int { is_reworded(was, now, n) == (n == number) }
  prove every other: Int { now.descends(other, number) == was.descends(other, number) } by {
    rewording_keeps_its_dependents(was, now, number, other)
  }
}

// After any change that `State.put_application` accepts, a claim that has a ruling includes the
// same features as it did before.
pub proof fn standing_rulings_keep_their_features(was: Application, now: Application, number: Int) {
  require has_no_stale_ruling(was, now) and keeps_the_record(was, now)
  require now.ruling(number) is not none
  claim every term: TermId {
    now.features(number).has(term) == was.features(number).has(term)
  }

  unamended_claims_keep_their_features(was, now, number)
}

// Whatever else has changed, a claim keeps its features unless it or one that it rests on has been
// amended.
proof fn unamended_claims_keep_their_features(was: Application, now: Application, number: Int) {
  decreases max(number, 0)
  require keeps_the_record(was, now)
  require now.claims.has(number) and not is_amended(was, now, number)
  claim has_same_features(was, now, number)

  if not is_reworded(was, now, number) {
    includes_its_own_and_its_bases(was, number)
    includes_its_own_and_its_bases(now, number)
    if now.claims.get(number)?.wording.builds_on is some(parent) and now.claims.has(parent) {
      prove every base: Int {
        if now.descends(parent, base) { now.descends(number, base) }
      }

      unamended_claims_keep_their_features(was, now, parent)
    }
  }
}

proof fn includes_its_own_and_its_bases(filings: Application, number: Int) {
  claim if filings.claims.get(number) is some(filed) {
    every term: TermId {
      filings.includes(number, term)
        == (filed.wording.features.has(term)
          or (filed.wording.builds_on is some(parent) and filings.includes(parent, term)))
    }
  }
}

proof fn same_wordings_give_the_same_features(was: Application, now: Application, number: Int) {
  require keeps_the_record(was, now) and every n: Int { not is_reworded(was, now, n) }
  claim has_same_features(was, now, number)

  if now.claims.has(number) { unamended_claims_keep_their_features(was, now, number) }
}
