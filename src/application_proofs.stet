// What `Application.amend` may leave alone.
part of application

// An amendment can't change which features any other claim includes, unless that rests on it. So a
// ruling that it leaves standing is still about the same features.
pub proof fn other_claims_keep_their_features(
  was: Application,
  now: Application,
  amended: Int,
  number: Int,
) {
  require every n: Int {
    if n != amended { now.claims.get(n)?.wording == was.claims.get(n)?.wording }
  }

  require was.claims.has(amended) and not was.descends(number, amended)
  claim every term: TermId {
    now.features(number).has(term) == was.features(number).has(term)
  }

  prove every base: Int { now.descends(number, base) == was.descends(number, base) } by {
    other_claims_keep_their_bases(was, now, amended, number, base)
  }
}

proof fn other_claims_keep_their_bases(
  was: Application,
  now: Application,
  amended: Int,
  number: Int,
  base: Int,
) {
  decreases max(number, 0)
  require every n: Int {
    if n != amended { now.claims.get(n)?.wording == was.claims.get(n)?.wording }
  }

  require was.claims.has(amended) and not was.descends(number, amended)
  claim now.descends(number, base) == was.descends(number, base)

  if was.claims.get(number)?.wording.builds_on is some(parent) {
    other_claims_keep_their_bases(was, now, amended, parent, base)
  }
}
