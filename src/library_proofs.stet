// What the claims about an instructor's change to the terms or the inventions mean.
part of library

// Whether the change takes away the ground for a claim's ruling.
spec fn loses_its_ground(filings: Application, number: Int, was: PriorArt, now: PriorArt) -> Bool {
  features = filings.features(number)
  filings.ruling(number) is some(ruling)
    and ((any id in ruling.decision.cited() { now.invention(id) is none })
      or (ruling.decision is :undisclosed and now.client is none)
      or (chart_supports(was, ruling.decision, features)
        and not chart_supports(now, ruling.decision, features)))
}

// The claims whose rulings lose their ground are waiting again, and the others are as they were.
spec fn follows(
  before: Application,
  after: Application,
  was: PriorArt,
  now: PriorArt,
  at: Moment,
) -> Bool {
  opaque

  after.claims.size == before.claims.size and every number, filed in before.claims {
    after.claims.get(number)
      == if loses_its_ground(before, number, was, now) {
        filed.revised(:waiting(at))
      } else {
        filed
      }
  }
}

// The same, for one student's saved claims.
spec fn has_followed(
  art: PriorArt,
  before: State,
  after: State,
  key: StudentKey,
  at: Moment,
) -> Bool {
  follows(
    before.on_file(key.0, key.1),
    after.on_file(key.0, key.1),
    before.prior_art_of(key.0),
    art,
    at,
  )
}
