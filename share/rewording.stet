// What tells a correction from an amendment, for the server and for the form that warns of each.
import ./decision { Decision }
import ./terms { TermId }

// Neither their order nor a repeat matters.
pub fn are_same_features(was: [TermId], now: [TermId]) -> Bool {
  claim result == (every term: TermId { was.has(term) == now.has(term) })

  (earlier, later) = (Set.of(was), Set.of(now))
  was.all(term => later.has(term)) and now.all(term => earlier.has(term))
}

// Whether a correction of a claim reopens this decision on it.
pub fn is_answered_by_wording(decision: Decision) -> Bool { decision is :unclear }
