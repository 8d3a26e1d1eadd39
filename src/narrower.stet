// The claims that an examiner can allow together with one that they build on.
import ../share/decision { Decision }
import ../share/search { Search }
import ../share/terms { TermId }
import ./application { Application, Wording }
import ./cases

// Its revision goes up when a claim in between is reworded too, whether or not that one is listed.
pub data NarrowerClaim { key number: Int, wording: Wording, revision: Int }

// This isn't part of the Case, or a change to one of these would stop a ruling on their base alone.
pub data Narrower {
  claims: List<NarrowerClaim> = [],
  term_names: List<(TermId, Text)> = [],  // Of each feature that they include.
}

// Each waiting claim that builds on `base`, however far down, and that the chart supports allowing.
pub fn than(search: Search, filings: Application, base: Int) -> Narrower {
  numbers = filings.claims.keys().filter(number => can_follow(search, filings, number, base))
  Narrower {
    claims: numbers.map(number => listed(filings, number)),
    term_names: cases.named(search.art.tree, numbers.flat_map(number => filings.features(number))),
  }
}

fn can_follow(search: Search, filings: Application, number: Int, base: Int) -> Bool {
  number != base
    and filings.claims.get(number)?.status is some(:waiting(_))
    and filings.rests_on(number, base)
    and Decision.allowed.is_supported(search, filings.features(number))
}

fn listed(filings: Application, number: Int) -> NarrowerClaim {
  filed = filings.get(number)
  NarrowerClaim { number, wording: filed.wording, revision: filed.revision }
}
