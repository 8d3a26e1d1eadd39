// The claims that an examiner can allow together with one that they build on.
import ../share/coverage { Coverage }
import ../share/decision { Decision, chart_supports }
import ../share/prior_art { PriorArt }
import ../share/terms { TermId }
import ./application { Application, Wording }
import ./cases

// Its revision goes up when a claim in between is reworded too, whether or not that one is listed.
pub data NarrowerClaim { key number: Int, wording: Wording, revision: Int }

// This isn't part of the Case, or a change to one of these would stop a ruling on their base alone.
pub data Narrower {
  claims: List<NarrowerClaim> = [],
  term_names: List<(TermId, Text)> = [],  // Of each feature that they include.
}

// Each waiting claim that builds on `base`, however far down, and that the chart supports allowing.
pub fn to_allow_together(coverage: Coverage, filings: Application, base: Int) -> Narrower {
  claim result.is_current(coverage.art, filings, base)

  found =
    filings.claims.keys().filter(number => can_allow_together(coverage, filings, number, base))
  prove every number: Int {
    found.has(number) == is_allowable_together(coverage.art, filings, number, base)
  }

  claims = found.map(number => listed(filings, number))
  prove every shown in claims { found.has(shown.number) }
  prove every number in found {
    any shown in claims { shown.number == number }
  }

  included = found.flat_map(number => filings.features(number))
  prove every number in found {
    every term in filings.features(number) { included.has(term) }
  }

  Narrower { claims, term_names: cases.named(coverage.art.tree, included) }
}

pub fn numbers(together: Narrower?) -> List<Int> { together?.claims.map(it => it.number) else [] }

fn can_allow_together(coverage: Coverage, filings: Application, number: Int, base: Int) -> Bool {
  claim result == is_allowable_together(coverage.art, filings, number, base)

  number != base
    and filings.claims.get(number)?.status is some(:waiting(_))
    and filings.rests_on(number, base)
    and Decision.allowed.is_supported(coverage, filings.features(number))
}

fn listed(filings: Application, number: Int) -> NarrowerClaim {
  claim result.number == number
    and filings.claims.get(number)?.wording == result.wording
    and filings.claims.get(number)?.revision == result.revision

  filed = filings.claims.get(number) else panic("only a saved claim is listed")
  NarrowerClaim { number, wording: filed.wording, revision: filed.revision }
}

// ## What the list means

spec fn is_allowable_together(art: PriorArt, filings: Application, number: Int, base: Int) -> Bool {
  number != base
    and filings.descends(number, base)
    and filings.claims.get(number)?.status is some(:waiting(_))
    and chart_supports(art, :allowed, filings.features(number))
}

// Whether this lists just the claims that could be allowed with `base`, each as it's saved.
pub spec fn Narrower.is_current(self, art: PriorArt, filings: Application, base: Int) -> Bool {
  (every number: Int {
    (any shown in @claims { shown.number == number })
      == is_allowable_together(art, filings, number, base)
  })
    and every shown in @claims {
      filings.claims.get(shown.number) is some(filed)
        and filed.wording == shown.wording
        and filed.revision == shown.revision
        and every term in filings.features(shown.number) {
          @term_names.has((term, art.tree.name(term)))
        }
    }
}
