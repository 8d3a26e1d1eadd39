// Which rivals a student's claims catch. None of it is saved, so it goes by things as they stand.
import ../share/chart
import ../share/coverage { Coverage, covered_terms }
import ../share/decision { Decision }
import ../share/prior_art { Invention, PriorArt }
import ../share/terms { TermId, Tree }
import ./application { Application }

// A rival, and the numbers of one student's claims that catch it.
pub data Catch { rival: Invention, by: List<Int> }

pub fn by_claims(coverage: Coverage, filings: Application, rivals: [Invention]) -> List<Catch> {
  claim are_listed(result, coverage.art, filings, rivals)

  counting = filings.claims.keys()
    .filter(number => counts(coverage, filings, number))
    .map(number => (number, filings.features(number)))
  rivals.map(rival => Catch { rival, by: catching(coverage.art.tree, rival, counting) })
}

// Each rival is counted once, however many claims catch it.
pub fn total(coverage: Coverage, filings: Application, rivals: [Invention]) -> Int {
  claim result == number_caught(coverage.art, filings, rivals)

  listed = by_claims(coverage, filings, rivals)
  var caught = 0
  for done, found in listed {
    invariant caught == number_caught(coverage.art, filings, rivals[..done])

    prove found.by.is_empty() == not is_caught(coverage.art, filings, rivals[done])
    if not found.by.is_empty() { caught += 1 }
  }

  caught
}

// Of these claims, each with its number and its features, those that the rival falls within.
fn catching(tree: Tree, rival: Invention, claims: [(Int, List<TermId>)]) -> List<Int> {
  claim every number: Int {
    result.has(number) == (any listed in claims {
      listed.0 == number and chart.all_covered(tree, rival.details.features, listed.1)
    })
  }

  covered = covered_terms(tree, rival.details.features)
  claims.filter(((_, features)) => features.all(term => covered.has(term))).map(it => it.0)
}

// A claim counts while it's allowed, and the chart supports that.
pub fn counts(coverage: Coverage, filings: Application, number: Int) -> Bool {
  claim result == is_sound(coverage.art, filings, number)

  filings.ruling(number)?.decision == :allowed
    and Decision.allowed.is_supported(coverage, filings.features(number))
}

// ## What catching means

pub spec fn is_sound(art: PriorArt, filings: Application, number: Int) -> Bool {
  filings.ruling(number)?.decision == :allowed
    and not chart.is_anticipated(art, filings.features(number))
    and not chart.is_undisclosed(art, filings.features(number))
}

pub spec fn is_caught_by(
  art: PriorArt,
  filings: Application,
  number: Int,
  rival: Invention,
) -> Bool {
  is_sound(art, filings, number)
    and chart.all_covered(art.tree, rival.details.features, filings.features(number))
}

// Each rival is listed in its turn, with just the claims that catch it.
pub spec fn are_listed(
  listed: [Catch],
  art: PriorArt,
  filings: Application,
  rivals: [Invention],
) -> Bool {
  listed.size == rivals.size and every i, rival in rivals {
    listed[i].rival == rival and every number: Int {
      listed[i].by.has(number) == is_caught_by(art, filings, number, rival)
    }
  }
}

spec fn is_caught(art: PriorArt, filings: Application, rival: Invention) -> Bool {
  any number: Int { is_caught_by(art, filings, number, rival) }
}

pub spec fn number_caught(art: PriorArt, filings: Application, rivals: [Invention]) -> Int {
  rivals.count(rival => is_caught(art, filings, rival))
}
