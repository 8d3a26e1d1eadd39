// What an examiner can decide about a claim, and whether the chart bears that out.
import ./chart { all_covered }
import ./coverage { Coverage }
import ./prior_art { InventionId, PriorArt }
import ./terms { TermId }

// Every case but the first is a rejection.
pub type Decision =
  | allowed
  | anticipated(by: InventionId)
  | obvious(first: InventionId, second: InventionId)  // It only combines these two.
  | unclear
  | undisclosed  // The client's invention lacks one of its features.

pub fn Decision.cited(self) -> List<InventionId> {
  match self {
    :anticipated(by) => [by]
    :obvious(first, second) => [first, second]
    :allowed | :unclear | :undisclosed => []
  }
}

pub fn Decision.in_words(self, art: PriorArt) -> Text {
  match self {
    :allowed => "Allowed"
    :anticipated(by) => "Rejected as anticipated by {name(art, by)}"
    :obvious(first, second) => "Rejected as obvious from {name(art, first)} and {name(art, second)}"
    :unclear => "Rejected as unclear"
    :undisclosed => "Rejected as undisclosed"
  }
}

fn name(art: PriorArt, id: InventionId) -> Text {
  art.invention(id)?.details.name else "a deleted invention"
}

// The chart can't say whether a combination is obvious or a claim is clear. So it supports any
// rejection whose cited inventions are there, and have the features between them.
pub fn Decision.is_supported(self, coverage: Coverage, claimed: [TermId]) -> Bool {
  claim result == chart_supports(coverage.art, self, claimed)

  match self {
    :allowed => not coverage.is_undisclosed(claimed) and not coverage.is_anticipated(claimed)
    :undisclosed => coverage.is_undisclosed(claimed)
    :unclear => true
    else => coverage.have_every_feature(@cited(), claimed)
  }
}

// ## What the chart's support means

pub spec fn chart_supports(art: PriorArt, decision: Decision, claimed: [TermId]) -> Bool {
  match decision {
    :allowed => not chart.is_anticipated(art, claimed) and not chart.is_undisclosed(art, claimed)
    :undisclosed => chart.is_undisclosed(art, claimed)
    :anticipated(by) =>
      art.invention(by) is some(cited) and all_covered(art.tree, cited.details.features, claimed)
    :obvious(first, second) => art.invention(first) is some(one)
      and art.invention(second) is some(other)
      and all_covered(art.tree, one.details.features + other.details.features, claimed)
    :unclear => true
  }
}

// An examiner who allows or rejects a claim by what's on their screen is never marked as going
// against the chart, and one who ignores them always is.
pub proof fn support_agrees_with_the_columns(
  coverage: Coverage,
  claimed: [TermId],
  id: InventionId,
) {
  spec lacks_a_feature = chart.disclosure(coverage.art, claimed)?.lacking.is_empty() == false
  claim Decision.allowed.is_supported(coverage, claimed)
    == (chart.columns(coverage.art, claimed).all(column => not column.has_every_feature())
      and not lacks_a_feature)
  claim Decision.undisclosed.is_supported(coverage, claimed) == lacks_a_feature
  claim Decision.anticipated(id).is_supported(coverage, claimed)
    == (coverage.art.invention(id) is some(cited)
      and chart.column(coverage.art.tree, cited, claimed).has_every_feature())
}

// The chart never supports both allowing a claim and rejecting it as anticipated.
pub proof fn support_takes_one_side(coverage: Coverage, claimed: [TermId], id: InventionId) {
  claim not (Decision.allowed.is_supported(coverage, claimed)
    and Decision.anticipated(id).is_supported(coverage, claimed))
}

// The chart never supports allowing a claim to something that the client hasn't invented.
pub proof fn no_support_for_allowing_the_undisclosed(
  coverage: Coverage,
  claimed: [TermId],
  wanted: TermId,
) {
  claim if coverage.art.client is some(client)
      and claimed.has(wanted)
      and Decision.allowed.is_supported(coverage, claimed) {
    any feature in client.details.features { coverage.art.tree.is_kind_of(feature, wanted) }
  }
}
