// What an examiner can decide about a claim, and whether the chart bears that out.
import ./prior_art { InventionId, PriorArt }
import ./search { Search }
import ./terms { TermId }

// Every case but the first is a rejection.
pub type Decision =
  | allowed
  | anticipated(by: InventionId)
  | obvious(first: InventionId, second: InventionId)  // It only combines these two.
  | unclear

pub fn Decision.cited(self) -> List<InventionId> {
  match self {
    :anticipated(by) => [by]
    :obvious(first, second) => [first, second]
    :allowed | :unclear => []
  }
}

pub fn Decision.in_words(self, art: PriorArt) -> Text {
  match self {
    :allowed => "Allowed"
    :anticipated(by) => "Rejected as anticipated by {name(art, by)}"
    :obvious(first, second) => "Rejected as obvious from {name(art, first)} and {name(art, second)}"
    :unclear => "Rejected as unclear"
  }
}

fn name(art: PriorArt, id: InventionId) -> Text {
  art.invention(id)?.details.name else "a deleted invention"
}

// The chart can't say whether a combination is obvious or a claim is clear. So it supports any
// rejection whose cited inventions are there, and have the features between them.
pub fn Decision.is_supported(self, found: Search, claimed: [TermId]) -> Bool {
  match self {
    :allowed => not found.is_anticipated(claimed)
    :unclear => true
    else => found.have_every_feature(@cited(), claimed)
  }
}
