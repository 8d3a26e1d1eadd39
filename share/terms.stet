// The tree of terms. Each term is a kind of its parent, as a screw is a kind of fastener.

pub const max_terms = 500
pub const max_levels = 12

pub type TermId = Int

pub type TermName = Text
  where not it.is_blank() and it.char_count() <= 60, "A term has 1 to 60 characters."

// `level` is 0 for a term that has no parent.
pub data Term { name: TermName, parent: TermId?, level: Int where 0 <= it < max_levels }

// Every term is one level below its parent, so none can be a kind of itself.
pub data Tree { terms: Map<TermId, Term> = Map(), next_id: TermId = 1 }
  where terms.all((_, term) => term.level == level_under(terms, term.parent))

// The level for a child of `parent`, which is none if there's no such term.
pub fn level_under(terms: Map<TermId, Term>, parent: TermId?) -> Int? {
  id = parent else return 0
  (try terms.get(id)).level + 1
}

pub fn Tree.has(self, id: TermId) -> Bool { @terms.has(id) }

// A screen can be a moment behind, and still hold the id of a term that has gone.
pub fn Tree.name(self, id: TermId) -> Text { @terms.get(id)?.name else "(deleted term)" }

// Whether a product's feature covers a claimed one.
pub fn Tree.covers(self, feature: TermId, claimed: TermId) -> Bool {
  claim result == @is_kind_of(feature, claimed)
  claim terminates

  var id = feature
  while @terms.get(id) is some(term) {
    decreases @level(id)
    invariant @is_kind_of(id, claimed) == @is_kind_of(feature, claimed)

    if id == claimed { return true }
    id = term.parent else return false
  }

  false
}

// The ids from the most general term down to this one.
pub fn Tree.path(self, id: TermId) -> List<TermId> {
  claim every general: TermId { result.has(general) == @is_kind_of(id, general) }

  term = @terms.get(id) else return []
  parent = term.parent else return [id]

  // allow(may-not-terminate): each step goes up a level, and there are at most 12.
  @path(parent) + [id]
}

// Every id, with each term before its kinds, and those in alphabetical order.
pub fn Tree.in_order(self) -> List<TermId> {
  @terms.keys().sorted_by(id => @path(id).map(step => @name(step).lower_ascii()))
}

// ## What covering means

pub spec fn Tree.is_kind_of(self, specific: TermId, general: TermId) -> Bool {
  decreases @level(specific)

  @terms.get(specific) is some(term)
    and (specific == general or (term.parent is some(parent) and @is_kind_of(parent, general)))
}

spec fn Tree.level(self, id: TermId) -> Int { @terms.get(id)?.level else 0 }

// A term covers itself and its parent.
pub proof fn specific_covers_general(tree: Tree, id: TermId) {
  claim if tree.terms.get(id) is some(term) {
    tree.covers(id, id) and (if term.parent is some(parent) { tree.covers(id, parent) })
  }
}

// A wood screw covers a screw, which covers a fastener, so a wood screw covers a fastener.
pub proof fn covering_carries_up(tree: Tree, low: TermId, middle: TermId, high: TermId) {
  decreases tree.level(low)
  claim if tree.is_kind_of(low, middle) and tree.is_kind_of(middle, high) {
    tree.is_kind_of(low, high)
  }

  if tree.terms.get(low)?.parent is some(parent) { covering_carries_up(tree, parent, middle, high) }
}

// Of two different terms, at most one covers the other.
pub proof fn general_never_covers_specific(tree: Tree, specific: TermId, general: TermId) {
  claim if specific != general and tree.covers(specific, general) {
    not tree.covers(general, specific)
  }

  covers_only_higher_terms(tree, specific, general)
  covers_only_higher_terms(tree, general, specific)
}

// So a screw doesn't cover a rivet either, which is beside it.
pub proof fn covers_only_higher_terms(tree: Tree, low: TermId, high: TermId) {
  decreases tree.level(low)
  claim if low != high and tree.is_kind_of(low, high) { tree.level(high) < tree.level(low) }

  if tree.terms.get(low)?.parent is some(parent) { covers_only_higher_terms(tree, parent, high) }
}
