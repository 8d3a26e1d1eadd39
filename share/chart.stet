// Compares a claim with products, feature by feature. A product is an earlier invention, the
// client's invention or a rival.
import ./prior_art { Invention, PriorArt }
import ./terms { TermId, Tree }

// What one product has for one claimed feature.
pub type Cell =
  | covered(by: TermId)
  | too_general(nearest: TermId)  // It has "fastener", say, where the claim has "screw".
  | missing

// The product's feature that the cell shows.
pub fn Cell.term(self) -> TermId? {
  match self {
    :covered(term) | :too_general(term) => term
    :missing => none
  }
}

// One product, with a cell for each of the claim's features.
pub data Column { invention: Invention, cells: List<Cell> }

pub fn cell(tree: Tree, features: [TermId], claimed: TermId) -> Cell {
  claim (result is :covered(_)) == (any feature in features { tree.is_kind_of(feature, claimed) })
  claim if result is :covered(by) { features.has(by) and tree.is_kind_of(by, claimed) }

  if features.first_where(feature => tree.covers(feature, claimed)) is some(by) {
    return :covered(by)
  }

  if features.first_where(feature => tree.covers(claimed, feature)) is some(nearest) {
    return :too_general(nearest)
  }

  :missing
}

pub fn column(tree: Tree, product: Invention, claimed: [TermId]) -> Column {
  claim result.invention == product
  claim result.has_every_feature() == all_covered(tree, product.details.features, claimed)

  // Each tick is in its own feature's row.
  claim result.cells.size == claimed.size and every row, wanted in claimed {
    (result.cells[row] is :covered(_))
      == (any feature in product.details.features { tree.is_kind_of(feature, wanted) })
  }

  Column {
    invention: product,
    cells: claimed.map(feature => cell(tree, product.details.features, feature)),
  }
}

// An earlier invention that has every feature anticipates the claim, and a rival that does falls
// within it.
pub fn Column.has_every_feature(self) -> Bool { @cells.all(it => it is :covered(_)) }

pub fn Column.covered_count(self) -> Int { @cells.count(it => it is :covered(_)) }

// A column for each earlier invention.
pub fn columns(art: PriorArt, claimed: [TermId]) -> List<Column> {
  claim is_permutation(
    result,
    art.inventions.map(invention => column(art.tree, invention, claimed)),
  )

  closest_first(art.tree, art.inventions, claimed)
}

// A column for each product, with those that have the most features first.
pub fn closest_first(tree: Tree, products: [Invention], claimed: [TermId]) -> List<Column> {
  claim is_permutation(result, products.map(product => column(tree, product, claimed)))

  products.map(product => column(tree, product, claimed)).sorted_by(it => -it.covered_count())
}

// The claimed features that a product doesn't cover, in the claim's order.
pub fn lacking(tree: Tree, product: Invention, claimed: [TermId]) -> List<TermId> {
  claim every wanted: TermId {
    result.has(wanted)
      == (claimed.has(wanted)
        and not any feature in product.details.features { tree.is_kind_of(feature, wanted) })
  }

  claimed.filter(wanted => not product.details.features.any(it => tree.covers(it, wanted)))
}

// The client's invention, and the claimed features that it lacks.
pub data Disclosure { client: Invention, lacking: List<TermId> }

pub fn disclosure(art: PriorArt, claimed: [TermId]) -> Disclosure? {
  claim result?.client == art.client
  claim if result is some(found) { found.lacking == lacking(art.tree, found.client, claimed) }
  claim (result?.lacking.is_empty() == false) == is_undisclosed(art, claimed)

  client = try art.client
  Disclosure { client, lacking: lacking(art.tree, client, claimed) }
}

// ## What a chart means

pub spec fn is_anticipated(art: PriorArt, claimed: [TermId]) -> Bool {
  any invention in art.inventions { all_covered(art.tree, invention.details.features, claimed) }
}

pub spec fn is_undisclosed(art: PriorArt, claimed: [TermId]) -> Bool {
  art.client is some(client) and not all_covered(art.tree, client.details.features, claimed)
}

// Whether a product that has these features falls within the claim.
pub spec fn all_covered(tree: Tree, features: [TermId], claimed: [TermId]) -> Bool {
  every wanted in claimed {
    any feature in features { tree.is_kind_of(feature, wanted) }
  }
}
