// The terms that each invention covers, worked out once and not for every claim. It gives the
// chart's answers without its cells, so a screen can list a whole class's claims.
import ./chart { all_covered }
import ./prior_art { InventionId, PriorArt }
import ./terms { TermId, Tree }

// `covered` has a set of terms for each earlier invention, in the same order, and `disclosed` has
// one for the client's.
pub type Coverage { pub readonly art: PriorArt, covered: List<Set<TermId>>, disclosed: Set<TermId> }
  claim if @art.client is some(client) {
    is_all_it_covers(@art.tree, client.details.features, @disclosed)
  }
  claim @covered.size == @art.inventions.size
  claim every i, invention in @art.inventions {
    is_all_it_covers(@art.tree, invention.details.features, @covered[i])
  }

pub spec fn is_all_it_covers(tree: Tree, features: [TermId], covered: Set<TermId>) -> Bool {
  every term: TermId {
    covered.has(term) == (any feature in features { tree.is_kind_of(feature, term) })
  }
}

pub fn Coverage.new(take art: PriorArt) -> Coverage {
  covered = art.inventions.map(invention => covered_terms(art.tree, invention.details.features))
  disclosed = if art.client is some(client) {
    covered_terms(art.tree, client.details.features)
  } else {
    Set<TermId>()
  }

  Coverage { art, covered, disclosed }
}

pub fn covered_terms(tree: Tree, features: [TermId]) -> Set<TermId> {
  claim is_all_it_covers(tree, features, result)

  var covered = Set<TermId>()
  for feature in features { covered.extend(tree.path(feature)) }

  covered
}

// Whether one invention, by itself, has every feature.
pub fn Coverage.is_anticipated(self, claimed: [TermId]) -> Bool {
  claim result == (any invention in @art.inventions {
    all_covered(@art.tree, invention.details.features, claimed)
  })

  @covered.any(terms => claimed.all(term => terms.has(term)))
}

// Whether there's a client's invention, and it lacks a feature.
pub fn Coverage.is_undisclosed(self, claimed: [TermId]) -> Bool {
  claim result == chart.is_undisclosed(@art, claimed)

  @art.client is not none and not claimed.all(term => @disclosed.has(term))
}

// Whether these inventions all exist, and have every feature between them.
pub fn Coverage.have_every_feature(self, cited: [InventionId], claimed: [TermId]) -> Bool {
  claim result
    == ((every id in cited { @art.invention(id) is not none }) and every wanted in claimed {
      any id in cited {
        @art.invention(id) is some(invention)
          and any feature in invention.details.features { @art.tree.is_kind_of(feature, wanted) }
      }
    })

  positions = cited.filter_map(id => @art.inventions.find_where(invention => invention.id == id))
  prove every id in cited {
    if @art.invention(id) is some(invention) {
      any i in positions { @art.inventions[i] == invention }
    }
  }

  positions.size == cited.size and claimed.all(term => positions.any(i => @covered[i].has(term)))
}

// A student can't lose a claim's novelty by adding features to it.
pub proof fn narrowing_keeps_novelty(coverage: Coverage, broad: [TermId], narrow: [TermId]) {
  require every feature in broad { narrow.has(feature) }
  claim if not coverage.is_anticipated(broad) { not coverage.is_anticipated(narrow) }
}
