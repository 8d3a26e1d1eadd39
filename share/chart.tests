import ./prior_art { Features, InventionDetails }
import ./terms { Term }

pub const fastener = 1
pub const screw = 2
pub const rivet = 3
pub const seat = 4

pub fn art_with(feature_lists: [Features]) -> PriorArt {
  var all = Map<TermId, Term>()
  all[fastener] = Term { name: "fastener", parent: none, level: 0 }
  all[screw] = Term { name: "screw", parent: fastener, level: 1 }
  all[rivet] = Term { name: "rivet", parent: fastener, level: 1 }
  all[seat] = Term { name: "seat", parent: none, level: 0 }
  inventions = List.filled_by(feature_lists.size, i => Invention {
    id: i + 1,
    details: InventionDetails {
      name: "Stool",
      year: none,
      description: "",
      features: feature_lists[i],
    },
  })

  PriorArt { tree: Tree { terms: all, next_id: 5 }, inventions }
}

test "a screw covers a fastener, but a fastener doesn't cover a screw, and nor does a rivet" {
  tree = art_with([]).tree
  expect cell(tree, [seat, screw], fastener) == :covered(screw)
  expect cell(tree, [seat, fastener], screw) == :too_general(fastener)
  expect cell(tree, [seat, rivet], screw) == :missing
  expect cell(tree, [fastener, screw], screw) == :covered(screw)
}

test "the closest invention comes first, and ties keep their order" {
  chart = columns(art_with([[rivet], [seat], [screw, seat], [screw]]), [seat, screw])
  expect chart.map(it => (it.invention.id, it.covered_count())) == [(3, 2), (2, 1), (4, 1), (1, 0)]
  expect chart.map(it => it.has_every_feature()) == [true, false, false, false]
}
