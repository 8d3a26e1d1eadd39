import ./classroom { spaces }

// The ids are 1 to 6, in this order.
pub fn hardware() -> Tree {
  add_outline(Tree {}, none, "fastener\n  screw\n    wood screw\n  rivet\nseat\n  saddle")
}

fn paths(tree: Tree) -> List<Text> {
  tree.in_order().map(id => tree.path(id).map(step => tree.name(step)).join("/"))
}

test "an outline may use tabs, dashes, blank lines and uneven indents" {
  tree = add_outline(Tree {}, none, "  Seat\r\n\n\t- stool \n     milking stool\n   bench\nleg")
  expect paths(tree) == ["leg", "Seat", "Seat/bench", "Seat/stool", "Seat/stool/milking stool"]
}

test "an outline that's pasted with no-break spaces keeps its levels" {
  tree = add_outline(Tree {}, none, "fastener\n\u{a0}\u{a0}screw")
  expect paths(tree) == ["fastener", "fastener/screw"]
}

test "an outline gives the same tree whichever spaces it's typed with" {
  outline = "fastener\n__-_screw_\n____wood screw\n__rivet\n_\nseat\n_saddle"
  expect add_outline(Tree {}, none, outline.replace("_", each(spaces))) == hardware()
}

test "a space that looks like any other counts as one" {
  outline = "fastener\n  screw\n_ _ wood screw\n__rivet\nseat\n_saddle"
  expect add_outline(Tree {}, none, outline.replace("_", each(" ", "\u{a0}"))) == hardware()
}

test "an outline goes under the term that was chosen" {
  expect paths(add_outline(hardware(), 5, "bench\n pew"))[4..]
    == ["seat", "seat/bench", "seat/bench/pew", "seat/saddle"]
}

test "a specific term covers a general one, and nothing else does" {
  tree = hardware()
  covered = tree.terms.keys().map(
    earlier => tree.terms.keys().filter(it => tree.covers(earlier, it)).map(it => "{it}").join(" ")
  )
  expect covered == ["1", "1 2", "1 2 3", "1 4", "5", "5 6"]
}

test "a term moves with its kinds, but never under itself" {
  expect paths(move(hardware(), 2, 6))[4..] == ["seat/saddle/screw", "seat/saddle/screw/wood screw"]
  expect paths(move(hardware(), 2, none))[2..4] == ["screw", "screw/wood screw"]
  expect move(hardware(), 1, each(1, 2, 3)) fails e and e.message.contains("a kind of itself")
}

test "names differ by more than their case" {
  expect add_outline(hardware(), none, "Screw") fails e and e.message.contains("already a term")
  expect rename(hardware(), 4, " SCREW") fails e and e.message.contains("already a term")
  expect rename(hardware(), 2, "Screw").name(2) == "Screw"
}

test "only a term that has no kinds is removed, and its id isn't used again" {
  expect remove(hardware(), 2) fails e and e.message.contains("has kinds of its own")
  expect add_outline(remove(hardware(), 6), none, "leg").terms.keys() == [1, 2, 3, 4, 5, 7]
}

test "the tree has a greatest depth and size" {
  deepest = add_outline(hardware(), none, List.filled_by(12, i => "{" ".repeat(i)}t{i}").join("\n"))
  expect add_outline(deepest, 18, "deeper") fails e and e.message.contains("12 levels")
  expect move(deepest, 7, 1) fails e and e.message.contains("12 levels")

  largest = add_outline(Tree {}, none, List.filled_by(500, i => "t{i}").join("\n"))
  expect add_outline(largest, none, "more") fails e and e.message.contains("500 terms")
}

type SomeId = Int where 0 <= it <= 9
type Step = add(Text, SomeId?) | move(SomeId, SomeId?) | remove(SomeId)

test "any edit is made or refused, and a term covers just what's on its path" (steps: List<Step>) {
  var tree = hardware()
  for step in steps {
    tree = match step {
      :add(outline, parent) => add_outline(tree, parent, outline)
      :move(id, parent) => move(tree, id, parent)
      :remove(id) => remove(tree, id)
    } catch _ {
      continue
    }
  }

  for earlier in 0..10 {
    for claimed in 0..10 {
      expect tree.covers(earlier, claimed) == tree.path(earlier).has(claimed)
    }
  }
}
