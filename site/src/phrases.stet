// Lists, as a sentence gives them.
import ../../share/terms { TermId, Tree }

// Joins names as in "A, B and C".
pub fn joined_with_and(names: [Text]) -> Text {
  if names.size < 2 { return names.join("") }
  "{names[..names.size - 1].join(", ")} and {names[names.size - 1]}"
}

pub fn quoted(tree: Tree, terms: [TermId]) -> Text {
  joined_with_and(terms.map(it => "“{tree.name(it)}”"))
}
