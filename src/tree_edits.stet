// How an instructor changes the tree of terms. Each function gives a new tree, or says why it
// can't.
import calls
import unicode
import ../share/terms { Term, TermId, TermName, Tree, level_under, max_levels, max_terms }

// Adds a term for each line of `outline`. A line that's indented is a kind of the one that it's
// under, and the others are kinds of `parent`.
pub fn add_outline(tree: Tree, parent: TermId?, outline: Str) -> Tree {
  var all = copy tree.terms, next_id = tree.next_id
  var open = List<(Int, TermId)>()  // The indent and id of each line that a later one may be under.
  for line in outline.lines() {
    words = unicode.trim(line)
    if words.is_empty() { continue }
    indent = indent_of(line)
    open.retain(((outer_indent, _)) => outer_indent < indent)
    above = if open.last() is some((_, outer_id)) { outer_id } else { parent }
    add(edit all, next_id, without_dash(words), above)
    open.push((indent, next_id))
    next_id += 1
  }

  if next_id == tree.next_id { fail calls.invalid("Enter at least one term.") }
  Tree { terms: all, next_id }
}

// A tab counts as four spaces. Pasted text often has other kinds, such as no-break ones.
fn indent_of(line: Str) -> Int {
  var indent = 0
  for char in line.chars {
    if not char.is_space() { break }
    indent += if char == '\t' { 4 } else { 1 }
  }

  indent
}

// A line may be an item of a list, as in "- screw".
fn without_dash(words: Str) -> Str {
  if words.strip_prefix("-") is some(rest) and indent_of(rest) > 0 { rest } else { words }
}

fn add(edit all: Map<TermId, Term>, id: TermId, typed_name: Str, parent: TermId?) {
  if all.size >= max_terms {
    fail calls.invalid("An exercise can have up to {max_terms} terms.")
  }

  all[id] = Term { name: unused_name(all, id, typed_name), parent, level: child_level(all, parent) }
}

pub fn rename(tree: Tree, id: TermId, typed_name: Str) -> Tree {
  var all = copy tree.terms
  all[id] = Term { ..existing(tree, id), name: unused_name(all, id, typed_name) }
  Tree { ..tree, terms: all }
}

// Makes a term a kind of `parent`. Its own kinds go with it.
pub fn move(tree: Tree, id: TermId, parent: TermId?) -> Tree {
  if parent is some(above) and tree.covers(above, id) {
    fail calls.invalid("A term can't be a kind of itself, or of one of its own kinds.")
  }

  shift = child_level(tree.terms, parent) - existing(tree, id).level
  var all = copy tree.terms
  for other, term in tree.terms {
    if tree.covers(other, id) {
      level = checked_level(term.level + shift)
      all[other] = Term { ..term, level, parent: if other == id { parent } else { term.parent } }
    }
  }

  Tree { ..tree, terms: all }
}

pub fn remove(tree: Tree, id: TermId) -> Tree {
  if tree.terms.any((_, term) => term.parent == id) {
    fail calls.invalid("“{tree.name(id)}” has kinds of its own. Move or delete those first.")
  }

  var all = copy tree.terms
  all.retain((other, _) => other != id)
  Tree { ..tree, terms: all }
}

pub fn existing(tree: Tree, id: TermId) -> Term {
  tree.terms.get(id) else fail calls.invalid("That term has been deleted.")
}

// Features are chosen and charted by name, so two terms can't share one.
fn unused_name(all: Map<TermId, Term>, id: TermId, typed: Str) -> TermName {
  name =
    TermName.of(Text(unicode.trim(typed))) else fail calls.invalid("A term has 1 to 60 characters.")
  name_key = unicode.name_key(name)
  if all.any((other, term) => other != id and unicode.name_key(term.name) == name_key) {
    fail calls.invalid("There's already a term called “{name}”.")
  }

  name
}

fn child_level(all: Map<TermId, Term>, parent: TermId?) -> Int {
  checked_level(
    level_under(all, parent) else fail calls.invalid("The more general term has been deleted.")
  )
}

fn checked_level(level: Int) -> Int {
  if level >= max_levels {
    fail calls.invalid("The tree can be up to {max_levels} levels deep.")
  }

  level
}
