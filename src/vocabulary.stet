// The instructor's changes to the tree of terms.
import calls { Edit, Seen }
import server/backend { Tx }
import ../share/prior_art { PriorArt }
import ../share/terms { TermId, TermName, Tree }
import ./access { Seat }
import ./account
import ./library
import ./state { State }
import ./tree_edits

pub type Outline = Text
  where not it.is_blank() and it.size <= 50_000, "Enter up to 500 terms, with one on each line."

pub data TermDetails { name: TermName, parent: TermId? }

export mutation add(
  edit db: State,
  edit tx: Tx,
  exercise_id: Text,
  parent: TermId?,
  outline: Outline,
) {
  seat = access.seat_to(:teach, db, tx, exercise_id)
  var art = access.prior_art(db, seat)
  art.tree = tree_edits.add_outline(art.tree, parent, outline)
  library.save(edit db, edit tx, seat, art)
}

export mutation update(
  edit db: State,
  edit tx: Tx,
  exercise_id: Text,
  id: TermId,
  change: Edit<TermDetails>,
) -> TermDetails {
  seat = access.seat_to(:teach, db, tx, exercise_id)
  var art = access.prior_art(db, seat)
  TermDetails { name, parent } = change.over(details(art.tree, id))
  art.tree = tree_edits.move(tree_edits.rename(art.tree, id, name), id, parent)
  library.save(edit db, edit tx, seat, art)
  details(art.tree, id)
}

export mutation delete(
  edit db: State,
  edit tx: Tx,
  exercise_id: Text,
  id: TermId,
  seen_name: Seen<Text>,
) {
  seat = access.seat_to(:teach, db, tx, exercise_id)
  var art = access.prior_art(db, seat)
  seen_name.check_unchanged(details(art.tree, id).name)
  check_unused(db, seat, art, id)
  art.tree = tree_edits.remove(art.tree, id)
  library.save(edit db, edit tx, seat, art)
}

fn check_unused(db: State, seat: Seat, art: PriorArt, id: TermId) {
  name = art.tree.name(id)
  described = art.described() + access.rivals(db, seat).products
  if described.first_where(it => it.details.features.has(id)) is some(invention) {
    fail calls.invalid(
      "“{name}” is a feature of “{invention.details.name}”, so it can't be deleted."
    )
  }

  for author_id in access.author_ids(db, seat) {
    for number, filed in access.application_on_file(db, seat, author_id).claims {
      if not filed.wording.features.has(id) { continue }
      author = account.name_of(db, author_id)
      fail calls.invalid(
        "“{name}” is a feature of {author}'s claim {number}, so it can't be deleted."
      )
    }
  }
}

fn details(tree: Tree, id: TermId) -> TermDetails {
  term = tree_edits.existing(tree, id)
  TermDetails { name: term.name, parent: term.parent }
}
