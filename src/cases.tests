// A decision is only taken from a screen that still reads as the claim does now. These tests go by
// the words that a person sees, and not by what a Case happens to hold.
import calls { Seen }
import server/scenarios { move_clock }
import ../share/chart { Cell }
import ../share/terms { Tree }
import ./claims { Standing }
import ./classroom { Classroom }
import ./main { play }
import ./reviews
import ./rulings
import ./small_tree { handle, saddle, wood_screw }

with scenarios

type Number = Int where 1 <= it <= 4
type Term = Int where 1 <= it <= 9
type Stool = Int where 1 <= it <= 3

// The three that take a Bool can undo themselves.
type Change =
  | rename_term(Term, Bool)
  | move_term(Term, under: Term?)
  | set_feature(Stool, Term)
  | amend(Number, Bool)
  | retitle(Number, Bool)
  | rule(Number)
  | reopen(Number)

type Changes = List<Change> where it.size <= 4

fn make(room: Classroom, change: Change) {
  match change {
    :rename_term(term, is_marked) => {
      name = room.art().tree.name(term).replace("*", "")
      room.rename_term(term, if is_marked { "{name}*" } else { name })
    }
    :move_term(term, under) => room.move_term(term, under: under)
    :set_feature(stool, term) => room.set_features(stool, [term])
    :amend(number, has_saddle) => {
      was = copy room.claims(room.ann)[number - 1].wording
      features = was.features.filter(it => it != saddle) + if has_saddle { [saddle] } else { [] }
      if not features.is_empty() { room.amend(number, was.builds_on, features) }
    }
    :retitle(number, is_marked) =>
      room.retitle(number, if is_marked { "A stool." } else { "A stool" })
    :rule(number) => room.rule(number, :unclear)
    :reopen(number) => room.ida.send(Server.reviews.reopen(room.seen(number), "Look again."))
  }
}

// The words of claim 2, of the claim that it builds on, and of its chart.
fn reading(room: Classroom) -> List<Text> {
  (tree, file) = (room.art().tree, room.case_file(room.bo, 2))
  wordings = (file.bases + [copy file.shown]).map(it => copy it.wording)
  wordings.map(it => "{it.title}: {it.features.map(term => tree.name(term)).join(", ")}")
    + file.case.chart.flat_map(column => {
      column.cells.map(cell => "{column.invention.details.name}: {in_words(tree, cell)}")
    })
}

fn in_words(tree: Tree, cell: Cell) -> Text {
  match cell {
    :covered(by) => tree.name(by)
    :too_general(term) => "{tree.name(term)}, too general"
    :missing => "missing"
  }
}

// What a decision is about. Once this has changed, it's no help if it changes back.
fn subject(room: Classroom) -> (List<Wording>, Standing) {
  file = room.case_file(room.bo, 2)
  ((file.bases + [copy file.shown]).map(it => copy it.wording), file.shown.standing)
}

// Rules on claim 2 if it's waiting, and otherwise reopens it.
fn decide(room: Classroom, seen: Seen<Case>) {
  if room.standings()[1] is :waiting {
    room.bo.send(Server.rulings.rule(seen, :allowed, ""))
  } else {
    room.ida.send(Server.reviews.reopen(seen, "Look again."))
  }
}

fn check_old_screen(is_ruled: Bool, changes: [Change]) {
  play(() => {
    room = small_tree.with_four_claims()

    // From here on, the store's time stands still at that of this amendment.
    room.amend(2, 1, [wood_screw])
    move_clock(-50s)

    if is_ruled { room.rule(2, :unclear) }
    (seen, read, first) = (room.seen(2), reading(room), subject(room))
    var has_changed = false
    for change in changes {
      make(room, change) catch _ { continue }
      if subject(room) != first { has_changed = true }
    }

    if has_changed or reading(room) != read {
      expect decide(room, seen) fails e and e.code == "changed_elsewhere"
    }

    decide(room, room.seen(2))
  })
}

test "a screen that no longer reads true decides nothing" (is_ruled: Bool, changes: Changes) {
  set_time_limit(5m)
  check_old_screen(is_ruled, changes)
}

test "that goes for the name of each term that it shows" {
  check_old_screen(each(false, true), [:rename_term(each(1..=9), true)])
}

test "it also goes for each change that's undone" {
  (is_ruled, changes): (Bool, List<Change>) = each(
    (false, [:amend(1, true), :amend(1, false)]),
    (false, [:amend(2, true), :amend(2, false)]),
    (false, [:retitle(1, true), :retitle(1, false)]),
    (false, [:retitle(2, true), :retitle(2, false)]),
    (true, [:retitle(1, true), :retitle(1, false)]),
    (false, [:rule(2), :reopen(2)]),
    (true, [:reopen(2), :rule(2)]),
    (true, [:amend(1, true), :amend(1, false), :rule(2)]),
  )

  check_old_screen(is_ruled, changes)
}

test "an examiner isn't stopped by a new name for a term that isn't on their screen" {
  play(() => {
    room = small_tree.with_four_claims()
    seen = room.seen(2)
    room.rename_term(each(saddle, handle), "grip")
    decide(room, seen)
  })
}
