// A decision is only taken from a screen that still reads as the claim does now. These tests go by
// the words that a person sees, and not by what a Case happens to hold.
import calls { Seen }
import server/scenarios
import ../share/chart { Cell }
import ../share/terms { Tree }
import ./classroom { Classroom, handle, saddle }
import ./main { play }
import ./reviews
import ./rulings

with scenarios

type Number = Int where 1 <= it <= 4
type Term = Int where 1 <= it <= 9
type Stool = Int where 1 <= it <= 3

// The two that take a Bool can undo themselves.
type Change =
  | rename_term(Term, Bool)
  | move_term(Term, under: Term?)
  | set_feature(Stool, Term)
  | amend(Number, Bool)
  | rule(Number)
  | reopen(Number)

type Changes = List<Change> where it.size <= 4

fn make(room: Classroom, change: Change) {
  match change {
    :rename_term(term, is_marked) => {
      name = room.art().tree.name(term).replace("*", "")
      room.rename_term(term, if is_marked { "{name}*" } else { name })
    }
    :move_term(term, under) => room.move_term(term, under: under)
    :set_feature(stool, term) => room.set_features(stool, [term])
    :amend(number, has_saddle) => {
      was = copy room.claims(room.ann)[number - 1].wording
      features = was.features.filter(it => it != saddle) + if has_saddle { [saddle] } else { [] }
      if not features.is_empty() { room.amend(number, was.builds_on, features) }
    }
    :rule(number) => room.rule(number, :unclear)
    :reopen(number) => room.ida.send(Server.reviews.reopen(room.seen(number), "Look again."))
  }
}

// The words of claim 2, of the claim that it builds on, and of its chart.
fn reading(room: Classroom) -> List<Text> {
  (tree, file) = (room.art().tree, room.case_file(room.bo, 2))
  wordings = (file.bases + [copy file.shown]).map(it => copy it.wording)
  wordings.map(it => "{it.title}: {it.features.map(term => tree.name(term)).join(", ")}")
    + file.case.chart.flat_map(column => {
      column.cells.map(cell => "{column.invention.details.name}: {in_words(tree, cell)}")
    })
}

fn in_words(tree: Tree, cell: Cell) -> Text {
  match cell {
    :covered(by) => tree.name(by)
    :too_general(term) => "{tree.name(term)}, too general"
    :missing => "missing"
  }
}

// Rules on claim 2 if it's waiting, and otherwise reopens it.
fn decide(room: Classroom, seen: Seen<Case>) {
  if room.standings()[1] is :waiting {
    room.bo.send(Server.rulings.rule(seen, :allowed, ""))
  } else {
    room.ida.send(Server.reviews.reopen(seen, "Look again."))
  }
}

fn check_old_screen(is_ruled: Bool, changes: [Change]) {
  play(() => {
    room = Classroom.with_claims()
    if is_ruled { room.rule(2, :unclear) }
    (seen, read) = (room.seen(2), reading(room))
    for change in changes {
      make(room, change) catch _ { continue }
    }

    if reading(room) != read {
      expect decide(room, seen) fails e and e.code == "changed_elsewhere"
    }

    decide(room, room.seen(2))
  })
}

test "a screen that no longer reads true decides nothing" (is_ruled: Bool, changes: Changes) {
  set_time_limit(5m)
  check_old_screen(is_ruled, changes)
}

test "that goes for the name of each term that it shows" {
  check_old_screen(each(false, true), [:rename_term(each(1..=9), true)])
}

test "an examiner isn't stopped by a new name for a term that isn't on their screen" {
  play(() => {
    room = Classroom.with_claims()
    seen = room.seen(2)
    room.rename_term(each(saddle, handle), "grip")
    decide(room, seen)
  })
}
