// These tests break each rule in `State.rules` on purpose. The mutations never do, so nothing else
// would notice if a rule were weakened or removed.
import ../share/decision { Decision }
import ../share/prior_art { Invention }
import ./application { Remarks, Ruling, Wording, allowed_by, worded }
import ./classroom { described }
import ./events { Event, Version }
import ./tree_edits { hardware }

const stools = Exercise { instructor_id: "ida", title: "Stools", brief: "", code: "A" }
const enrolled = Enrollment { email: "student@example.com" }

// Ida teaches the exercise "1", and Ann and Bo are in it. Ann's claim 2 builds on her claim 1.
fn classroom() -> State {
  var db = State {}
  db.exercises.insert("1", stools)
  db.enrollments.insert(("1", "ann"), enrolled)
  db.enrollments.insert(("1", "bo"), enrolled)
  db.prior_art.insert("1", PriorArt { tree: hardware() })
  edit_claims(edit db, "ann", own => {
    _ = own.file(worded(none, [1]), Moment.epoch())
    _ = own.file(worded(1, [5]), Moment.epoch())
  })

  db
}

fn edit_claims<E>(edit db: State, author_id: Str, change: fn(edit Application) fails E) {
  var theirs = opened(("1", author_id), db.applications.get(("1", author_id)))
  change(edit theirs)
  db.applications.put(("1", author_id), Private("1", theirs))
}

// Returns the name of the rule that stops this edit, if one does. Ida and Joe are instructors.
fn broken_rule<E>(
  user_id: Str,
  before: State = classroom(),
  make_edit: fn(edit State) fails E,
) -> Text? {
  role = if user_id is "ida" | "joe" { Role.instructor } else { Role.student }
  var after = copy before, tx = saved_state.fake_tx(user_id, Moment.epoch(), role.rank())
  make_edit(edit after)
  saved_state.run_rules(before, after, edit tx)
  tx.broken_rule.map(rule => "{rule.text()}")
}

test "only an instructor can set someone else's name" {
  expect broken_rule(each("ann", "ida"), db => db.names.put("ann", "Ann")) is none
  expect broken_rule("bo", db => db.names.put("ann", "Ann"))
    == "only an instructor can set someone else's name"
}

test "only its instructor can create or change an exercise" {
  rule = "only its instructor can create or change an exercise"
  expect broken_rule("ida", db => db.exercises.put("1", Exercise { ..stools, brief: "Go" })) is none
  expect broken_rule("joe", db => db.exercises.put("1", Exercise { ..stools, brief: "Go" })) == rule

  taken = Exercise { ..stools, instructor_id: "joe" }
  expect broken_rule(each("ida", "joe"), db => db.exercises.put("1", taken)) == rule

  anns = Exercise { ..stools, instructor_id: "ann", code: "B" }
  expect broken_rule("ann", db => db.exercises.put("2", anns)) == rule
}

test "students join by themselves, and only the instructor removes one" {
  rule = "students join by themselves, and only the instructor removes one"
  expect broken_rule("cy", db => db.enrollments.put(("1", "cy"), enrolled)) is none
  expect broken_rule(each("ann", "ida"), db => db.enrollments.put(("1", "cy"), enrolled)) == rule
  expect broken_rule("ida", db => db.enrollments.remove(("1", "ann"))) is none
  expect broken_rule(each("bo", "joe"), db => db.enrollments.remove(("1", "ann"))) == rule
}

test "only the instructor changes the terms and the inventions" {
  art = PriorArt { tree: tree_edits.remove(hardware(), 6) }
  expect broken_rule("ida", db => db.prior_art.put("1", art)) is none
  expect broken_rule(each("ann", "joe"), db => db.prior_art.put("1", art))
    == "only the instructor changes the terms and the inventions"
}

test "a deleted term's or invention's id isn't used again" {
  rule = "a deleted term's or invention's id isn't used again"
  art = PriorArt { tree: tree_edits.remove(hardware(), 6), next_invention_id: 2 }
  var before = classroom()
  before.prior_art.put("1", art)

  bench = Invention { id: 1, details: described("Bench", [1]) }
  reusing = each(
    PriorArt { ..art, tree: hardware() },
    PriorArt { ..art, tree: Tree { ..art.tree, next_id: 6 } },
    PriorArt { ..art, inventions: [copy bench] },
    PriorArt { ..art, inventions: [Invention { ..bench, id: 2 }] },
    PriorArt { ..art, client: bench },
    PriorArt { ..art, next_invention_id: 1 },
  )
  expect broken_rule("ida", before: before, db => db.prior_art.put("1", reusing)) == rule
}

fn file_for(edit db: State, author_id: Str, term: Int) {
  edit_claims(edit db, author_id, own => { _ = own.file(worded(none, [term]), Moment.epoch()) })
}

test "only its author writes or changes a claim" {
  rule = "only its author writes or changes a claim"
  expect broken_rule("ann", db => file_for(edit db, "ann", 2)) is none
  expect broken_rule("cy", db => file_for(edit db, "cy", 2)) == rule

  other = each("bo", "ida")
  expect broken_rule(other, db => file_for(edit db, "ann", 2)) == rule
  expect broken_rule(other, db => edit_claims(edit db, "ann", own => own.withdraw(2))) == rule
  expect broken_rule(other, db => db.applications.remove(("1", "ann"))) == rule
}

test "a claim's features are in the tree" {
  rule = "a claim's features are in the tree"
  expect broken_rule("ann", db => file_for(edit db, "ann", 99)) == rule
  expect broken_rule("ida", db => db.prior_art.put("1", PriorArt {})) == rule
}

fn allow(edit db: State, number: Int, examiner_id: Str) {
  edit_claims(edit db, "ann", own => own.rule(number, allowed_by(examiner_id)))
}

test "only a classmate of its author rules on a claim, in their own name" {
  rule = "only a classmate of its author rules on a claim, in their own name"
  expect broken_rule("bo", db => allow(edit db, 1, "bo")) is none
  expect broken_rule("ann", db => allow(edit db, 1, "bo")) == rule
  expect broken_rule("bo", db => allow(edit db, 1, "ann")) == rule

  user_id = each("ann", "ida", "mal")
  expect broken_rule(user_id, db => allow(edit db, 1, user_id)) == rule
}

// Bo has allowed this claim of Ann's.
fn with_ruling(number: Int) -> State {
  var db = classroom()
  allow(edit db, number, "bo")
  db
}

test "an amendment reopens every ruling that depended on it" {
  before = with_ruling(each(1, 2))
  amend = worded(none, [2])
  expect broken_rule("ann", before: before, db => edit_claims(edit db, "ann", own => {
    _ = own.reword(1, amend, Moment.epoch())
  })) is none

  expect broken_rule("ann", before: before, db => edit_claims(edit db, "ann", own => {
    own.claims[1] = application.Claim { ..own.get(1), wording: amend }
  })) == "an amendment reopens every ruling that depended on it"
}

fn reopen(edit db: State, number: Int) {
  edit_claims(edit db, "ann", own => own.reopen([number], Moment.epoch()))
}

test "only an amendment, a withdrawal or the instructor ends a ruling" {
  rule = "only an amendment, a withdrawal or the instructor ends a ruling"
  expect broken_rule("ida", before: with_ruling(1), db => reopen(edit db, 1)) is none
  expect broken_rule(each("ann", "bo", "joe"), before: with_ruling(1), db => reopen(edit db, 1))
    == rule

  // Claim 1 doesn't rest on claim 2.
  expect broken_rule("ann", before: with_ruling(1), db => {
    edit_claims(edit db, "ann", own => { _ = own.reword(2, worded(1, [6]), Moment.epoch()) })
    reopen(edit db, 1)
  }) == rule
}

fn correct_claim_1(edit db: State) {
  edit_claims(edit db, "ann", own => {
    own.claims[1] = application.Claim {
      ..own.get(1),
      wording: Wording { ..worded(none, [1]), title: "A stool." },
    }
  })
}

test "a correction ends no ruling but its own claim's rejection as unclear" {
  number = each(1, 2)
  decision = each(Decision.allowed, :anticipated(1), :obvious(1, 2), :unclear, :undisclosed)
  var before = classroom()
  edit_claims(edit before, "ann", own => own.rule(number, Ruling { ..allowed_by("bo"), decision }))
  expect broken_rule("ann", before: before, db => correct_claim_1(edit db)) is none

  reopening = broken_rule("ann", before: before, db => {
    correct_claim_1(edit db)
    reopen(edit db, number)
  })

  expect reopening
    == if number == 1 and decision is :unclear {
      none
    } else {
      "only an amendment, a withdrawal or the instructor ends a ruling"
    }
}

test "the history is never edited or removed" {
  entry = Entry {
    author_id: "ann",
    number: 1,
    actor_id: "ann",
    at: Moment.epoch(),
    event: :withdrawn,
    remarks: "",
  }

  var before = classroom()
  before.history.insert(("1", "a"), Private("1", entry))
  edited = Private("1", Entry { ..entry, number: 2 })
  rule = "the history is never edited or removed"
  expect broken_rule("ann", before: before, db => db.history.put(("1", "b"), edited)) is none
  expect broken_rule("ida", before: before, db => db.history.put(("1", "a"), edited)) == rule
  expect broken_rule("ida", before: before, db => db.history.remove(("1", "a"))) == rule
}

fn write(edit db: State, actor_id: Str, times: Int, event: Event, length: Int) {
  remarks: Remarks = "x".repeat(length)
  for _ in 0..times {
    entry = Entry { author_id: "cy", number: 1, actor_id, at: Moment.epoch(), event, remarks }
    db.add_entry(("1", "{db.history.size()}"), entry)
  }
}

test "only a student's history is limited, even if each entry is small" {
  user_id = each("ann", "ida")
  expect broken_rule(user_id, db => write(edit db, user_id, 25_001, :appealed, 0))
    == if user_id == "ida" {
      none
    } else {
      "You've written as much as one student can in this exercise."
    }
}

test "there's room to rule on every claim in a class of 60, and amend each of one's own ten times" {
  version = Version {
    title: "x".repeat(80),
    builds_on: 1,
    features: List.filled(30, "telescoping leg"),
  }

  expect broken_rule("ann", db => {
    write(
      edit db,
      "ann",
      59 * 40,
      :ruled("Rejected as anticipated by Milking stool", false, true),
      1_000,
    )
    write(edit db, "ann", 40 * 10, :amended(version, version), 2_000)
  }) is none
}

test "only the author appeals, and only the instructor dismisses an appeal" {
  rule = "only the author appeals, and only the instructor dismisses an appeal"
  var before = classroom()
  edit_claims(edit before, "ann", own => own.rule(1, Ruling {
    ..allowed_by("bo"),
    decision: :unclear,
  }))

  user_id = each("ann", "bo", "ida")
  appealing = broken_rule(
    user_id,
    before: before,
    db => edit_claims(edit db, "ann", own => own.appeal(1, "No.")),
  )
  expect appealing == (if user_id == "ann" { none } else { rule })

  edit_claims(edit before, "ann", own => own.appeal(1, "No."))
  dismissing = broken_rule(
    user_id,
    before: before,
    db => edit_claims(edit db, "ann", own => own.dismiss_appeal(1)),
  )
  expect dismissing == (if user_id == "ida" { none } else { rule })
}

test "a closed exercise's terms, inventions, claims and rulings don't change" {
  rule = "a closed exercise's terms, inventions, claims and rulings don't change"
  var before = classroom()
  before.exercises.put("1", Exercise { ..stools, is_closed: true })
  expect broken_rule("ann", before: before, db => file_for(edit db, "ann", 2)) == rule
  expect broken_rule("bo", before: before, db => allow(edit db, 1, "bo")) == rule

  art = PriorArt { tree: tree_edits.remove(hardware(), 6) }
  expect broken_rule("ida", before: before, db => db.prior_art.put("1", art)) == rule
}

fn perch(term: Int) -> Rivals {
  Rivals { products: [Invention { id: 1, details: described("Perch", [term]) }], next_id: 2 }
}

test "only the instructor of an open exercise changes its rivals" {
  (user_id, is_closed) = (each("ida", "ann", "joe"), each(false, true))
  var before = classroom()
  before.exercises.put("1", Exercise { ..stools, is_closed })
  expect broken_rule(user_id, before: before, db => db.rivals.put("1", perch(6)))
    == if user_id == "ida" and not is_closed {
      none
    } else {
      "only the instructor of an open exercise changes its rivals"
    }
}

test "a rival that has been revealed stays so" {
  var before = classroom()
  before.exercises.put("1", Exercise { ..stools, are_rivals_revealed: true })
  expect broken_rule("ida", before: before, db => db.exercises.put("1", stools)) is none
  before.rivals.put("1", perch(6))
  expect broken_rule("ida", before: before, db => db.exercises.put("1", stools))
    == "a rival that has been revealed stays so"
}

test "a rival's features are in the tree" {
  rule = "a rival's features are in the tree"
  expect broken_rule("ida", db => db.rivals.put("1", perch(99))) == rule

  var before = classroom()
  before.rivals.put("1", perch(6))
  art = PriorArt { tree: tree_edits.remove(hardware(), 6) }
  expect broken_rule("ida", before: before, db => db.prior_art.put("1", art)) == rule
}
