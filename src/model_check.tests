// Plays steps on the server and on the model in plain_model.tests, and compares the two.
import calls { Edit, Seen }
import random { Rng }
import server/scenarios { TestClient, kill, start }
import ../share/decision { Decision }
import ../share/prior_art { Features, Invention }
import ./amendments
import ./application { Appeal, Wording, worded }
import ./cases { Case, ClaimId }
import ./claims { Standing }
import ./classroom { Classroom, amending, described }
import ./client_invention
import ./docket
import ./events { Event }
import ./exercises
import ./history
import ./inventions
import ./main { play }
import ./management
import ./narrower { Narrower }
import ./overview
import ./plain_model {
  Model, PlainAppeal, PlainClaim, Cited, Number, Step, Student, Term, Terms, Verdict, next_title,
  ruling_in_words,
}
import ./progress
import ./reviews
import ./rivals
import ./rulings
import ./small_tree
import ./vocabulary { TermDetails }

with scenarios

const names: List<Text> = ["ann", "bo"]

// The server's side. `students` and `ids` are in the model's order.
data Class { room: Classroom, students: List<TestClient>, ids: List<Text> }

fn Class.new() -> Class {
  room = small_tree.with_terms()
  students: List<TestClient> = [copy room.ann, copy room.bo]
  ids = students.map(it => it.send(Server.claims.mine(room.id)).author_id)
  Class { room, students, ids }
}

fn Class.claim_id(self, author: Student, number: Int) -> ClaimId {
  ClaimId { exercise_id: @room.id, author_id: @ids[author], number }
}

// ## Sending a step

// `model` is as it was before the step, and says what each person's screen would show.
fn Class.send(self, model: Model, step: Step) {
  (id, ida) = (@room.id, @room.ida)
  match step {
    :file(by, base, terms) => @room.file(@students[by], base, features(terms))
    :amend(by, number, base, terms) => {
      was = wording(model, by, number)
      change = amending(was, Wording { ..was, builds_on: base, features: features(terms) })
      _ = @students[by].send(Server.amendments.amend(id, number, change))
    }
    :retitle(by, number) => {
      was = wording(model, by, number)
      change = amending(was, Wording { ..was, title: next_title(was.title) })
      _ = @students[by].send(Server.amendments.amend(id, number, change))
    }
    :withdraw(by, number) => {
      @students[by].send(Server.claims.withdraw(id, number, Seen.of(wording(model, by, number))))
    }
    :rule(by, author, number, verdict) => {
      @students[by].send(Server.rulings.rule(@seen(author, number), decision(verdict), "Why."))
    }
    :rule_together(by, author, number, verdict) => {
      file = @students[by].send(Server.cases.one(@claim_id(author, number)))
      along = Seen.of(some(file.narrower else Narrower {}))
      @students[by].send(
        Server.rulings.rule(Seen.of(file.case), decision(verdict), "Why.", along: along)
      )
    }
    :appeal(by, author, number) =>
      @students[by].send(Server.reviews.appeal(@seen(author, number), "Why."))
    :uphold(author, number) => ida.send(Server.reviews.uphold(@seen(author, number), "Why."))
    :reopen(author, number) => ida.send(Server.reviews.reopen(@seen(author, number), "Why."))
    :invent(terms) => @room.add_invention("No. {model.next_invention}", features(terms))
    :change_invention(number, terms) => {
      change = Edit.of(invention(model, number).details, described("No. {number}", features(terms)))
      _ = ida.send(Server.inventions.update(id, number, change))
    }
    :delete_invention(number) =>
      ida.send(Server.inventions.delete(id, Seen.of(invention(model, number))))
    :add_client(terms) => @room.add_client(features(terms))
    :change_client(terms) => {
      was = @room.art().client else invention(model, 1)
      change = Edit.of(was.details, described("Festival stool", features(terms)))
      _ = ida.send(Server.client_invention.update(id, was.id, change))
    }
    :delete_client => {
      was = @room.art().client else invention(model, 1)
      ida.send(Server.client_invention.delete(id, Seen.of(was)))
    }
    :add_rival(terms) => @room.add_rival("Rival {model.next_rival}", features(terms))
    :change_rival(number, terms) => {
      change = Edit.of(rival(model, number).details, described("Rival {number}", features(terms)))
      _ = ida.send(Server.rivals.update(id, number, change))
    }
    :delete_rival(number) => ida.send(Server.rivals.delete(id, Seen.of(rival(model, number))))
    :reveal_rivals => @room.reveal_rivals()
    :add_term(under) => ida.send(Server.vocabulary.add(id, under, "term {model.next_term}"))
    :move_term(term, under) => {
      was = TermDetails {
        name: @room.art().tree.name(term),
        parent: model.parents.get(term) else none,
      }

      _ = ida.send(Server.vocabulary.update(id, term, Edit.of(was, TermDetails {
        ..was,
        parent: under,
      })))
    }
    :delete_term(term) =>
      ida.send(Server.vocabulary.delete(id, term, Seen.of(@room.art().tree.name(term))))
    :remove(student) => ida.send(Server.management.remove_student(id, @ids[student]))
    :remove_and_reopen(student) =>
      ida.send(Server.management.remove_student(id, @ids[student], reopens_rulings: true))
    :join(student) => _ = @students[student].send(Server.exercises.join(@room.code()))
    :set_closed(is_closed) => ida.send(Server.management.set_closed(id, is_closed))
    :restart => {
      kill()
      start([])
    }
  }
}

fn invention(model: Model, id: Int) -> Invention {
  Invention { id, details: described("No. {id}", features(model.inventions.get(id) else [1])) }
}

fn rival(model: Model, id: Int) -> Invention {
  Invention { id, details: described("Rival {id}", features(model.rivals.get(id) else [1])) }
}

fn Class.seen(self, author: Student, number: Int) -> Seen<Case> {
  Seen.of(@room.ida.send(Server.cases.one(@claim_id(author, number))).case)
}

fn features(terms: Terms) -> Features { terms.map(term => Int(term)) }

fn wording(model: Model, author: Student, number: Int) -> Wording {
  plain = model.claim_of(author, number) else return worded(none, [1])
  Wording { title: plain.title, builds_on: plain.base, features: features(plain.terms) }
}

fn decision(verdict: Verdict) -> Decision {
  match verdict {
    :allowed => :allowed
    :anticipated(id) => :anticipated(id)
    :obvious(first, second) => :obvious(first, second)
    :unclear => :unclear
    :undisclosed => :undisclosed
  }
}

// ## Comparing

fn standing(plain: PlainClaim) -> Standing {
  if plain.is_withdrawn { return :withdrawn }
  ruling = plain.ruling else return :waiting
  if ruling.verdict is :allowed { :allowed } else { :rejected }
}

fn expected_docket(class: Class, model: Model) -> List<docket.DocketRow> {
  var rows = List<docket.DocketRow>()
  for author in 0..2 {
    for i, plain in model.students[author].claims {
      if plain.is_withdrawn or not model.students[author].is_enrolled { continue }
      rows.push(docket.DocketRow {
        id: class.claim_id(author, i + 1),
        title: plain.title,
        author: names[author],
        feature_count: model.features(author, i + 1).size,
        is_anticipated: model.is_anticipated(author, i + 1),
        is_undisclosed: model.is_undisclosed(author, i + 1),
        standing: standing(plain),
        examiner: plain.ruling.map(it => names[it.examiner]) else "",
        is_against_chart: plain.ruling is some(it)
          and not model.supports(it.verdict, author, i + 1),
        is_on_appeal: plain.ruling?.appeal == :pending,
      })
    }
  }

  rows
}

fn Class.compare_docket(self, model: Model) {
  expect @room.ida.send(Server.docket.rows(@room.id)) == expected_docket(self, model)
}

fn Class.compare_prior_art(self, model: Model) {
  art = @room.art()
  expect art.tree.terms.map((id, term) => (id, term.parent))
    == model.parents.map((id, parent) => (id, parent))
  expect art.inventions == model.inventions.keys().map(id => invention(model, id))
  expect art.client?.details.features == model.client.map(terms => features(terms))
  expect @room.rivals() == model.rivals.keys().map(id => rival(model, id))
}

fn Class.compare_figures(self, model: Model) {
  rows = expected_docket(self, model)
  totals = @room.ida.send(Server.overview.of_exercise(@room.id))
  expect [totals.waiting, totals.allowed, totals.rejected] == counts(rows)
  to_review = rows.filter(it => it.is_on_appeal)
    + rows.filter(it => it.is_against_chart and not it.is_on_appeal)
  expect totals.to_look_at == if model.is_closed { [] } else { to_review }

  listed = @room.ida.send(Server.progress.of_class(@room.id))
  expect listed.map(it => it.student_id) == enrolled(model).map(student => @ids[student])
  for shown in listed {
    student = @ids.find(shown.student_id) else panic("it's listed")
    (plain, own) = (model.students[student], rows.filter(it => it.id.author_id == shown.student_id))
    expect [shown.waiting, shown.allowed, shown.rejected] == counts(own)
    expect (shown.amendments, shown.rulings, shown.rulings_against_chart)
      == (plain.amendments, plain.rulings, plain.rulings_against_chart)

    catches = model.catches(student)
    expect shown.rivals_caught
      == if catches.is_empty() { none } else { catches.count(it => not it.is_empty()) }
    asking = Server.rivals.list(@room.id)
    if model.are_revealed {
      expect @students[student].send(asking).map(it => copy it.by) == catches
    } else {
      expect @students[student].send(asking) fails e and e.kind is :forbidden
    }

    to_examine = rows.count(it => it.standing is :waiting and it.id.author_id != shown.student_id)
    expect @students[student].send(Server.docket.queue(@room.id)).size
      == if model.is_closed { 0 } else { to_examine }
  }
}

fn enrolled(model: Model) -> List<Student> {
  both: List<Student> = [0, 1]
  both.filter(student => model.students[student].is_enrolled)
}

fn counts(rows: [docket.DocketRow]) -> List<Int> {
  [Standing.waiting, :allowed, :rejected].map(wanted => rows.count(it => it.standing == wanted))
}

fn Class.compare_claim(self, model: Model, author: Student, number: Int) {
  (id, plain) = (@claim_id(author, number), model.students[author].claims[number - 1])
  file = @students[author].send(Server.cases.one(id))
  expect file.shown.features.sorted() == model.features(author, number)
  expect file.bases.map(it => it.number) + [number] == model.chain(author, number)
  expect file.dependents.map(it => it.number) == model.dependents(author, number)
  expect file.shown.standing == standing(plain)
  expect file.case.chart.any(it => it.has_every_feature()) == model.is_anticipated(author, number)
  expect (file.case.disclosure?.lacking.is_empty() == false) == model.is_undisclosed(author, number)
  expect file.ruling.map(it => (it.decision, it.is_supported, plain_appeal(it.appeal)))
    == plain.ruling.map(
      it => (decision(it.verdict), model.supports(it.verdict, author, number), it.appeal)
    )

  charted = @room.ida.send(Server.cases.one(id)).rivals
  expect file.rivals == if model.are_revealed { charted } else { none }
  expect charted?.counts
    == if model.rivals.is_empty() { none } else { model.counts(author, number) }
  expect (charted?.columns else []).map(it => (it.invention.id, it.has_every_feature())).sorted()
    == model.rivals.map((rival_id, terms) => (rival_id, model.falls_within(terms, author, number)))

  entries = @students[author].send(Server.history.of_claim(id)).entries
  expect entries.reversed().map(entry => in_words(entry.event)) == plain.history

  // A button is offered just when pressing it would work. A step only names claims 1 to 4.
  expect file.may_amend == (not model.is_closed and not plain.is_withdrawn)
  if number > 4 { return }
  classmate = 1 - author
  expect not file.may_rule and file.may_appeal == accepts(model, :appeal(author, author, number))
  if model.students[classmate].is_enrolled {
    examined = @students[classmate].send(Server.cases.one(id))
    expect examined.may_rule == accepts(model, :rule(classmate, author, number, :allowed))
    expect examined.narrower?.claims.map(it => it.number)
      == if examined.may_rule { model.under_the_box(author, number) } else { none }
  } else {
    expect @students[classmate].send(Server.cases.one(id)) fails e and e.kind is :not_found
  }

  expect @room.ida.send(Server.cases.one(id)).may_reopen == accepts(model, :reopen(author, number))
}

fn accepts(model: Model, step: Step) -> Bool {
  var trial = copy model
  trial.take_step(step)
}

fn plain_appeal(appeal: Appeal) -> PlainAppeal {
  match appeal {
    :not_made => :not_made
    :pending(_) => :pending
    :dismissed => :dismissed
  }
}

fn in_words(event: Event) -> Text {
  match event {
    :filed(_) => "filed"
    :amended(_, _) => "amended"
    :corrected(_, _) => "corrected"
    :withdrawn => "withdrawn"
    :ruled(_, is_allowed, is_supported) => ruling_in_words(is_allowed, is_supported)
    :reopened_by_amendment(number) => "reopened by amending {number}"
    :reopened_by_prior_art => "reopened by the prior art"
    :reopened_by_instructor => "reopened by the instructor"
    :reopened_by_removal => "reopened by a removal"
    :appealed => "appealed"
    :upheld => "upheld"
  }
}

// The docket is compared after each step, and everything else at the end.
fn compare(steps: [Step]) {
  play(() => {
    class = Class()
    var model = Model {}
    for step in steps {
      before = copy model
      if model.take_step(step) {
        class.send(before, step)
      } else {
        expect class.send(before, step) fails e and e.kind is :invalid | :forbidden | :not_found
      }

      class.compare_docket(model)
    }

    class.compare_prior_art(model)
    class.compare_figures(model)
    for author in enrolled(model) {
      for number in 1..=model.students[author].claims.size {
        class.compare_claim(model, author, number)
      }
    }
  })
}

// ## The tests

// These give the other steps something to work on.
const opening: List<Step> = [
  :invent([3, 6]),
  :invent([4, 8]),
  :file(0, none, [1]),
  :file(0, 1, [5]),
  :file(0, 2, [7]),
  :file(1, none, [7]),
  :file(1, 1, [2]),
  :rule(1, 0, 2, :anticipated(1)),
  :rule(1, 0, 3, :allowed),
  :rule(0, 1, 2, :obvious(1, 2)),
  :appeal(0, 0, 2),
  :add_rival([3, 6, 8]),
]

type Steps = List<Step> where it.size <= 25

test "the server accepts just what the model does, and shows the same" (steps: Steps) {
  set_time_limit(5m)
  compare(opening + steps)
}

// With the opening, this has every kind of step, and all of them are accepted.
const tour: List<Step> = [
  :uphold(0, 2),
  :change_invention(1, [3, 8]),
  :rule(1, 0, 2, :obvious(1, 2)),
  :add_term(5),
  :move_term(2, 7),
  :remove(0),
  :invent([4, 10, 8]),
  :restart,
  :join(0),
  :rule(1, 0, 3, :anticipated(3)),
  :move_term(10, none),
  :rule(1, 0, 3, :anticipated(2)),
  :delete_invention(2),
  :delete_term(9),
  :rule(1, 0, 1, :unclear),
  :reopen(0, 1),
  :rule(1, 0, 3, :allowed),
  :rule(1, 0, 1, :unclear),
  :retitle(0, 1),
  :amend(0, 3, 1, [7, 5]),
  :amend(0, 1, none, [4]),
  :set_closed(true),
  :set_closed(false),
  :withdraw(0, 3),
  :rule(1, 0, 2, :unclear),
  :appeal(0, 0, 2),
  :remove(0),
  :remove_and_reopen(1),
  :join(0),
  :join(1),
  :rule(1, 0, 2, :allowed),
  :add_client([4]),
  :rule(1, 0, 1, :undisclosed),
  :rule(1, 0, 2, :undisclosed),
  :change_client([4, 6]),
  :delete_client,
  :rule(1, 0, 2, :allowed),
  :add_rival([4, 6]),
  :change_rival(1, [4, 5]),
  :reveal_rivals,
  :delete_rival(2),
  :file(1, 2, [6]),
  :rule_together(0, 1, 1, :allowed),
]

test "the server agrees with the model at each point of a tour through every kind of step" {
  var model = Model {}
  for step in opening + tour { expect model.take_step(step) }
  expect model.students[0].claims[2].history.count(it => it == "reopened by the prior art") == 3
  expect model.catches(0) == [[2]]
  expect model.is_anticipated(1, 2)
    and model.students[1].claims.map(it => it.ruling?.verdict == :allowed) == [true, false, true]
  compare(opening + tour[..each(0..=tour.size)])
}

// ## Long walks
// Most generated steps are refused, so the first test seldom gets a claim through several rulings.

fn random_step(edit rng: Rng, model: Model) -> Step {
  (by, author, number): (Student, Student, Number) = (rng.below(2), rng.below(2), 1 + rng.below(4))
  (cited, other): (Cited, Cited) = (1 + rng.below(5), 1 + rng.below(5))
  term: Term = 1 + rng.below(10)
  base: Number? = Number.of(rng.below(4))
  under: Term? = Term.of(rng.below(14))
  terms: Terms = List.filled_by(1 + rng.below(2), _ => Term(1 + rng.below(10)))
  product = restated(model, author, number) else terms  // It falls within that claim.
  verdicts: [Verdict] = [
    :allowed,
    :allowed,
    :anticipated(cited),
    :obvious(cited, other),
    :unclear,
    :undisclosed,
  ]
  match rng.below(44) {
    0 => :file(by, base, terms)
    1..=2 => :amend(by, number, base, terms)
    3 => if rng.chance(0.3) { :withdraw(by, number) } else { :restart }
    4..=11 => :rule(by, author, number, verdicts[rng.below(6)])
    12..=14 => :appeal(by, author, number)
    15..=16 => :uphold(author, number)
    17 => :reopen(author, number)
    18 => :invent(terms)
    19..=20 => :change_invention(cited, terms)
    21 => :delete_invention(cited)
    22 => if rng.chance(0.5) { :add_term(under) } else { :delete_term(term) }
    23 => :move_term(term, under)
    24 => if rng.chance(0.4) { :remove(by) } else { :restart }
    25..=26 => :join(by)
    27..=28 => :retitle(by, number)
    29..=30 => :amend(by, number, base, restated(model, by, number) else terms)
    31 => if rng.chance(0.4) { :remove_and_reopen(by) } else { :join(by) }
    32 => :add_client(product)
    33 => :change_client(product)
    34 => if rng.chance(0.5) { :delete_client } else { :change_client(terms) }
    35..=36 => :add_rival(product)
    37 => :change_rival(cited, product)
    38 => if rng.chance(0.6) { :delete_rival(cited) } else { :reveal_rivals }
    39..=41 => :rule_together(by, author, number, :allowed)
    42 => :rule_together(by, author, number, verdicts[rng.below(6)])
    else => :set_closed(rng.chance(0.2))
  }
}

// All that a claim includes, in another order. Listing that is a correction, unless the new base
// brings more.
fn restated(model: Model, author: Student, number: Int) -> Terms? {
  if model.claim_of(author, number) is none { return none }
  Terms.of(model.features(author, number).reversed().map(term => Term(term)))
}

// It passes over nine in ten of the steps that would be refused, or would change nothing.
fn long_walk(seed: u32) -> List<Step> {
  var rng = random.new(seed), model = Model {}, steps = copy opening
  for step in opening { _ = model.take_step(step) }
  while steps.size < 100 {
    (step, before) = (random_step(edit rng, model), copy model)
    _ = model.take_step(step)
    if model != before or rng.chance(0.1) { steps.push(step) }
  }

  steps
}

test "the server agrees with the model over a long walk" (seed: u32) {
  set_time_limit(5m)
  compare(long_walk(seed))
}
