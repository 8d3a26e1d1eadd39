// A slow, plain model of SPEC.md and NOTES.md, which model_check.tests compares the server with. It
// shares no code with the server.

pub type Student = Int where 0 <= it <= 1
pub type Number = Int where 1 <= it <= 4
pub type Term = Int where 1 <= it <= 10  // The tenth is there once a step has added it.
pub type Terms = List<Term> where 1 <= it.size <= 3
pub type Cited = Int where 1 <= it <= 5
pub type Verdict = allowed | anticipated(Cited) | obvious(Cited, Cited) | unclear | undisclosed

pub type Step =
  | file(by: Student, base: Number?, terms: Terms)
  | amend(by: Student, number: Number, base: Number?, terms: Terms)
  | retitle(by: Student, number: Number)
  | withdraw(by: Student, number: Number)
  | rule(by: Student, author: Student, number: Number, verdict: Verdict)
  | rule_together(by: Student, author: Student, number: Number, verdict: Verdict)
  | appeal(by: Student, author: Student, number: Number)
  | uphold(author: Student, number: Number)
  | reopen(author: Student, number: Number)
  | invent(terms: Terms)
  | change_invention(id: Cited, terms: Terms)
  | delete_invention(id: Cited)
  | add_client(terms: Terms)
  | change_client(terms: Terms)
  | delete_client
  | add_rival(terms: Terms)
  | change_rival(id: Cited, terms: Terms)
  | delete_rival(id: Cited)
  | reveal_rivals
  | add_term(under: Term?)
  | move_term(term: Term, under: Term?)
  | delete_term(term: Term)
  | remove(student: Student)
  | remove_and_reopen(student: Student)
  | join(student: Student)
  | set_closed(is_closed: Bool)
  | restart

pub type PlainAppeal = not_made | pending | dismissed
pub data PlainRuling { examiner: Student, verdict: Verdict, appeal: PlainAppeal = :not_made }

pub data PlainClaim {
  base: Number?,
  terms: Terms,
  title: Text = "A stool",
  is_withdrawn: Bool = false,
  ruling: PlainRuling? = none,
  history: List<Text> = ["filed"],
}

pub data PlainStudent {
  is_enrolled: Bool = true,
  claims: List<PlainClaim> = [],
  amendments: Int = 0,
  rulings: Int = 0,
  rulings_against_chart: Int = 0,
}

// The terms are those of `small_tree.with_terms`, each with its parent.
const first_terms: List<(Int, Int?)> = [
  (1, none), (2, 1), (3, 2), (4, 1), (5, none), (6, 5), (7, none), (8, 7), (9, none),
]

pub data Model {
  students: List<PlainStudent> = [PlainStudent {}, PlainStudent {}],
  parents: Map<Int, Int?> = Map.of(first_terms, pair => pair),
  inventions: Map<Int, Terms> = Map(),
  client: Terms? = none,
  rivals: Map<Int, Terms> = Map(),
  are_revealed: Bool = false,
  next_rival: Int = 1,
  next_invention: Int = 1,
  next_term: Int = 10,
  is_closed: Bool = false,
}

// ## The comparison

fn Model.covers(self, earlier: Int, claimed: Int) -> Bool {
  var term = earlier
  while term != claimed { term = (@parents.get(term) else none) else return false }
  true
}

pub fn Model.claim_of(self, author: Student, number: Int) -> PlainClaim? {
  @students[author].claims.get(number - 1)
}

pub fn Model.chain(self, author: Student, number: Int) -> List<Int> {
  var found: List<Int> = [number]
  while @claim_of(author, found[0])?.base is some(base) { found.insert(0, base) }
  found
}

pub fn Model.dependents(self, author: Student, number: Int) -> List<Int> {
  List.filled_by(@students[author].claims.size, i => i + 1).filter(other => {
    other != number and @is_live(author, other) and @chain(author, other).has(number)
  })
}

// In the order of their ids.
pub fn Model.features(self, author: Student, number: Int) -> List<Int> {
  chain = @chain(author, number).map(base => @students[author].claims[base - 1])
  @parents.keys().filter(term => chain.any(it => it.terms.any(own => own == term))).sorted()
}

fn Model.have_it_all(self, cited: [Int], author: Student, number: Int) -> Bool {
  cited.all(id => @inventions.has(id)) and @features(author, number).all(claimed => {
    @inventions.any((id, terms) => cited.has(id) and terms.any(term => @covers(term, claimed)))
  })
}

pub fn Model.is_anticipated(self, author: Student, number: Int) -> Bool {
  @inventions.keys().any(id => @have_it_all([id], author, number))
}

pub fn Model.falls_within(self, product: Terms, author: Student, number: Int) -> Bool {
  @features(author, number).all(claimed => product.any(term => @covers(term, claimed)))
}

pub fn Model.is_undisclosed(self, author: Student, number: Int) -> Bool {
  @client is some(client) and not @falls_within(client, author, number)
}

fn citations(verdict: Verdict) -> List<Int> {
  match verdict {
    :anticipated(id) => [id]
    :obvious(first, second) => [first, second]
    :allowed | :unclear | :undisclosed => []
  }
}

pub fn Model.supports(self, verdict: Verdict, author: Student, number: Int) -> Bool {
  match verdict {
    :allowed => not @is_anticipated(author, number) and not @is_undisclosed(author, number)
    :undisclosed => @is_undisclosed(author, number)
    :unclear => true
    else => @have_it_all(citations(verdict), author, number)
  }
}

// What the form lists under "Also allow the claims that build on it".
pub fn Model.under_the_box(self, author: Student, number: Int) -> List<Int> {
  @dependents(author, number).filter(other => {
    @claim_of(author, other)?.ruling is none and @supports(:allowed, author, other)
  })
}

pub fn Model.counts(self, author: Student, number: Int) -> Bool {
  @claim_of(author, number)?.ruling?.verdict == :allowed and @supports(:allowed, author, number)
}

// For each rival, the numbers of this student's claims that catch it.
pub fn Model.catches(self, author: Student) -> List<List<Int>> {
  numbers = List.filled_by(@students[author].claims.size, i => i + 1)
  @rivals.values().map(rival => {
    numbers.filter(number => @counts(author, number) and @falls_within(rival, author, number))
  })
}

// ## The steps
// Each returns false if it should be refused, and has then changed nothing.

pub fn Model.take_step(edit self, step: Step) -> Bool {
  if @is_closed and step is not :remove(_) | :reveal_rivals | :set_closed(_) | :restart {
    return false
  }

  if involved(step).any(student => not @students[student].is_enrolled) { return false }
  match step {
    :file(by, base, terms) => @file(by, base, terms)
    :amend(by, number, base, terms) => @amend(by, number, base, terms)
    :retitle(by, number) => @retitle(by, number)
    :withdraw(by, number) => @withdraw(by, number)
    :rule(by, author, number, verdict) => @rule(by, author, number, verdict)
    :rule_together(by, author, number, verdict) => @rule_together(by, author, number, verdict)
    :appeal(by, author, number) =>
      by == author and @move_appeal(author, number, :not_made, :pending, "appealed")
    :uphold(author, number) => @move_appeal(author, number, :pending, :dismissed, "upheld")
    :reopen(author, number) => @reopen(author, number, "reopened by the instructor")
    :invent(_)
      | :change_invention(_, _)
      | :delete_invention(_)
      | :add_client(_)
      | :change_client(_)
      | :delete_client
      | :add_term(_)
      | :move_term(_, _)
      | :delete_term(_) => @change_prior_art(step)
    :add_rival(_) | :change_rival(_, _) | :delete_rival(_) | :reveal_rivals => @change_rivals(step)
    :remove(student) | :join(student) => {
      @students[student].is_enrolled = step is :join(_)
      true
    }
    :remove_and_reopen(student) => @remove_and_reopen(student)
    :set_closed(is_closed) => {
      @is_closed = is_closed
      true
    }
    :restart => true
  }
}

// The students who take a step, or whose claim it's about.
fn involved(step: Step) -> List<Student> {
  match step {
    :file(by, _, _) | :amend(by, _, _, _) | :retitle(by, _) | :withdraw(by, _) => [by]
    :rule(by, author, _, _) | :rule_together(by, author, _, _) | :appeal(by, author, _) => [
      by,
      author,
    ]
    :uphold(author, _) | :reopen(author, _) => [author]
    else => []
  }
}

fn Model.is_live(self, author: Student, number: Int) -> Bool {
  @claim_of(author, number)?.is_withdrawn == false
}

fn Model.may_list(self, terms: Terms) -> Bool {
  terms.all(term => @parents.has(term) and terms.count(it => it == term) == 1)
}

fn Model.may_write(self, by: Student, number: Int, base: Number?, terms: Terms) -> Bool {
  @may_list(terms) and (base is none or (base is some(it) and it < number and @is_live(by, it)))
}

fn Model.file(edit self, by: Student, base: Number?, terms: Terms) -> Bool {
  if not @may_write(by, @students[by].claims.size + 1, base, terms) { return false }
  @students[by].claims.push(PlainClaim { base, terms })
  true
}

fn Model.amend(edit self, by: Student, number: Int, base: Number?, terms: Terms) -> Bool {
  if not @is_live(by, number) or not @may_write(by, number, base, terms) { return false }
  was = copy @students[by].claims[number - 1]
  if was.base == base and was.terms == terms { return false }

  included = @features(by, number)
  @students[by].claims[number - 1] = PlainClaim { ..was, base, terms }
  if @features(by, number) == included {
    @note_correction(by, number)
    return true
  }

  @students[by].claims[number - 1].ruling = none
  @students[by].claims[number - 1].history.push("amended")
  @students[by].amendments += 1
  for other in 1..=@students[by].claims.size {
    if @chain(by, other).has(number) { _ = @reopen(by, other, "reopened by amending {number}") }
  }

  true
}

pub fn next_title(title: Str) -> Text {
  if title == "A stool" { "A stool." } else { "A stool" }
}

fn Model.retitle(edit self, by: Student, number: Int) -> Bool {
  if not @is_live(by, number) { return false }
  edit retitled = @students[by].claims[number - 1]
  retitled.title = next_title(retitled.title)
  @note_correction(by, number)
  true
}

fn Model.note_correction(edit self, by: Student, number: Int) {
  edit corrected = @students[by].claims[number - 1]
  corrected.history.push("corrected")
  if corrected.ruling?.verdict == :unclear { corrected.ruling = none }
}

fn Model.withdraw(edit self, by: Student, number: Int) -> Bool {
  was = @claim_of(by, number) else return false
  if was.is_withdrawn { return true }
  if @students[by].claims.any(it => it.base == number and not it.is_withdrawn) { return false }
  @students[by].claims[number - 1] = PlainClaim {
    ..was,
    is_withdrawn: true,
    ruling: none,
    history: was.history + ["withdrawn"],
  }

  true
}

fn Model.rule(edit self, by: Student, author: Student, number: Int, verdict: Verdict) -> Bool {
  if by == author or not @is_live(author, number) { return false }
  if @claim_of(author, number)?.ruling is not none { return false }
  if citations(verdict).any(id => not @inventions.has(id)) { return false }
  if verdict is :undisclosed and @client is none { return false }
  if verdict is :obvious(first, second) and first == second { return false }

  is_supported = @supports(verdict, author, number)
  @students[by].rulings += 1
  if not is_supported { @students[by].rulings_against_chart += 1 }
  edit ruled = @students[author].claims[number - 1]
  ruled.ruling = PlainRuling { examiner: by, verdict }
  ruled.history.push(ruling_in_words(verdict is :allowed, is_supported))
  true
}

fn Model.rule_together(
  edit self,
  by: Student,
  author: Student,
  number: Int,
  verdict: Verdict,
) -> Bool {
  if verdict is not :allowed or not @rule(by, author, number, verdict) { return false }
  for other in @under_the_box(author, number) { _ = @rule(by, author, other, :allowed) }
  true
}

pub fn ruling_in_words(is_allowed: Bool, is_supported: Bool) -> Text {
  "{if is_allowed { "allowed" } else { "rejected" }} {if is_supported { "by" } else { "against" }} the chart"
}

fn Model.move_appeal(
  edit self,
  author: Student,
  number: Int,
  from: PlainAppeal,
  to: PlainAppeal,
  entry: Str,
) -> Bool {
  ruling = @claim_of(author, number)?.ruling else return false
  if ruling.verdict is :allowed or ruling.appeal != from { return false }
  edit appealed = @students[author].claims[number - 1]
  appealed.ruling = PlainRuling { ..ruling, appeal: to }
  appealed.history.push(entry)
  true
}

fn Model.reopen(edit self, author: Student, number: Int, entry: Str) -> Bool {
  if @claim_of(author, number)?.ruling is none { return false }
  edit reopened = @students[author].claims[number - 1]
  reopened.ruling = none
  reopened.history.push(entry)
  true
}

fn Model.remove_and_reopen(edit self, student: Student) -> Bool {
  @students[student].is_enrolled = false
  for author in 0..2 {
    for number in 1..=@students[author].claims.size {
      if @claim_of(author, number)?.ruling?.examiner == student {
        _ = @reopen(author, number, "reopened by a removal")
      }
    }
  }

  true
}

fn Model.change_prior_art(edit self, step: Step) -> Bool {
  before = copy self
  match step {
    :invent(terms) if @may_list(terms) => {
      @inventions[@next_invention] = terms
      @next_invention += 1
    }
    :change_invention(id, terms) if @inventions.has(id) and @may_list(terms) =>
      @inventions[id] = terms
    :delete_invention(id) if @inventions.has(id) => @inventions.retain((other, _) => other != id)
    :add_client(terms) if @client is none and @may_list(terms) => {
      @client = terms
      @next_invention += 1
    }
    :change_client(terms) if @client is not none and @may_list(terms) => @client = terms
    :delete_client if @client is not none => @client = none
    :add_term(under) if @may_put_under(@next_term, under) => {
      @parents[@next_term] = under
      @next_term += 1
    }
    :move_term(term, under) if @parents.has(term) and @may_put_under(term, under) =>
      @parents[term] = under
    :delete_term(term) if @parents.has(term) and not @is_used(term) =>
      @parents.retain((other, _) => other != term)
    else => return false
  }

  @reopen_undermined(before)
  true
}

fn Model.change_rivals(edit self, step: Step) -> Bool {
  match step {
    :add_rival(terms) if @rivals.size < 20 and @may_list(terms) => {
      @rivals[@next_rival] = terms
      @next_rival += 1
    }
    :change_rival(id, terms) if @rivals.has(id) and @may_list(terms) => @rivals[id] = terms
    :delete_rival(id) if @rivals.has(id) => @rivals.retain((other, _) => other != id)
    :reveal_rivals => @are_revealed = true
    else => return false
  }

  true
}

fn Model.may_put_under(self, term: Int, under: Term?) -> Bool {
  parent = under else return true
  @parents.has(parent) and not @covers(parent, term)
}

fn Model.is_used(self, term: Term) -> Bool {
  @parents.any((_, parent) => parent == term)
    or @inventions.any((_, terms) => terms.has(term))
    or @client?.has(term) == true
    or @rivals.any((_, terms) => terms.has(term))
    or @students.any(student => student.claims.any(it => it.terms.has(term)))
}

fn Model.reopen_undermined(edit self, before: Model) {
  for author in 0..2 {
    for i, was in before.students[author].claims {
      (number, verdict) = (i + 1, was.ruling?.verdict else continue)
      if citations(verdict).any(id => not @inventions.has(id))
          or (verdict is :undisclosed and @client is none)
          or (before.supports(verdict, author, number) and not @supports(verdict, author, number)) {
        _ = @reopen(author, number, "reopened by the prior art")
      }
    }
  }
}
