// One claim as the whole class sees it, with its chart and its ruling.
import server/backend { User }
import ../share/chart { Column, Disclosure }
import ../share/coverage { Coverage }
import ../share/decision { Decision, chart_supports }
import ../share/prior_art { PriorArt }
import ../share/terms { TermId, Tree }
import ./access { ExaminerAddress, Seat }
import ./account
import ./application { Appeal, Application, Wording }
import ./catches
import ./claims { ShownClaim }
import ./narrower { Narrower }
import ./state { State }

pub data ClaimId { exercise_id: Text, author_id: Text, number: Int }

pub fn ClaimId.own(seat: Seat, number: Int) -> ClaimId {
  ClaimId { exercise_id: seat.exercise_id, author_id: seat.user_id, number }
}

// All that a ruling rests on. A mutation that's given one refuses if any of it has changed since.
pub data Case {
  id: ClaimId,
  wordings: List<Wording>,  // The claim's own, after those of the claims that it builds on.
  chart: List<Column>,
  disclosure: Disclosure?,
  term_names: List<(TermId, Text)>,  // Of each term in the wordings and the chart.
  revision: Int,
}

pub fn case_of(art: PriorArt, filings: Application, id: ClaimId) -> Case {
  claim if succeeds { result.id == id and result.shows(art, filings) }

  features = filings.features(id.number)
  columns = chart.columns(art, features)
  in_cells = columns.flat_map(column => column.cells.filter_map(cell => cell.term()))
  Case {
    id,
    wordings: filings.chain(id.number).map(base => filings.get(base).wording),
    chart: columns,
    disclosure: chart.disclosure(art, features),
    term_names: named(art.tree, features + in_cells),
    revision: filings.get(id.number).revision,
  }
}

pub fn named(tree: Tree, terms: [TermId]) -> List<(TermId, Text)> {
  claim every term in terms { result.has((term, tree.name(term))) }

  Set.of(terms).into_list().map(term => (term, tree.name(term)))
}

// Whether the saved claim is still as this case shows it. By its revision, it also hasn't been
// reworded, ruled on or reopened in between, even if it then came back to the same words and the
// same chart.
pub spec fn Case.is_current(self, db: State) -> Bool {
  @shows(db.prior_art_of(@id.exercise_id), db.on_file(@id.exercise_id, @id.author_id))
}

spec fn Case.shows(self, art: PriorArt, filings: Application) -> Bool {
  features = filings.features(@id.number)
  filings.claims.get(@id.number)?.revision == @revision
    and @wordings.map(wording => some(wording))
      == filings.chain(@id.number).map(base => filings.claims.get(base)?.wording)
    and @chart == chart.columns(art, features)
    and @disclosure == chart.disclosure(art, features)
    and every term in features { @term_names.has((term, art.tree.name(term))) }
}

pub data ShownRuling {
  examiner: Text,
  address: ExaminerAddress,
  decision: Decision,
  reasons: Text,
  made: Moment,
  is_supported: Bool,
  appeal: Appeal,
}

fn shown_ruling(
  db: State,
  seat: Seat,
  coverage: Coverage,
  filings: Application,
  number: Int,
) -> ShownRuling? {
  ruling = try filings.ruling(number)
  ShownRuling {
    examiner: account.name_of(db, ruling.examiner_id),
    address: access.examiner_address(db, seat, ruling.examiner_id),
    decision: ruling.decision,
    reasons: ruling.reasons,
    made: ruling.made,
    is_supported: ruling.decision.is_supported(coverage, filings.features(number)),
    appeal: filings.appeal_of(number),
  }
}

// This isn't part of the Case, since no ruling rests on the rivals.
pub data RivalChart { columns: List<Column>, counts: Bool }

// It's none if there are no rivals, and just the same if they're secret.
fn rival_chart(
  db: State,
  seat: Seat,
  coverage: Coverage,
  filings: Application,
  number: Int,
) -> RivalChart? {
  if not seat.may_see_rivals { return none }
  rivals = access.rivals(db, seat).products
  if rivals.is_empty() { return none }
  RivalChart {
    columns: chart.closest_first(coverage.art.tree, rivals, filings.features(number)),
    counts: catches.counts(coverage, filings, number),
  }
}

pub data CaseFile {
  case: Case,
  author: Text,
  shown: ShownClaim,
  bases: List<ShownClaim>,       // The claims that it builds on, however far back.
  dependents: List<ShownClaim>,  // Those that build on it.
  narrower: Narrower?,           // Those to allow together with it, if the reader may rule.
  ruling: ShownRuling?,
  rivals: RivalChart?,
  is_mine: Bool,
  may_amend: Bool,
  may_rule: Bool,
  may_appeal: Bool,
  may_reopen: Bool,
}

export query one(user: User, db: State, id: ClaimId) -> CaseFile {
  claim if succeeds { is_charted(result, db, id) }

  case_file(db, access.seat(db, user, id.exercise_id), id)
}

export query own(user: User, db: State, exercise_id: Text, number: Int) -> CaseFile {
  claim if succeeds {
    is_charted(result, db, ClaimId { exercise_id, author_id: user.id, number })
  }

  seat = access.seat(db, user, exercise_id)
  case_file(db, seat, ClaimId.own(seat, number))
}

// The chart, its verdict, the mark on the ruling and the list of narrower claims all go by every
// feature that a saved claim includes, and by its own exercise's terms and inventions.
spec fn is_charted(file: CaseFile, db: State, id: ClaimId) -> Bool {
  art = db.prior_art_of(id.exercise_id)
  filings = db.on_file(id.exercise_id, id.author_id)
  features = filings.features(id.number)
  file.shown.features == features
    and file.case.chart == chart.columns(art, features)
    and file.case.disclosure == chart.disclosure(art, features)
    and file.shown.is_anticipated == chart.is_anticipated(art, features)
    and file.shown.is_undisclosed == chart.is_undisclosed(art, features)
    and file.ruling?.decision == filings.ruling(id.number)?.decision
    and (if file.narrower is some(listed) { listed.is_current(art, filings, id.number) })
    and (if file.rivals is some(shown) {
      shown.columns
          == chart.closest_first(art.tree, db.rivals_of(id.exercise_id).products, features)
        and shown.counts == catches.is_sound(art, filings, id.number)
    })
    and if file.ruling is some(ruling) {
      ruling.is_supported == chart_supports(art, ruling.decision, features)
    }
}

fn case_file(db: State, seat: Seat, id: ClaimId) -> CaseFile {
  claim if succeeds and seat.exercise_id == id.exercise_id { is_charted(result, db, id) }

  (coverage, filings) =
    (Coverage(access.prior_art(db, seat)), access.application_of(db, seat, id.author_id))
  shown = claims.shown(coverage, filings, id.number)
  others = filings.claims.keys()
    .filter(it => it != id.number)
    .map(it => claims.shown(coverage, filings, it))
  may_rule = seat.may_examine(id.author_id) and shown.standing is :waiting
  CaseFile {
    case: case_of(coverage.art, filings, id),
    author: account.name_of(db, id.author_id),
    bases: others.filter(it => shown.chain.has(it.number)),
    dependents: others.filter(it => it.chain.has(id.number) and it.standing is not :withdrawn),
    narrower: if may_rule {
      narrower.to_allow_together(coverage, filings, id.number)
    } else {
      none
    },
    ruling: shown_ruling(db, seat, coverage, filings, id.number),
    rivals: rival_chart(db, seat, coverage, filings, id.number),
    is_mine: seat.is_author(id.author_id),
    may_amend: seat.may_amend(id.author_id) and shown.standing is not :withdrawn,
    may_rule,
    may_appeal: seat.may_amend(id.author_id)
      and shown.standing is :rejected
      and filings.appeal_of(id.number) is :not_made,
    may_reopen: seat.may(:teach) and shown.standing is :allowed | :rejected,
    shown,
  }
}
