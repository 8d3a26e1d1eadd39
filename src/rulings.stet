// Examining a classmate's claim.
import calls { Seen }
import server/backend { Tx }
import ../share/decision { Decision, chart_supports }
import ../share/prior_art { PriorArt }
import ../share/search { Search }
import ./access
import ./application { Application, Remarks, Ruling }
import ./cases { Case }
import ./events { Event }
import ./history
import ./narrower { Narrower }
import ./state { State }

// If `along` has the claims that the examiner's form listed, those are allowed as well.
export mutation rule(
  edit db: State,
  edit tx: Tx,
  seen: Seen<Case>,
  decision: Decision,
  reasons: Remarks,
  // allow(unchecked-edit): the default lists no claims, so nothing in it can have changed.
  along: Seen<Narrower?> = Seen.of(none),
) {
  claim if succeeds { seen.value.is_current(old db) }

  // The history's mark, which the instructor's figures count, goes by the chart of the day.
  spec about = seen.value.id
  spec features = (old db).on_file(about.exercise_id, about.author_id).features(about.number)
  spec is_sound = chart_supports((old db).prior_art_of(about.exercise_id), decision, features)
  claim before history.record(_, _, _, event, _) {
    event is :ruled(_, _, mark) and mark == is_sound
  }

  id = seen.value.id
  seat = access.seat_to(:take_part, db, tx, id.exercise_id)
  search = Search(access.prior_art(db, seat))
  var filings = access.application_to_examine(db, seat, id.author_id)
  current = cases.case_of(search.art, filings, id)
  is_supported = decision.is_supported(search, filings.features(id.number))
  ruling = Ruling { examiner_id: seat.user_id, decision, reasons, made: tx.now }

  // This comes before the comparison, since "already ruled on" says more than "it has changed".
  filings.rule(id.number, ruling)
  seen.check_unchanged(current)
  others = allowed_along(search, filings, id.number, decision, along)
  check_grounds(search.art, decision, reasons)
  for number in others { filings.rule(number, ruling) }
  db.put_application(tx, id.exercise_id, id.author_id, filings)

  summary = decision.in_words(search.art)
  ruled = Event.ruled(summary, decision is :allowed, is_supported)
  history.record(edit db, edit tx, id, ruled, remarks: reasons)
  followed = Event.ruled(summary, is_allowed: true, is_supported: true)
  history.record_on_each(edit db, edit tx, seat, id.author_id, others, followed, remarks: reasons)
}

// The numbers of the claims to allow with claim `base`, if they're still as they were listed.
fn allowed_along(
  search: Search,
  filings: Application,
  base: Int,
  decision: Decision,
  along: Seen<Narrower?>,
) -> List<Int> {
  if along.value is none { return [] }
  if decision is not :allowed {
    fail calls.invalid("Claims can only be rejected one at a time.")
  }

  current = narrower.than(search, filings, base)
  along.check_unchanged(current)
  current.claims.map(it => it.number)
}

fn check_grounds(art: PriorArt, decision: Decision, reasons: Str) {
  if decision is not :allowed and reasons.is_blank() {
    fail calls.invalid("Give your reasons, so that the author can answer them.", field: "reasons")
  }

  if decision is :undisclosed and art.client is none {
    fail calls.invalid("There's no client's invention for the claim to describe.")
  }

  if decision.cited().any(id => art.invention(id) is none) {
    fail calls.invalid("That invention has been deleted.")
  }

  if decision is :obvious(first, second) and first == second {
    fail calls.invalid("Choose two different inventions to combine.")
  }
}
