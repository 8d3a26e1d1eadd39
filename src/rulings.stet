// Examining a classmate's claim.
import calls { Seen }
import server/backend { Tx }
import ../share/decision { Decision, chart_supports }
import ../share/prior_art { PriorArt }
import ../share/search { Search }
import ./access
import ./application { Remarks, Ruling }
import ./cases { Case }
import ./events { Event }
import ./history
import ./state { State }

export mutation rule(
  edit db: State,
  edit tx: Tx,
  seen: Seen<Case>,
  decision: Decision,
  reasons: Remarks,
) {
  claim if succeeds { seen.value.is_current(old db) }

  // The history's mark, which the instructor's figures count, goes by the chart of the day.
  spec about = seen.value.id
  spec features = (old db).on_file(about.exercise_id, about.author_id).features(about.number)
  spec is_sound = chart_supports((old db).prior_art_of(about.exercise_id), decision, features)
  claim before history.record(_, _, _, event, _) {
    event is :ruled(_, _, mark) and mark == is_sound
  }

  id = seen.value.id
  seat = access.seat_to(:take_part, db, tx, id.exercise_id)
  art = access.prior_art(db, seat)
  var filings = access.application_to_examine(db, seat, id.author_id)
  current = cases.case_of(art, filings, id)
  is_supported = decision.is_supported(Search(art), filings.features(id.number))

  // This comes before the comparison, since "already ruled on" says more than "it has changed".
  filings.rule(id.number, Ruling { examiner_id: seat.user_id, decision, reasons, made: tx.now })
  seen.check_unchanged(current)
  check_grounds(art, decision, reasons)
  db.put_application(tx, id.exercise_id, id.author_id, filings)

  ruled = Event.ruled(decision.in_words(art), decision is :allowed, is_supported)
  history.record(edit db, edit tx, id, ruled, remarks: reasons)
}

fn check_grounds(art: PriorArt, decision: Decision, reasons: Str) {
  if decision is not :allowed and reasons.is_blank() {
    fail calls.invalid("Give your reasons, so that the author can answer them.", field: "reasons")
  }

  if decision is :undisclosed and art.client is none {
    fail calls.invalid("There's no client's invention for the claim to describe.")
  }

  if decision.cited().any(id => art.invention(id) is none) {
    fail calls.invalid("That invention has been deleted.")
  }

  if decision is :obvious(first, second) and first == second {
    fail calls.invalid("Choose two different inventions to combine.")
  }
}
