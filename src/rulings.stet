// Examining a classmate's claim.
import calls { Seen }
import server/backend { Tx }
import ../share/coverage { Coverage }
import ../share/decision { Decision, chart_supports }
import ../share/prior_art { PriorArt }
import ./access
import ./application { Application, Remarks, Ruling }
import ./cases { Case }
import ./events { Event }
import ./history
import ./narrower { Narrower }
import ./state { State }

// To allow claims together, `along` has the narrower ones that the examiner's form listed.
export mutation rule(
  edit db: State,
  edit tx: Tx,
  seen: Seen<Case>,
  decision: Decision,
  reasons: Remarks,
  // allow(unchecked-edit): the default lists no claims, so nothing in it can have changed.
  along: Seen<Narrower?> = Seen.of(none),
) {
  spec about = seen.value.id
  spec art = (old db).prior_art_of(about.exercise_id)
  spec was = (old db).on_file(about.exercise_id, about.author_id)
  claim if succeeds { seen.value.is_current(old db) }
  claim if succeeds and along.value is some(listed) {
    decision is :allowed and listed.is_current(art, was, about.number)
  }

  // The examined claim and each listed one get the same ruling, and no other claim changes.
  claim if succeeds {
    application.is_ruled_on(
      was,
      db.on_file(about.exercise_id, about.author_id),
      [about.number] + narrower.numbers(along.value),
      Ruling { examiner_id: tx.user_id, decision, reasons, made: tx.now },
    )
      and db.applications.differs_only_at(
        (old db).applications,
        (about.exercise_id, about.author_id),
      )
  }

  claim if succeeds {
    does_no_harm(art, was, db.on_file(about.exercise_id, about.author_id), about.number)
  }

  // The history's mark, which the instructor's figures count, goes by the chart of the day.
  claim before history.record(_, _, ruled_id, event, _) {
    event is :ruled(_, _, mark)
      and mark == chart_supports(art, decision, was.features(ruled_id.number))
  }

  id = seen.value.id
  seat = access.seat_to(:take_part, db, tx, id.exercise_id)
  coverage = Coverage(access.prior_art(db, seat))
  var filings = access.application_to_examine(db, seat, id.author_id)
  current = cases.case_of(coverage.art, filings, id)
  is_supported = decision.is_supported(coverage, filings.features(id.number))
  together = if along.value is none {
    none
  } else {
    narrower.to_allow_together(coverage, filings, id.number)
  }

  if together is not none and decision is not :allowed {
    fail calls.invalid("Claims can only be rejected one at a time.")
  }

  // This comes before the comparisons, since "already ruled on" says more than "it has changed".
  others = narrower.numbers(together)
  ruling = Ruling { examiner_id: seat.user_id, decision, reasons, made: tx.now }
  filings.rule_on_each([id.number] + others, ruling)
  seen.check_unchanged(current)
  along.check_unchanged(together)
  check_grounds(coverage.art, decision, reasons)
  db.put_application(tx, id.exercise_id, id.author_id, filings)

  summary = decision.in_words(coverage.art)
  ruled = Event.ruled(summary, decision is :allowed, is_supported)
  history.record(edit db, edit tx, id, ruled, remarks: reasons)
  allowed = Event.ruled(summary, is_allowed: true, is_supported: true)
  history.record_on_each(edit db, edit tx, seat, id.author_id, others, allowed, remarks: reasons)
}

// No ruling or appeal is replaced. Any claim that changes besides the examined one builds on it,
// and is now allowed, with the chart's support.
spec fn does_no_harm(art: PriorArt, was: Application, now: Application, examined: Int) -> Bool {
  every number, filed in was.claims {
    now.claims.get(number) == filed
      or (filed.status is :waiting(_)
        and (number == examined
          or (was.descends(number, examined)
            and now.ruling(number)?.decision == :allowed
            and chart_supports(art, :allowed, was.features(number)))))
  }
}

fn check_grounds(art: PriorArt, decision: Decision, reasons: Str) {
  if decision is not :allowed and reasons.is_blank() {
    fail calls.invalid("Give your reasons, so that the author can answer them.", field: "reasons")
  }

  if decision is :undisclosed and art.client is none {
    fail calls.invalid("There's no client's invention for the claim to describe.")
  }

  if decision.cited().any(id => art.invention(id) is none) {
    fail calls.invalid("That invention has been deleted.")
  }

  if decision is :obvious(first, second) and first == second {
    fail calls.invalid("Choose two different inventions to combine.")
  }
}
