// How each student is getting on, as an author and as an examiner. Only the instructor sees this.
import fields
import server/backend { User }
import ../share/coverage { Coverage }
import ../share/prior_art { Invention }
import ./access { Seat }
import ./account
import ./catches
import ./claims
import ./events { Event }
import ./state { State }

pub data Progress {
  key student_id: Text,
  name: Text,
  email: Text,

  // Their claims as they stand now.
  allowed: Int,
  rejected: Int,
  waiting: Int,
  rivals_caught: Int? = none,  // It's none if there are no rivals.

  // What they've done over the whole exercise. A ruling still counts once it has been reopened.
  amendments: Int = 0,
  rulings: Int = 0,
  rulings_against_chart: Int = 0,
}

pub Progress is fields.Fields

export query of_class(user: User, db: State, exercise_id: Text) -> List<Progress> {
  claim if succeeds {
    every listed in result {
      has_true_catch(db, exercise_id, listed.student_id, listed.rivals_caught)
    }
  }

  seat = access.seat(db, user, exercise_id)
  seat.permit(:manage)
  var by_student = Map<Text, Progress>()
  for student_id, filings in access.class_applications(db, seat) {
    standings = filings.claims.map((_, filed) => claims.standing(filed.status))
    by_student[student_id] = Progress {
      student_id,
      name: account.name_of(db, student_id),
      email: access.student_email(db, seat, student_id),
      allowed: standings.count(it => it is :allowed),
      rejected: standings.count(it => it is :rejected),
      waiting: standings.count(it => it is :waiting),
    }
  }

  access.for_each_entry(db, seat, entry => {
    if edit by_student.get(entry.actor_id) is some(actor) { actor.count(entry.event) }
  })

  (coverage, rivals) = (Coverage(access.prior_art(db, seat)), access.rivals(db, seat).products)
  by_student.values().map(listed => Progress {
    ..listed,
    rivals_caught: rivals_caught(db, seat, coverage, rivals, listed.student_id),
  })
}

fn rivals_caught(
  db: State,
  seat: Seat,
  coverage: Coverage,
  rivals: [Invention],
  student_id: Str,
) -> Int? {
  proved require identical(coverage.art, db.prior_art_of(seat.exercise_id))
  proved require identical(rivals, db.rivals_of(seat.exercise_id).products)
  claim has_true_catch(db, seat.exercise_id, student_id, result)

  if rivals.is_empty() { return none }
  catches.total(coverage, access.application_of(db, seat, student_id), rivals)
}

spec fn has_true_catch(db: State, exercise_id: Str, student_id: Str, shown: Int?) -> Bool {
  rivals = db.rivals_of(exercise_id).products
  (shown is none) == rivals.is_empty()
    and if shown is some(count) and db.enrollments.has((exercise_id, student_id)) {
      count == catches.number_caught(
        db.prior_art_of(exercise_id),
        db.on_file(exercise_id, student_id),
        rivals,
      )
    }
}

fn Progress.count(edit self, event: Event) {
  match event {
    :amended(_, _) => @amendments += 1
    :ruled(_, _, is_supported) => {
      @rulings += 1
      if not is_supported { @rulings_against_chart += 1 }
    }
    else => {}
  }
}
