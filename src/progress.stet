// How each student is getting on, as an author and as an examiner. Only the instructor sees this.
import fields
import server/backend { User }
import ./access
import ./account
import ./claims
import ./events { Event }
import ./state { State }

pub data Progress {
  key student_id: Text,
  name: Text,
  email: Text,

  // Their claims as they stand now.
  allowed: Int,
  rejected: Int,
  waiting: Int,

  // What they've done over the whole exercise. A ruling still counts once it has been reopened.
  amendments: Int = 0,
  rulings: Int = 0,
  rulings_against_chart: Int = 0,
}

pub Progress is fields.Fields

export query of_class(user: User, db: State, exercise_id: Text) -> List<Progress> {
  seat = access.seat(db, user, exercise_id)
  seat.permit(:manage)
  var by_student = Map<Text, Progress>()
  for student_id, filings in access.class_applications(db, seat) {
    standings = filings.claims.map((_, filed) => claims.standing(filed.status))
    by_student[student_id] = Progress {
      student_id,
      name: account.name_of(db, student_id),
      email: access.student_email(db, seat, student_id),
      allowed: standings.count(it => it is :allowed),
      rejected: standings.count(it => it is :rejected),
      waiting: standings.count(it => it is :waiting),
    }
  }

  access.for_each_entry(db, seat, entry => {
    if edit by_student.get(entry.actor_id) is some(actor) { actor.count(entry.event) }
  })

  by_student.values()
}

fn Progress.count(edit self, event: Event) {
  match event {
    :amended(_, _) => @amendments += 1
    :ruled(_, _, is_supported) => {
      @rulings += 1
      if not is_supported { @rulings_against_chart += 1 }
    }
    else => {}
  }
}
