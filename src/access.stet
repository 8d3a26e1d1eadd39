// Who may see and do what. Queries and mutations get their rows from these functions, and don't
// test the user themselves.
import calls
import server/backend { Tx, User }
import server/private_rows { Reader }
import ../share/prior_art { PriorArt }
import ./application { Application }
import ./events { Entry }
import ./join_code
import ./roles { Role }
import ./state { Exercise, HistoryKey, Rivals, State }

pub type SeatKind = instructor | student

// Someone's place in an exercise. Only this module can make one, so no export can skip the check.
pub check Seat {
  pub readonly exercise_id: Text,
  pub readonly user_id: Text,
  pub readonly kind: SeatKind,
  pub readonly is_closed: Bool,
  pub readonly may_see_rivals: Bool,
  reader: Reader,
} where reader.owner == exercise_id

fn find_seat(db: State, user_id: Str, rank: Int, exercise_id: Str) -> Seat? {
  // Its instructor and its students get a seat, and nobody else. It opens only that exercise's
  // rows.
  claim if result is some(found) {
    found.reader.owner == exercise_id
      and found.exercise_id == exercise_id
      and found.user_id == user_id
  }

  claim (result is not none)
    == (db.exercises.row(exercise_id) is some(row)
      and ((row.instructor_id == user_id and rank >= Role.instructor.rank())
        or db.enrollments.row((exercise_id, user_id)) is not none))

  claim if result is some(found) and db.exercises.row(exercise_id) is some(row) {
    found.is_closed == row.is_closed
      and (found.kind is :instructor)
        == (row.instructor_id == user_id and rank >= Role.instructor.rank())
      and found.may_see_rivals == (found.kind is :instructor or row.are_rivals_revealed)
  }

  exercise = try db.exercises.get(exercise_id)
  teaches = exercise.instructor_id == user_id and rank >= Role.instructor.rank()
  if not teaches and not db.enrollments.has((exercise_id, user_id)) { return none }
  kind: SeatKind = if teaches { :instructor } else { :student }
  Seat {
    exercise_id,
    user_id,
    kind,
    is_closed: exercise.is_closed,
    may_see_rivals: teaches or exercise.are_rivals_revealed,
    reader: private_rows.read_as(exercise_id),
  }
}

// An outsider gets the same answer whether or not the exercise exists.
const no_such_exercise = "That exercise doesn't exist, or you aren't in it."

// The seat to read from.
pub fn seat(db: State, user: User, exercise_id: Str) -> Seat {
  find_seat(db, user.id, user.role, exercise_id) else fail calls.not_found(no_such_exercise)
}

// The seat to make a change from.
pub fn seat_to(action: Action, db: State, tx: Tx, exercise_id: Str) -> Seat {
  found =
    find_seat(db, tx.user_id, tx.role, exercise_id) else fail calls.not_found(no_such_exercise)
  found.permit(action)
  found
}

// The user's seats, in the newest exercise first.
pub fn seats(db: State, user: User) -> List<Seat> {
  taught = db.exercises.all_with_key(it => it.instructor, user.id).keys()
  joined = db.enrollments.all_with_key(it => it.student, user.id).keys().map(key => key.0)
  (taught + joined).sorted().reversed().filter_map(id => find_seat(db, user.id, user.role, id))
}

pub type Action =
  | manage     // See the code and the progress, change the settings and roster, and reveal rivals.
  | teach      // Change the terms, the inventions and the rivals, and review rulings.
  | take_part  // Write claims, and rule on other people's.

// The first row that matches wins.
table refusal(action: Action, kind: SeatKind, is_closed: Bool) -> Str? {
  :manage or :teach    | :student    | _    => "Only the instructor can do that."
  :take_part           | :instructor | _    => "Only students write claims and rule on them."
  :teach or :take_part | _           | true => "This exercise is closed."
  _                    | _           | _    => none
}

pub fn Seat.may(self, action: Action) -> Bool { refusal(action, @kind, @is_closed) is none }

pub fn Seat.permit(self, action: Action) {
  if refusal(action, @kind, @is_closed) is some(reason) { fail calls.forbidden(reason) }
}

// ## Exercises

pub fn exercise(db: State, seat: Seat) -> Exercise {
  db.exercises.get(seat.exercise_id) else panic("a seat's exercise exists")
}

pub fn student_ids(db: State, seat: Seat) -> List<Text> {
  db.enrollments.all().under(seat.exercise_id).keys().map(key => key.1)
}

pub fn student_email(db: State, seat: Seat, student_id: Str) -> Text {
  seat.permit(:manage)
  db.enrollments.get((seat.exercise_id, student_id))?.email else fail calls.not_found()
}

// An examiner can take any name, so the instructor is shown this beside it.
pub type ExaminerAddress = hidden | listed(Text) | removed

pub fn examiner_address(db: State, seat: Seat, examiner_id: Str) -> ExaminerAddress {
  if not seat.may(:manage) { return :hidden }
  enrollment = db.enrollments.get((seat.exercise_id, examiner_id)) else return :removed
  :listed(enrollment.email)
}

// Returns the id of the exercise that this code lets the caller into.
pub fn exercise_to_join(db: State, tx: Tx, code: Str) -> Text {
  (id, found) = db.exercises.find(it => it.code, join_code.lookup_key(code))
    else fail calls.invalid(
      "No exercise has that code. Check it with your instructor.",
      field: "code",
    )
  if found.instructor_id == tx.user_id {
    fail calls.invalid("You teach this exercise, so you can't join it as a student.", field: "code")
  }

  if found.is_closed {
    fail calls.invalid("That exercise is closed.", field: "code")
  }

  id
}

pub fn prior_art(db: State, seat: Seat) -> PriorArt { db.prior_art_of(seat.exercise_id) }

// The refusal is the same whether or not there are any.
pub fn rivals(db: State, seat: Seat) -> Rivals {
  claim succeeds == seat.may_see_rivals

  if not seat.may_see_rivals {
    fail calls.forbidden("Any rivals are secret until the instructor reveals them.")
  }

  db.rivals_of(seat.exercise_id)
}

// ## Claims
// Everyone in an exercise may read all of its claims.

pub fn Seat.is_author(self, author_id: Str) -> Bool { @user_id == author_id }

pub fn Seat.may_amend(self, author_id: Str) -> Bool { @may(:take_part) and @is_author(author_id) }

pub fn check_may_appeal(seat: Seat, author_id: Str) {
  if not seat.may_amend(author_id) { fail calls.forbidden("Only a claim's author can appeal.") }
}

pub fn Seat.may_examine(self, author_id: Str) -> Bool {
  claim result == (@kind is :student and not @is_closed and @user_id != author_id)

  @may(:take_part) and not @is_author(author_id)
}

// It's empty for someone who has written nothing, or who isn't a student here.
pub fn application_of(db: State, seat: Seat, author_id: Str) -> Application {
  if not db.enrollments.has((seat.exercise_id, author_id)) { return Application {} }
  application_on_file(db, seat, author_id)
}

// This finds a removed student's too, so it's for keeping their claims right and not for showing
// them.
pub fn application_on_file(db: State, seat: Seat, author_id: Str) -> Application {
  claim identical(result, db.on_file(seat.exercise_id, author_id))

  db.applications.get((seat.exercise_id, author_id))?.read(seat.reader) else Application {}
}

pub fn own_application(db: State, seat: Seat) -> Application {
  application_of(db, seat, seat.user_id)
}

pub fn application_to_examine(db: State, seat: Seat, author_id: Str) -> Application {
  seat.permit(:take_part)
  if not seat.may_examine(author_id) { fail calls.forbidden("You can't examine your own claim.") }
  application_of(db, seat, author_id)
}

// Each student's application, by their id and in that order.
pub fn class_applications(db: State, seat: Seat) -> Map<Text, Application> {
  Map.of(student_ids(db, seat), id => (copy id, application_of(db, seat, id)))
}

// Everyone who has written a claim here, including students who were removed and may come back.
pub fn author_ids(db: State, seat: Seat) -> List<Text> {
  db.applications.all().under(seat.exercise_id).keys().map(key => key.1)
}

// A claim's latest 200 entries, by id and newest first, and how many are older still. With
// `before`, it only looks at those that are older than the entry with that id.
pub fn claim_history(
  db: State,
  seat: Seat,
  author_id: Str,
  number: Int,
  before: Str?,
) -> (Map<Text, Entry>, Int) {
  var found = Map<Text, Entry>()
  if not db.enrollments.has((seat.exercise_id, author_id)) { return (found, 0) }
  about = (Text(seat.exercise_id), Text(author_id), number)
  end: HistoryKey? = before.map(id => (Text(seat.exercise_id), Text(id)))
  for row in db.history.all_with_key(it => it.about, about).before(end).reversed().limit(200) {
    if row.value().read(seat.reader) is some(entry) { found[row.key().1] = entry }
  }

  older_count = db.history.all_with_key(it => it.about, about).before(end).count() - found.size
  (found, older_count)
}

// The exercise's latest entries, leaving out the claims of students who have been removed.
pub fn recent_history(db: State, seat: Seat, limit: Int) -> Map<Text, Entry> {
  var found = Map<Text, Entry>()
  for row in db.history.all().under(seat.exercise_id).reversed() {
    if found.size >= limit { break }
    if row.value().read(seat.reader) is some(entry)
        and db.enrollments.has((seat.exercise_id, entry.author_id)) {
      found[row.key().1] = entry
    }
  }

  found
}

// Goes through the whole exercise's history, without copying it.
pub fn for_each_entry(db: State, seat: Seat, visit: fn(Entry)) {
  for row in db.history.all().under(seat.exercise_id) {
    if row.value().read(seat.reader) is some(entry) { visit(entry) }
  }
}
