// Proves what the queries keep from people. Nothing calls this code, and main.stet imports it so
// that it's proved.
import calls { CallError }
import server/backend { User }
import ./access { ExaminerAddress }
import ./cases { ClaimId }
import ./claims
import ./docket
import ./exercises
import ./history
import ./library
import ./overview
import ./progress
import ./rivals
import ./roles { Role }
import ./state { Enrollment, Exercise, Rivals, State, StudentKey }

// Every query that names an exercise, with its other parameters. Add a case for each new one.
pub type Query =
  | exercise
  | prior_art
  | own_claims
  | own_case(number: Int)
  | case(author_id: Text, number: Int)
  | claim_history(author_id: Text, number: Int, before: Text?)
  | recent_history
  | docket
  | queue
  | overview
  | progress
  | rivals

// Returns none if the query is answered, or fails in some other way.
fn refusal_of(query: Query, user: User, db: State, exercise_id: Text) -> CallError? {
  ask(query, user, db, exercise_id) catch refusal {
    return match refusal {
      CallError(reason) => reason
      else => none
    }
  }

  none
}

fn ask(query: Query, user: User, db: State, exercise_id: Text) {
  match query {
    :exercise => _ = exercises.one(user, db, exercise_id)
    :prior_art => _ = library.prior_art(user, db, exercise_id)
    :own_claims => _ = claims.mine(user, db, exercise_id)
    :own_case(number) => _ = cases.own(user, db, exercise_id, number)
    :case(author_id, number) => _ = cases.one(user, db, ClaimId { exercise_id, author_id, number })
    :claim_history(author_id, number, before) =>
      _ = history.of_claim(user, db, ClaimId { exercise_id, author_id, number }, before: before)
    :recent_history => _ = history.recent(user, db, exercise_id)
    :docket => _ = docket.rows(user, db, exercise_id)
    :queue => _ = docket.queue(user, db, exercise_id)
    :overview => _ = overview.of_exercise(user, db, exercise_id)
    :progress => _ = progress.of_class(user, db, exercise_id)
    :rivals => _ = rivals.list(user, db, exercise_id)
  }
}

// These two don't call access.stet, or a mistake there would change the rule along with the code.
fn teaches(user: User, db: State, exercise_id: Str) -> Bool {
  db.exercises.get(exercise_id)?.instructor_id == user.id and user.role >= Role.instructor.rank()
}

fn is_inside(user: User, db: State, exercise_id: Str) -> Bool {
  teaches(user, db, exercise_id) or db.enrollments.has((exercise_id, user.id))
}

// Whatever is saved, and even if they're an admin, an outsider gets one refusal from every query.
pub fn outsider_learns_nothing(query: Query, user: User, db: State, exercise_id: Text) -> Bool
    fails nothing {
  claim result

  is_inside(user, db, exercise_id)
    or refusal_of(query, user, db, exercise_id)
      == calls.not_found("That exercise doesn't exist, or you aren't in it.")
}

// The class's progress has each student's address. A student gets one refusal, whatever is saved.
pub fn only_the_instructor_sees_progress(user: User, db: State, exercise_id: Text) -> Bool
    fails nothing {
  claim result

  if teaches(user, db, exercise_id) { return true }
  refusal = refusal_of(:progress, user, db, exercise_id)
  refusal == calls.forbidden("Only the instructor can do that.")
    or refusal == calls.not_found("That exercise doesn't exist, or you aren't in it.")
}

// Changing an exercise's code makes no difference to how anyone but its instructor is shown it.
pub fn only_the_instructor_sees_the_code(
  user: User,
  edit db: State,
  exercise_id: Text,
  code: Text,
) -> ProofOnly<Bool> fails nothing {
  claim result

  saved = db.exercises.get(exercise_id) else return proof_only(true)
  if teaches(user, db, exercise_id) { return proof_only(true) }
  before = outcome(() => exercises.one(user, db, exercise_id))
  db.exercises.put(exercise_id, Exercise { ..saved, code })
  after = outcome(() => exercises.one(user, db, exercise_id))
  proof_only(identical(before, after))
}

// On a claim's ruling, the instructor gets the address that its examiner is enrolled with, or hears
// that they no longer are. Nobody else gets either.
pub fn only_the_instructor_sees_who_ruled(user: User, db: State, id: ClaimId) -> ProofOnly<Bool>
    fails nothing {
  claim result

  file = cases.one(user, db, id) catch _ { return proof_only(true) }
  proof_only(file.ruling?.address == address_for(user, db, id))
}

spec fn address_for(user: User, db: State, id: ClaimId) -> ExaminerAddress? {
  ruling = try db.on_file(id.exercise_id, id.author_id).ruling(id.number)
  if not teaches(user, db, id.exercise_id) { return ExaminerAddress.hidden }
  enrollment =
    db.enrollments.row((id.exercise_id, ruling.examiner_id)) else return ExaminerAddress.removed
  ExaminerAddress.listed(enrollment.email)
}

// Changing a student's address makes no difference to how anyone but the instructor is shown a
// claim.
pub fn no_claim_shows_a_student_an_address(
  user: User,
  edit db: State,
  id: ClaimId,
  student_id: Text,
  email: Text,
) -> ProofOnly<Bool> fails nothing {
  claim result

  key: StudentKey = (copy id.exercise_id, student_id)
  if teaches(user, db, id.exercise_id) or not db.enrollments.has(key) { return proof_only(true) }
  before = outcome(() => cases.one(user, db, id))
  db.enrollments.put(key, Enrollment { email })
  after = outcome(() => cases.one(user, db, id))
  proof_only(identical(before, after))
}

// Until an exercise's rivals are revealed, swapping them for any others, or for none, makes no
// difference to how a query about it answers or refuses anyone but its instructor.
pub fn secret_rivals_make_no_difference(
  query: Query,
  user: User,
  edit db: State,
  exercise_id: Text,
  others: Rivals,
) -> ProofOnly<Bool> fails nothing {
  claim result

  is_revealed = db.exercises.get(exercise_id)?.are_rivals_revealed == true
  if teaches(user, db, exercise_id) or is_revealed { return proof_only(true) }
  was = copy db
  db.put_rivals(exercise_id, others)
  match query {
    :exercise => agrees(was, db, it => exercises.one(user, it, exercise_id))
    :prior_art => agrees(was, db, it => library.prior_art(user, it, exercise_id))
    :own_claims => agrees(was, db, it => claims.mine(user, it, exercise_id))
    :own_case(number) => agrees(was, db, it => cases.own(user, it, exercise_id, number))
    :case(author_id, number) =>
      agrees(was, db, it => cases.one(user, it, ClaimId { exercise_id, author_id, number }))
    :claim_history(author_id, number, before) => agrees(was, db, it => {
      history.of_claim(user, it, ClaimId { exercise_id, author_id, number }, before: before)
    })
    :recent_history => agrees(was, db, it => history.recent(user, it, exercise_id))
    :docket => agrees(was, db, it => docket.rows(user, it, exercise_id))
    :queue => agrees(was, db, it => docket.queue(user, it, exercise_id))
    :overview => agrees(was, db, it => overview.of_exercise(user, it, exercise_id))
    :progress => agrees(was, db, it => progress.of_class(user, it, exercise_id))
    :rivals => agrees(was, db, it => rivals.list(user, it, exercise_id))
  }
}

fn agrees<T, E>(one: State, other: State, query: fn(State) -> T fails E) -> ProofOnly<Bool> {
  (first, second) = (outcome(() => query(one)), outcome(() => query(other)))
  proof_only(identical(first, second))
}

type Outcome<T, E> = replied(T) | refused(E)

fn outcome<T, E>(query: fn() -> T fails E) -> Outcome<T, E> {
  :replied(query() catch refusal { return :refused(refusal) })
}
