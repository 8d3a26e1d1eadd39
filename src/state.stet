// What the server saves. Rows are held in memory, and each change is synced to a log on disk before
// the reply is sent. rules.stet has what every change must obey.
part rules

import server/members
import server/private_rows { Private }
import server/saved_state
import server/store
import ../share/prior_art { Invention, InventionId, PriorArt }
import ../share/terms { Tree }
import ./application { Application }
import ./events { Entry }
import ./join_code
import ./roles { Role }

// A form shows the message that follows each `where`.
pub type UserName = Text
  where not it.is_blank() and it.char_count() <= 100, "Enter a name of up to 100 characters."

pub type Title = Text
  where not it.is_blank() and it.char_count() <= 80, "Enter a title of up to 80 characters."

pub type Brief = Text where it.char_count() <= 2_000, "Keep the brief to 2,000 characters."

pub data Exercise {
  instructor_id: Text,
  title: Title,
  brief: Brief,
  code: Text,
  is_closed: Bool = false,
  are_rivals_revealed: Bool = false,
}

pub data ExerciseIndexes { instructor: store.Index<Text>, code: store.Index<Text> }

pub ExerciseIndexes is store.Indexes<Text, Exercise> {
  fn add_keys(edit self, _id: Text, exercise: Exercise) {
    @instructor.add(exercise.instructor_id)
    @code.add_unique(join_code.lookup_key(exercise.code))
  }
}

// The products that claims are meant to catch. They're numbered apart from the inventions, whose
// ids would otherwise have gaps that a student could count.
pub data Rivals { products: List<Invention> = [], next_id: InventionId = 1 }

// An exercise's id, and then a student's.
pub type StudentKey = (Text, Text)

// Students choose their own names, so the instructor tells them apart by their addresses.
pub data Enrollment { email: Text }

pub data EnrollmentIndexes { student: store.Index<Text> }

pub EnrollmentIndexes is store.Indexes<StudentKey, Enrollment> {
  fn add_keys(edit self, key: StudentKey, _enrollment: Enrollment) { @student.add(key.1) }
}

// An exercise's id, and then the entry's own, which sorts by time.
pub type HistoryKey = (Text, Text)

// `about` is the exercise, the author and the claim's number.
pub data HistoryIndexes { about: store.Index<(Text, Text, Int)> }

pub HistoryIndexes is store.Indexes<HistoryKey, Private<Entry>> {
  fn add_keys(edit self, key: HistoryKey, stored: Private<Entry>) {
    entry = stored.read_for_index(@about)
    @about.add((key.0, entry.author_id, entry.number))
  }
}

pub type State {
  // By user id. Show these to others, and not email addresses.
  pub names: store.Table<Text, UserName> = store.Table(),
  pub exercises: store.Table<Text, Exercise, store.InMemory, ExerciseIndexes> = store.Table(),
  pub enrollments: store.Table<StudentKey, Enrollment, store.InMemory, EnrollmentIndexes> =
    store.Table(),
  pub readonly prior_art: store.Table<Text, PriorArt> = store.Table(),  // by exercise id

  // The students' work is private to its exercise, whose id is each row's owner.
  pub readonly applications: store.Table<StudentKey, Private<Application>> = store.Table(),
  pub readonly history: store.Table<HistoryKey, Private<Entry>, store.InMemory, HistoryIndexes> =
    store.Table(),

  // How much each person has added to an exercise's history.
  pub readonly history_bytes: store.Table<StudentKey, Int> = store.Table(),

  // By exercise id. They may be secret, so no other module can read this field.
  rivals: store.Table<Text, Rivals> = store.Table(),
}

pub State is store.Tables

pub const database = saved_state.Database<State>.new()

// Users sign in with an email address that they've shown is theirs. Their session is in a cookie.
pub const store_options: saved_state.Options = saved_state.Options {
  members: members.Options {
    token_transport: :cookie,
    names: :confirmed_emails,
    // So that an admin who leaves can be removed by another.
    top_role: Role.admin.rank(),
  },
}

pub fn State.prior_art_of(self, exercise_id: Str) -> PriorArt {
  @prior_art.get(exercise_id) else PriorArt {}
}

// A claim in main.stet lets only `library.save` call this, so no change can skip reopening rulings.
pub fn State.put_prior_art(edit self, exercise_id: Str, take art: PriorArt) {
  @prior_art.put(exercise_id, art)
}

// A claim in main.stet lets only `access.rivals` call this, so no export can skip its check.
pub fn State.rivals_of(self, exercise_id: Str) -> Rivals { @rivals.get(exercise_id) else Rivals {} }

pub fn State.put_rivals(edit self, exercise_id: Str, take rivals: Rivals) {
  @rivals.put(exercise_id, rivals)
}

pub spec fn State.has_same_rivals(self, other: State) -> Bool { identical(@rivals, other.rivals) }

// The history is kept in memory for good, so without a limit one student could fill the server.
const max_history_bytes = 5_000_000

// This is the only way to add to the history, so every entry counts toward its actor's limit.
pub fn State.add_entry(edit self, key: HistoryKey, take entry: Entry) {
  actor: StudentKey = (copy key.0, copy entry.actor_id)
  @history_bytes.put(actor, (@history_bytes.get(actor) else 0) + entry.size())
  @history.insert(key, Private(key.0, entry))
}

// A student's saved claims, as the proofs read them. They may have been removed from the class.
pub spec fn State.on_file(self, exercise_id: Str, author_id: Str) -> Application {
  opened((exercise_id, author_id), @applications.row((exercise_id, author_id)))
}

// This is the only way to save a claim or a ruling, so each caller has to prove these rules.
pub fn State.put_application(
  edit self,
  tx: saved_state.Tx,
  exercise_id: Str,
  author_id: Str,
  take filings: Application,
) {
  spec was = (old self).on_file(exercise_id, author_id)
  spec is_author = tx.user_id == author_id
  spec is_student = (old @enrollments).row((exercise_id, tx.user_id)) is not none
  spec is_instructor = (old self).is_taught_by(exercise_id, tx.user_id)

  // Only its author writes, amends or withdraws a claim, and only while they're in the class.
  proved require (is_author and is_student) or application.says_the_same(was, filings)

  // A new ruling is in the caller's name, and they're a classmate of the author.
  proved require application.is_only_ruled_by(
    was,
    filings,
    if is_student and not is_author { tx.user_id } else { none },
  )

  // Only an amendment, a withdrawal or the instructor ends a ruling. A correction ends none but its
  // own claim's rejection as unclear.
  proved require is_instructor or application.keeps_other_rulings(was, filings)

  // Only the author appeals, and only the instructor dismisses an appeal.
  proved require is_author
    or application.has_no_new_appeal_step(was, filings, it => it is :pending(_))
  proved require is_instructor
    or application.has_no_new_appeal_step(was, filings, it => it is :dismissed)

  // Nobody erases or rewords an appeal, and no rejection is appealed twice.
  proved require application.keeps_appeals(was, filings)

  // No ruling outlasts an amendment of its claim, or of any that it builds on.
  proved require application.has_no_stale_ruling(was, filings)

  // What's newly written lists only terms that are in the tree, and each of them once.
  proved require application.has_fit_wordings(was, filings, @prior_art_of(exercise_id).tree)

  // No claim is erased, and a withdrawn one never changes again.
  proved require application.keeps_the_record(was, filings)

  // Whatever changes gets a higher revision, by which an out-of-date screen is told.
  proved require application.has_new_revisions(was, filings)

  @applications.put((exercise_id, author_id), Private(exercise_id, filings))
}
