// What the server saves, and the rules that it follows. Rows are held in memory, and each change is
// synced to a log on disk before the reply is sent.
part rules

import server/members
import server/private_rows { Private }
import server/saved_state
import server/store
import ../share/prior_art { PriorArt }
import ../share/terms { Tree }
import ./application { Appeal, Application, Ruling }
import ./events { Entry }
import ./join_code
import ./roles { Role }

// A form shows the message that follows each `where`.
pub type UserName = Text
  where not it.is_blank() and it.char_count() <= 100, "Enter a name of up to 100 characters."

pub type Title = Text
  where not it.is_blank() and it.char_count() <= 80, "Enter a title of up to 80 characters."

pub type Brief = Text where it.char_count() <= 2_000, "Keep the brief to 2,000 characters."

pub data Exercise {
  instructor_id: Text,
  title: Title,
  brief: Brief,
  code: Text,
  is_closed: Bool = false,
}

pub data ExerciseIndexes { instructor: store.Index<Text>, code: store.Index<Text> }

pub ExerciseIndexes is store.Indexes<Text, Exercise> {
  fn add_keys(edit self, _id: Text, exercise: Exercise) {
    @instructor.add(exercise.instructor_id)
    @code.add_unique(join_code.lookup_key(exercise.code))
  }
}

// An exercise's id, and then a student's.
pub type StudentKey = (Text, Text)

// Students choose their own names, so the instructor tells them apart by their addresses.
pub data Enrollment { email: Text }

pub data EnrollmentIndexes { student: store.Index<Text> }

pub EnrollmentIndexes is store.Indexes<StudentKey, Enrollment> {
  fn add_keys(edit self, key: StudentKey, _enrollment: Enrollment) { @student.add(key.1) }
}

// An exercise's id, and then the entry's own, which sorts by time.
pub type HistoryKey = (Text, Text)

// `about` is the exercise, the author and the claim's number.
pub data HistoryIndexes { about: store.Index<(Text, Text, Int)> }

pub HistoryIndexes is store.Indexes<HistoryKey, Private<Entry>> {
  fn add_keys(edit self, key: HistoryKey, stored: Private<Entry>) {
    entry = stored.read_for_index(@about)
    @about.add((key.0, entry.author_id, entry.number))
  }
}

pub type State {
  // By user id. Show these to others, and not email addresses.
  pub names: store.Table<Text, UserName> = store.Table(),
  pub exercises: store.Table<Text, Exercise, store.InMemory, ExerciseIndexes> = store.Table(),
  pub enrollments: store.Table<StudentKey, Enrollment, store.InMemory, EnrollmentIndexes> =
    store.Table(),
  pub prior_art: store.Table<Text, PriorArt> = store.Table(),  // by exercise id

  // The students' work is private to its exercise, whose id is each row's owner.
  pub applications: store.Table<StudentKey, Private<Application>> = store.Table(),
  pub history: store.Table<HistoryKey, Private<Entry>, store.InMemory, HistoryIndexes> =
    store.Table(),
}

pub State is store.Tables

pub const database = saved_state.Database<State>.new()

// Users sign in with an email address that they've shown is theirs. Their session is in a cookie.
pub const store_options: saved_state.Options = saved_state.Options {
  members: members.Options {
    token_transport: :cookie,
    names: :confirmed_emails,
    // So that an admin who leaves can be removed by another.
    top_role: Role.admin.rank(),
  },
}

pub State is saved_state.Stored {
  keeps_members = true
  keeps_jobs = true
  staff_role = Role.instructor.rank()  // The lowest rank for an export that takes `Staff`.

  // This runs after every change, whichever mutation, job or sign-up made it. If a rule is broken,
  // nothing is saved. state.tests breaks each one on purpose.
  fn rules(before: State, after: State, edit tx: saved_state.Tx) {
    State { names, exercises, enrollments, prior_art, applications, history } = after
    is_instructor = tx.role >= Role.instructor.rank()

    only_own_name = names.all_changes(before.names, (member_id, _, _) => member_id == tx.user_id)
    tx.guard_rule("only an instructor can set someone else's name", only_own_name or is_instructor)

    only_own_exercises = exercises.all_changes(before.exercises, (_, was, now) => {
      is_instructor
        and now?.instructor_id == tx.user_id
        and (was is none or was?.instructor_id == tx.user_id)
    })

    tx.guard_rule("only its instructor can create or change an exercise", only_own_exercises)

    only_own_art =
      prior_art.all_changes(before.prior_art, (id, _, _) => after.is_taught_by(id, tx.user_id))
    tx.guard_rule("only the instructor changes the terms and the inventions", only_own_art)

    joins_or_is_removed = enrollments.all_changes(before.enrollments, (key, _, now) => {
      if now is none { after.is_taught_by(key.0, tx.user_id) } else { key.1 == tx.user_id }
    })

    tx.guard_rule(
      "students join by themselves, and only the instructor removes one",
      joins_or_is_removed,
    )

    only_own_claims = all_application_changes(before, after, (key, was, now) => {
      says_the_same(was, now) or (key.1 == tx.user_id and enrollments.has(key))
    })

    tx.guard_rule("only its author writes or changes a claim", only_own_claims)

    only_classmates_rule = all_application_changes(before, after, (key, was, now) => {
      is_classmate = key.1 != tx.user_id and enrollments.has((key.0, tx.user_id))
      all_new_rulings(was, now, ruling => is_classmate and ruling.examiner_id == tx.user_id)
    })

    tx.guard_rule(
      "only a classmate of its author rules on a claim, in their own name",
      only_classmates_rule,
    )

    rulings_are_fresh =
      all_application_changes(before, after, (_, was, now) => has_no_stale_ruling(was, now))
    tx.guard_rule("an amendment reopens every ruling that depended on it", rulings_are_fresh)

    rulings_stand = all_application_changes(before, after, (key, was, now) => {
      keeps_other_rulings(was, now) or after.is_taught_by(key.0, tx.user_id)
    })

    tx.guard_rule("only an amendment, a withdrawal or the instructor ends a ruling", rulings_stand)

    appeals_are_proper = all_application_changes(before, after, (key, was, now) => {
      (key.1 == tx.user_id or has_no_new_appeal_step(was, now, it => it is :pending(_)))
        and (after.is_taught_by(key.0, tx.user_id)
          or has_no_new_appeal_step(was, now, it => it is :dismissed))
    })

    tx.guard_rule(
      "only the author appeals, and only the instructor dismisses an appeal",
      appeals_are_proper,
    )

    only_open = applications.all_changes(before.applications, (key, _, _) => before.is_open(key.0))
      and prior_art.all_changes(before.prior_art, (id, _, _) => before.is_open(id))
    tx.guard_rule(
      "a closed exercise's terms, inventions, claims and rulings don't change",
      only_open,
    )
    tx.guard_rule("a claim's features are in the tree", keeps_claimed_terms(before, after))
    tx.guard_rule(
      "the history is never edited or removed",
      history.all_old_rows(before.history, _ => false),
    )
  }
}

fn State.is_taught_by(self, exercise_id: Str, user_id: Str) -> Bool {
  @exercises.get(exercise_id)?.instructor_id == user_id
}

fn State.is_open(self, exercise_id: Str) -> Bool { @exercises.get(exercise_id)?.is_closed != true }

pub fn State.prior_art_of(self, exercise_id: Str) -> PriorArt {
  @prior_art.get(exercise_id) else PriorArt {}
}

pub fn State.put_application(
  edit self,
  exercise_id: Str,
  author_id: Str,
  take filings: Application,
) {
  @applications.put((exercise_id, author_id), Private(exercise_id, filings))
}
