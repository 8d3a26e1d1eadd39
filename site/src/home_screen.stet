// The first screen has the user's exercises.
import form_state
import icons { Icon }
import router
import ../../src/account
import ../../src/exercises { ShownExercise }
import ./layout { AccountLayout, Field, FormButtons, FormDialog, TextArea }

// An invitation's link has the exercise's `code`.
view HomeScreen(code: Text = "") at "/" in AccountLayout {
  live mine = await Server.exercises.mine()
  live is_instructor = await Server.account.is_staff()
  var is_creating = false

  <title>"Your exercises"</title>
  <header>
    <h1>"Your exercises"</h1>
    if @is_instructor {
      <button class="primary" on.click={@is_creating = true}>
        <Icon name={icons.plus}/>
        "New exercise"
      </button>
    }
  </header>
  if @mine.is_empty() {
    <p class="empty">
      if @is_instructor {
        "Create an exercise, and give its code to your class."
      } else {
        "You aren't in an exercise yet. Your instructor has the code for one."
      }
    </p>
  }
  <div class="cards">
    for exercise in @mine { <ExerciseCard exercise={exercise}/> }
  </div>
  <JoinForm code={code}/>
  if @is_creating { <NewExerciseDialog on.close={@is_creating = false}/> }
}

view ExerciseCard(exercise: ShownExercise) {
  <a
    class="card stack exercise-card"
    href="/exercises/{exercise.id}"
    aria-label={exercise.details.title}
  >
    <h2>{exercise.details.title}</h2>
    <p class="excerpt">{exercise.details.brief}</p>
    <p class="row">
      <small class="muted">
        "{exercise.instructor} · {exercise.student_count.with_noun("student", "students")}"
      </small>
      if exercise.is_closed { <span class="badge end">"Closed"</span> }
    </p>
  </a>
}

view JoinForm(code: Str) {
  <section>
    <h2>"Join an exercise"</h2>
    // allow(unchecked-edit): the code comes from a link, and replaces nothing.
    <form
      class="row join"
      on.submit={
        id = await Server.exercises.join(form)
        router.push("/exercises/{id}")
      }
    >
      <div>
        <input
          name="code"
          aria-label="Exercise code"
          placeholder="Exercise code"
          value={code}
          required
          autocomplete="off"
        />
      </div>
      <button class.primary={not code.is_empty()}>"Join"</button>
    </form>
  </section>
}

view NewExerciseDialog(on.close) {
  <FormDialog
    label="New exercise"
    would_lose_typing={form_state.is_dirty("new-exercise")}
    on.close={on.close()}
  >
    <form
      id="new-exercise"
      on.submit={
        id = await Server.exercises.create(form)
        router.push("/exercises/{id}")
      }
    >
      <h2>"New exercise"</h2>
      <Field label="Title" name="title" required autofocus autocomplete="off"/>
      <TextArea label="Brief" name="brief" hint="What should your students invent?"/>
      <FormButtons accept="Create" on.cancel={on.close()}/>
    </form>
  </FormDialog>
}
