// The first screen has the user's exercises.
import icons { Icon }
import widgets/dialog
import ../../src/account
import ../../src/exercises { ListedExercise }
import ./layout { AccountLayout, Field, FormButtons, TextArea }

view HomeScreen() at "/" in AccountLayout {
  live mine = await Server.exercises.mine()
  live is_instructor = await Server.account.is_staff()
  var is_creating = false

  <title>"Your exercises"</title>
  <header>
    <h1>"Your exercises"</h1>
    if @is_instructor {
      <button class="primary" on.click={@is_creating = true}>
        <Icon name={icons.plus}/>
        "New exercise"
      </button>
    }
  </header>
  if @mine.is_empty() {
    <p class="empty">"You have no exercises yet."</p>
  }
  <div class="cards">
    for exercise in @mine { <ExerciseCard exercise={exercise}/> }
  </div>
  if @is_creating { <NewExerciseDialog on.close={@is_creating = false}/> }
}

view ExerciseCard(exercise: ListedExercise) {
  <div class="card stack exercise-card">
    <h2>{exercise.title}</h2>
    <p class="muted">"Taught by {exercise.instructor}"</p>
  </div>
}

view NewExerciseDialog(on.close) {
  <dialog.Dialog aria-label="New exercise" on.close={on.close()}>
    <form
      on.submit={
        _ = await Server.exercises.create(form)
        on.close()
      }
    >
      <h2>"New exercise"</h2>
      <Field label="Title" name="title" required autofocus autocomplete="off"/>
      <TextArea label="Brief" name="brief" hint="What should your students invent?"/>
      <FormButtons accept="Create" on.cancel={on.close()}/>
    </form>
  </dialog.Dialog>
}
