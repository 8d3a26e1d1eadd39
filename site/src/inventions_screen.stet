// The earlier inventions, which the instructor describes with the terms.
import icons { Icon }
import ../../src/exercises
import ../../src/library
import ./exercise_layout { ExerciseLayout }
import ./invention_kinds { Kind }
import ./invention_parts { InventionCard, NewInventionDialog }

view InventionsScreen(
  exercise_id: Text,
) at "/exercises/{exercise_id}/inventions" in ExerciseLayout {
  live exercise = await Server.exercises.one(exercise_id)
  live art = await Server.library.prior_art(exercise_id)
  live has_terms = not @art.tree.terms.is_empty()
  var is_adding = Kind.earlier.has_draft(none)

  <title>"Earlier inventions"</title>
  <header>
    <hgroup>
      <h1>"Earlier inventions"</h1>
      <p>"A claim is new only if none of these has all of its features."</p>
    </hgroup>
    if @exercise.may_teach and @has_terms {
      <button class="primary" on.click={@is_adding = true}>
        <Icon name={icons.plus}/>"Add an invention"
      </button>
    }
  </header>
  if @art.inventions.is_empty() {
    <p class="empty">
      "There are no earlier inventions yet."
      if @exercise.may_teach and not @has_terms {
        <a href="/exercises/{exercise_id}/terms">"Add the terms first"</a>
      }
    </p>
  }
  <div class="cards">
    for invention in @art.inventions {
      <InventionCard
        kind={:earlier}
        exercise_id={exercise_id}
        tree={@art.tree}
        invention={invention}
        may_teach={@exercise.may_teach}
      />
    }
  </div>
  if @is_adding and @exercise.may_teach {
    <NewInventionDialog
      kind={:earlier}
      exercise_id={exercise_id}
      tree={@art.tree}
      on.close={@is_adding = false}
    />
  }
}
