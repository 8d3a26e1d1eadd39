// An exercise's first screen.
import browser { window }
import icons { Icon }
import widgets/toasts
import ../../src/exercises
import ../../src/library
import ./exercise_layout { ExerciseLayout }
import ./exercise_menu { ExerciseMenu }
import ./head_start_card { HeadStartCard }

view OverviewScreen(exercise_id: Text) at "/exercises/{exercise_id}" in ExerciseLayout {
  live exercise = await Server.exercises.one(exercise_id)
  live art = await Server.library.prior_art(exercise_id)

  <header>
    <hgroup>
      <h1>{@exercise.details.title}</h1>
      <p>"Taught by {@exercise.instructor}"</p>
    </hgroup>
    if @exercise.may_manage { <ExerciseMenu exercise={@exercise}/> }
  </header>
  if not @exercise.details.brief.is_blank() { <p class="prose">{@exercise.details.brief}</p> }
  if @exercise.may_teach and @art.tree.terms.is_empty() { <HeadStartCard exercise_id={exercise_id}/> }
  if @exercise.code is some(code) and not @exercise.is_closed { <Invitation code={code}/> }
}

view Invitation(code: Str) {
  <div class="card row">
    <div>
      <p class="eyebrow">"Students join with this code"</p>
      <p class="code">{code}</p>
    </div>
    <button
      class="end"
      on.click={
        if await Clipboard.write("{window.origin}/?code={code}") {
          toasts.show("The link is copied.", kind: :success)
        } else {
          toasts.show("Your browser didn't let this page copy the link.", kind: :error)
        }
      }
    >
      <Icon name={icons.link}/>
      "Copy a link"
    </button>
  </div>
}
