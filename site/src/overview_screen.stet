// An exercise's first screen.
import browser { window }
import icons { Icon }
import widgets/toasts
import ../../src/docket
import ../../src/exercises
import ../../src/history
import ../../src/library
import ../../src/overview
import ./client_view { ClientSection }
import ./exercise_layout { ExerciseLayout }
import ./exercise_menu { ExerciseMenu }
import ./head_start_card { HeadStartCard }
import ./overview_parts { Activity, InstructorTasks, StudentTasks }

view OverviewScreen(exercise_id: Text) at "/exercises/{exercise_id}" in ExerciseLayout {
  live exercise = await Server.exercises.one(exercise_id)
  live art = await Server.library.prior_art(exercise_id)
  live figures = await Server.overview.of_exercise(exercise_id)
  live queue = await Server.docket.queue(exercise_id)
  live entries = await Server.history.recent(exercise_id)

  <header>
    <hgroup>
      <h1>{@exercise.details.title}</h1>
      <p>"Taught by {@exercise.instructor}"</p>
    </hgroup>
    if @exercise.may_manage { <ExerciseMenu exercise={@exercise}/> }
  </header>
  if not @exercise.details.brief.is_blank() {
    <p class="written brief">{@exercise.details.brief}</p>
  }
  if @exercise.may_teach and @art.tree.terms.is_empty() {
    <HeadStartCard exercise_id={exercise_id}/>
  }
  if @exercise.code is some(code) and not @exercise.is_closed { <Invitation code={code}/> }
  <ClientSection exercise_id={exercise_id} art={@art} may_teach={@exercise.may_teach}/>
  <dl class="stats">
    <div><dt>"Students"</dt><dd>"{@exercise.student_count}"</dd></div>
    <div><dt>"Claims waiting"</dt><dd>"{@figures.waiting}"</dd></div>
    <div><dt>"Claims allowed"</dt><dd>"{@figures.allowed}"</dd></div>
    <div><dt>"Claims rejected"</dt><dd>"{@figures.rejected}"</dd></div>
  </dl>
  <div class="beside">
    if @exercise.may_teach {
      <InstructorTasks rows={@figures.to_look_at}/>
    } else if @exercise.may_take_part and @art.tree.terms.is_empty() {
      <p class="empty">"Your instructor is still setting this exercise up."</p>
    } else if @exercise.may_take_part {
      <StudentTasks exercise_id={exercise_id} figures={@figures} queue={@queue}/>
    }
    <Activity entries={@entries}/>
  </div>
}

view Invitation(code: Str) {
  <div class="card row">
    <div>
      <p class="eyebrow">"Students join with this code"</p>
      <p class="code">{code}</p>
    </div>
    <button
      class="end"
      on.click={
        if await Clipboard.write("{window.origin}/?code={code}") {
          toasts.show("The link is copied.", kind: :success)
        } else {
          toasts.show("Your browser didn't let this page copy the link.", kind: :error)
        }
      }
    >
      <Icon name={icons.link}/>
      "Copy a link"
    </button>
  </div>
}
