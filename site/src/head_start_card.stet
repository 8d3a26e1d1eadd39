// The ways that an instructor can fill a new exercise.
import widgets/menus
import ../../src/exercises
import ../../src/head_start

pub view HeadStartCard(exercise_id: Str) {
  live mine = Server.exercises.mine()
  live sources = (@mine else []).filter(it => it.may_manage and it.id != exercise_id)

  <div class="card stack">
    <h2>"Set up the exercise"</h2>
    <p class="written">
      "Your students need a tree of terms to write claims with, and some earlier inventions to get around. The sample has both, about stools, with a client's invention and some rivals. You can change any of it."
    </p>
    <div class="row">
      <a class="button primary" href="/exercises/{exercise_id}/terms">"Write my own terms"</a>
      <button on.click={await Server.head_start.load_sample(exercise_id)}>"Load the sample"</button>
      if not @sources.is_empty() {
        <menus.Menu>
          view label() { "Copy another exercise" }
          for source in @sources {
            <menus.MenuItem on.click={Server.head_start.copy_from(exercise_id, source.id)}>
              {source.details.title}
            </menus.MenuItem>
          }
        </menus.Menu>
      }
    </div>
  </div>
}
