// The earlier inventions, which the instructor describes with the terms.
import calls
import drafts
import editing { Draft }
import icons { Icon }
import widgets/dialog
import ../../share/prior_art { Invention, InventionDetails }
import ../../share/terms { Tree }
import ../../src/exercises
import ../../src/inventions
import ../../src/library
import ./exercise_layout { ExerciseLayout }
import ./feature_picker { FeaturePicker }
import ./layout { Field, FormButtons, TextArea }
import ./terms_screen { TermChips }

view InventionsScreen(
  exercise_id: Text,
) at "/exercises/{exercise_id}/inventions" in ExerciseLayout {
  live exercise = await Server.exercises.one(exercise_id)
  live art = await Server.library.prior_art(exercise_id)
  live has_terms = not @art.tree.terms.is_empty()
  var is_adding = drafts.exists("new invention")

  <title>"Earlier inventions"</title>
  <header>
    <hgroup>
      <h1>"Earlier inventions"</h1>
      <p>"A claim is new only if none of these has all of its features."</p>
    </hgroup>
    if @exercise.may_teach and @has_terms {
      <button class="primary" on.click={@is_adding = true}>
        <Icon name={icons.plus}/>"Add an invention"
      </button>
    }
  </header>
  if @art.inventions.is_empty() {
    <p class="empty">
      "There are no earlier inventions yet."
      if @exercise.may_teach and not @has_terms {
        <a href="/exercises/{exercise_id}/terms">"Add the terms first"</a>
      }
    </p>
  }
  <div class="cards">
    for invention in @art.inventions {
      <InventionCard
        exercise_id={exercise_id}
        tree={@art.tree}
        invention={invention}
        may_teach={@exercise.may_teach}
      />
    }
  </div>
  if @is_adding and @exercise.may_teach {
    <NewInventionDialog exercise_id={exercise_id} tree={@art.tree} on.close={@is_adding = false}/>
  }
}

view InventionCard(exercise_id: Str, tree: Tree, invention: Invention, may_teach: Bool) {
  live details = invention.details
  live decision = calls.deciding_on(invention)
  var is_editing = drafts.exists("invention {invention.id}")

  action delete() {
    skip if running

    if await dialog.confirm(
      "Delete “{@details.name}”?",
      detail: "Any rejection that cites it will be reopened.",
      accept: "Delete it",
      is_destructive: true,
    ) {
      await Server.inventions.delete(exercise_id, @decision.seen)
    }
  }

  <article class="card stack invention">
    <div class="title-row">
      <h2>{@details.name}</h2>
      if @details.year is some(year) { <span class="muted">"{year}"</span> }
    </div>
    if not @details.description.is_blank() { <p class="written muted">{@details.description}</p> }
    <TermChips tree={tree} ids={@details.features}/>
    if may_teach {
      <div class="row card-buttons">
        <button class="small" aria-label="Edit {@details.name}" on.click={@is_editing = true}>
          "Edit"
        </button>
        <button class="small ghost" aria-label="Delete {@details.name}" on.click={delete()}>
          "Delete"
        </button>
      </div>
    }
    if @is_editing and may_teach {
      <EditInventionDialog
        exercise_id={exercise_id}
        tree={tree}
        invention={invention}
        on.close={@is_editing = false}
      />
    }
  </article>
}

view NewInventionDialog(exercise_id: Str, tree: Tree, on.close) {
  var draft = Draft<InventionDetails>.blank()

  <dialog.Dialog aria-label="New invention" on.close={on.close()}>
    <form
      edits={edit @draft}
      key={exercise_id}
      on.submit={
        await Server.inventions.add(exercise_id, form)
        on.close()
      }
    >
      <h2>"New invention"</h2>
      <drafts.Autosave name="new invention"/>
      <InventionFields tree={tree} invention={edit @draft}/>
      <FormButtons accept="Add" on.cancel={on.close()}/>
    </form>
  </dialog.Dialog>
}

view EditInventionDialog(exercise_id: Str, tree: Tree, invention: Invention, on.close) {
  var draft = Draft.of(invention.details)

  <dialog.Dialog aria-label="Edit the invention" on.close={on.close()}>
    <form
      edits={edit @draft}
      key={invention.id}
      on.submit={
        await Server.inventions.update(exercise_id, invention.id, form)
        on.close()
      }
    >
      <h2>"Edit the invention"</h2>
      <drafts.Autosave name="invention {invention.id}"/>
      <InventionFields tree={tree} invention={edit @draft}/>
      <FormButtons accept="Save" on.cancel={on.close()}/>
    </form>
  </dialog.Dialog>
}

view InventionFields(tree: Tree, edit invention: Draft<InventionDetails>) {
  <div class="name-and-year">
    <Field label="Name" value={edit @invention.name} required autofocus autocomplete="off"/>
    <Field label="Year" value={edit @invention.year} inputmode="numeric" autocomplete="off"/>
  </div>
  <FeaturePicker label="Features" tree={tree} features={edit @invention.features}/>
  <small class="muted">"Saving reopens any ruling that the chart then stops supporting."</small>
  <TextArea
    label="Description"
    hint="Only the features are compared with claims."
    value={edit @invention.description}
  />
}
