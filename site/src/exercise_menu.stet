// The instructor's settings for an exercise.
import editing { Draft }
import form_state
import icons { Icon }
import widgets/dialog
import widgets/menus
import ../../src/exercises { ShownExercise }
import ../../src/management
import ./layout { Field, FormButtons, FormDialog, TextArea }

pub view ExerciseMenu(exercise: ShownExercise) {
  var is_editing = false

  action replace_code() {
    skip if running

    detail = "The old code and its link will stop working. Students who have joined will stay."
    if await dialog.confirm("Replace the code?", detail: detail, accept: "Replace it") {
      await Server.management.replace_code(exercise.id)
    }
  }

  action close() {
    skip if running

    detail =
      "Everyone can still read it, but nobody can join, file, amend or rule. You can open it again."
    if await dialog.confirm("Close the exercise?", detail: detail, accept: "Close it") {
      await Server.management.set_closed(exercise.id, true)
    }
  }

  <menus.Menu>
    view label() { <Icon name={icons.settings}/> "Settings" }
    <menus.MenuItem on.click={@is_editing = true}>"Edit the title and brief"</menus.MenuItem>
    if exercise.is_closed {
      <menus.MenuItem on.click={Server.management.set_closed(exercise.id, false)}>
        "Open the exercise again"
      </menus.MenuItem>
    } else {
      <menus.MenuItem on.click={replace_code()}>"Replace the code"</menus.MenuItem>
      <menus.MenuItem on.click={close()}>"Close the exercise"</menus.MenuItem>
    }
  </menus.Menu>
  if @is_editing {
    <DetailsDialog exercise={exercise} on.close={@is_editing = false}/>
  }
}

view DetailsDialog(exercise: ShownExercise, on.close) {
  var draft = Draft.of(exercise.details)

  <FormDialog
    label="Edit the exercise"
    would_lose_typing={form_state.is_dirty("exercise")}
    on.close={on.close()}
  >
    <form
      id="exercise"
      edits={edit @draft}
      key={exercise.id}
      on.submit={
        await Server.management.update(exercise.id, form)
        on.close()
      }
    >
      <h2>"Edit the exercise"</h2>
      <Field label="Title" value={edit @draft.title} required autofocus autocomplete="off"/>
      <TextArea label="Brief" value={edit @draft.brief}/>
      <FormButtons accept="Save" on.cancel={on.close()}/>
    </form>
  </FormDialog>
}
