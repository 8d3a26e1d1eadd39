// The card and the forms for anything that the instructor describes with the terms.
import calls
import drafts
import editing { Draft }
import widgets/dialog
import ../../share/prior_art { Invention, InventionDetails }
import ../../share/terms { Tree }
import ../../src/client_invention
import ../../src/inventions
import ../../src/rivals
import ./feature_picker { FeaturePicker }
import ./invention_kinds { Kind }
import ./layout { Field, FormButtons, FormDialog, TextArea }
import ./term_chips { TermChips }

pub view InventionCard(
  kind: Kind,
  exercise_id: Str,
  tree: Tree,
  invention: Invention,
  may_teach: Bool,
  children: view() = view() {},
) {
  live details = invention.details
  live decision = calls.deciding_on(invention)
  var is_editing = kind.has_draft(invention.id)

  action delete() {
    skip if running

    if await dialog.confirm(
      "Delete “{@details.name}”?",
      detail: kind.on_deleting,
      accept: "Delete it",
      is_destructive: true,
    ) {
      match kind {
        :earlier => await Server.inventions.delete(exercise_id, @decision.seen)
        :client => await Server.client_invention.delete(exercise_id, @decision.seen)
        :rival => await Server.rivals.delete(exercise_id, @decision.seen)
      }
    }
  }

  <article class="card stack invention">
    <div class="title-row">
      <h2>{@details.name}</h2>
      if @details.year is some(year) { <span class="muted">"{year}"</span> }
    </div>
    if not @details.description.is_blank() { <p class="written muted">{@details.description}</p> }
    <TermChips tree={tree} ids={@details.features}/>
    children()
    if may_teach {
      <div class="row card-buttons">
        <button class="small" aria-label="Edit {@details.name}" on.click={@is_editing = true}>
          "Edit"
        </button>
        <button class="small ghost" aria-label="Delete {@details.name}" on.click={delete()}>
          "Delete"
        </button>
      </div>
    }
    if @is_editing and may_teach {
      <EditInventionDialog
        kind={kind}
        exercise_id={exercise_id}
        tree={tree}
        invention={invention}
        on.close={@is_editing = false}
      />
    }
  </article>
}

// Each of these two has only its own draft and its own request. One form for both would need a
// draft of an optional, which isn't the shape that browsers have kept.
pub view NewInventionDialog(kind: Kind, exercise_id: Str, tree: Tree, on.close) {
  var draft = Draft<InventionDetails>.blank()
  var search = ""

  <DraftDialog label="New {kind.noun}" search={@search} on.close={on.close()}>
    <form
      edits={edit @draft}
      key={exercise_id}
      on.submit={
        match kind {
          :earlier => await Server.inventions.add(exercise_id, form)
          :client => await Server.client_invention.add(exercise_id, form)
          :rival => await Server.rivals.add(exercise_id, form)
        }
        on.close()
      }
    >
      <h2>"New {kind.noun}"</h2>
      <drafts.Autosave name={kind.draft_name(none)}/>
      <InventionFields kind={kind} tree={tree} invention={edit @draft} search={edit @search}/>
      <FormButtons accept="Add" on.cancel={on.close()}/>
    </form>
  </DraftDialog>
}

view EditInventionDialog(kind: Kind, exercise_id: Str, tree: Tree, invention: Invention, on.close) {
  var draft = Draft.of(invention.details)
  var search = ""

  <DraftDialog label="Edit the {kind.noun}" search={@search} on.close={on.close()}>
    <form
      edits={edit @draft}
      key={invention.id}
      on.submit={
        match kind {
          :earlier => await Server.inventions.update(exercise_id, invention.id, form)
          :client => await Server.client_invention.update(exercise_id, invention.id, form)
          :rival => await Server.rivals.update(exercise_id, invention.id, form)
        }
        on.close()
      }
    >
      <h2>"Edit the {kind.noun}"</h2>
      <drafts.Autosave name={kind.draft_name(invention.id)}/>
      <InventionFields kind={kind} tree={tree} invention={edit @draft} search={edit @search}/>
      <FormButtons accept="Save" on.cancel={on.close()}/>
    </form>
  </DraftDialog>
}

// A closed dialog's draft is kept, and that has everything but `search`, the text in Features.
view DraftDialog(label: Str, search: Str, on.close, children: view()) {
  <FormDialog
    label={label}
    would_lose_typing={not search.is_blank()}
    question="Discard what you typed in Features?"
    on.close={on.close()}
  >
    children()
  </FormDialog>
}

view InventionFields(
  kind: Kind,
  tree: Tree,
  edit invention: Draft<InventionDetails>,
  edit search: Text,
) {
  <div class="name-and-year">
    <Field label="Name" value={edit @invention.name} required autofocus autocomplete="off"/>
    <Field label="Year" value={edit @invention.year} inputmode="numeric" autocomplete="off"/>
  </div>
  <FeaturePicker
    label="Features"
    tree={tree}
    features={edit @invention.features}
    search={edit @search}
  />
  if kind is not :rival {
    <small class="muted">"Saving reopens any ruling that the chart then stops supporting."</small>
  }
  <TextArea
    label="Description"
    hint="Only the features are compared with claims."
    value={edit @invention.description}
  />
}
