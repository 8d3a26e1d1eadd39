// The instructor's forms for the tree of terms.
import editing { Draft }
import form_state
import ../../share/terms { Term, TermId, Tree }
import ../../src/vocabulary { TermDetails }
import ./layout { Field, FormButtons, FormDialog, TextArea }

pub view AddTermsDialog(exercise_id: Str, tree: Tree, parent: TermId?, on.close) {
  <FormDialog
    label="New terms"
    would_lose_typing={form_state.is_dirty("new-terms")}
    on.close={on.close()}
  >
    <form
      id="new-terms"
      on.submit={
        await Server.vocabulary.add(exercise_id, parent, form)
        on.close()
      }
    >
      <h2>
        if parent is some(id) { "Kinds of {tree.name(id)}" } else { "New terms" }
      </h2>
      <TextArea
        label="One term on each line"
        hint="Indent a line to make it a kind of the one above."
        name="outline"
        class="outline"
        placeholder={"fastener\n  screw\n    wood screw\n  rivet"}
        required
        autofocus
      />
      <FormButtons accept="Add" on.cancel={on.close()}/>
    </form>
  </FormDialog>
}

pub view EditTermDialog(exercise_id: Str, tree: Tree, id: TermId, term: Term, on.close) {
  var draft = Draft.of(TermDetails { name: term.name, parent: term.parent })

  <FormDialog
    label="Edit {term.name}"
    would_lose_typing={form_state.is_dirty("term")}
    on.close={on.close()}
  >
    <form
      id="term"
      edits={edit @draft}
      key={id}
      on.submit={
        await Server.vocabulary.update(exercise_id, id, form)
        on.close()
      }
    >
      <h2>"Rename or move"</h2>
      <Field label="Name" value={edit @draft.name} required autofocus autocomplete="off"/>
      <label>
        "Is a kind of"
        <select aria-label="Is a kind of" value={edit @draft.parent}>
          <option value="">"(nothing more general)"</option>
          for other in tree.in_order().filter(it => not tree.covers(it, id)) key other {
            <option value={other}>
              {tree.path(other).map(step => tree.name(step)).join(" › ")}
            </option>
          }
        </select>
        <small>"A move reopens any ruling that the chart then stops supporting."</small>
      </label>
      <FormButtons accept="Save" on.cancel={on.close()}/>
    </form>
  </FormDialog>
}
