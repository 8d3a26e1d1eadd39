// Draws an examiner's decision on a classmate's claim. ruling_sender.stet sends it, and
// ruling_draft.stet says what a reload keeps of it.
import drafts
import editing { Draft }
import ../../share/coverage { Coverage }
import ../../share/prior_art { PriorArt }
import ../../src/cases { CaseFile }
import ./allow_together { AllowTogether }
import ./grounds { Citations, GroundChoice, decided }
import ./layout { TextArea }
import ./ruling_draft { Entries, digest_of_case }
import ./ruling_sender { ruling_sender }

pub view RulingForm(art: PriorArt, file: CaseFile) {
  live sender = ruling_sender(file)
  live case_digest = digest_of_case(file.case)
  var draft = Draft.of(Entries {}).preset((edit new) => new.case_digest.set(@case_digest))
  live ground = @draft.ground.value() else none
  live decision = decided(@ground, @draft.first.value() else none, @draft.second.value() else none)

  <form
    class="card ruling-form"
    edits={edit @draft}
    key={file.case.id}
    on.submit={
      await @sender.send(form)
      form.reset()
    }
  >
    <h2>"Your ruling"</h2>
    <drafts.Autosave name="ruling"/>
    <GroundChoice art={art} chosen={edit @draft.ground}/>
    <Citations
      ground={@ground}
      chart={file.case.chart}
      first={edit @draft.first}
      second={edit @draft.second}
    />
    if @decision is some(decision)
        and not decision.is_supported(Coverage(art), file.shown.features) {
      <p class="alert warning" role="status">
        "The chart doesn't support that. You can still rule this way, but the ruling will be marked."
      </p>
    }
    <AllowTogether
      tree={art.tree}
      narrower={file.narrower}
      ground={@ground}
      is_ticked={edit @draft.is_together}
      ticked_digest={edit @draft.list_digest}
    />
    <TextArea
      label="Reasons"
      value={edit @draft.reasons}
      hint="A rejection needs reasons, which the author will read."
    />
    <footer><button class="primary">"Issue the ruling"</button></footer>
  </form>
}
