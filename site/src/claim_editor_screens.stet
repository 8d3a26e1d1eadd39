// Writing a claim, with a chart that follows each choice.
import editing { Draft }
import router
import ../../share/chart
import ../../share/prior_art { PriorArt }
import ../../src/application { Wording }
import ../../src/claims { ShownClaim }
import ../../src/library
import ./chart_view { ClaimChart }
import ./exercise_layout { ExerciseLayout }
import ./feature_picker { FeaturePicker, chosen_ids }
import ./layout { Field, FormButtons }
import ./terms_screen { TermChips }

view NewClaimScreen(exercise_id: Text, builds_on: Int? = none) at "/exercises/{exercise_id}/claims/new" in ExerciseLayout {
  live art = await Server.library.prior_art(exercise_id)
  live own = await Server.claims.mine(exercise_id)
  var draft = Draft<Wording>.blank().preset((edit new) => new.builds_on.set(builds_on))

  <title>"Write a claim"</title>
  <h1>"Write claim {@own.claims.size + 1}"</h1>
  <form
    class="claim-form"
    edits={edit @draft}
    key={exercise_id}
    on.submit={
      _ = await Server.claims.file(exercise_id, form)
      router.push("/exercises/{exercise_id}/claims")
    }
  >
    <WordingFields art={@art} earlier={@own.claims} wording={edit @draft}/>
    <FormButtons accept="File the claim" on.cancel={router.push("/exercises/{exercise_id}/claims")}/>
  </form>
}

// `earlier` has the claims that this one could build on.
view WordingFields(art: PriorArt, earlier: [ShownClaim], edit wording: Draft<Wording>) {
  live base = earlier.first_where(it => "{it.number}" == @wording.builds_on.text())
  live bases = earlier.filter(it => @base?.chain.has(it.number) == true)
  live inherited = @base?.features else []
  live features = @inherited + chosen_ids(@wording.features).filter(it => not @inherited.has(it))

  <div class="beside">
    <Field label="Title" value={edit @wording.title} required autocomplete="off" placeholder="A few words to know it by"/>
    <label>
      "Builds on"
      <select value={edit @wording.builds_on}>
        <option value="">"Nothing (an independent claim)"</option>
        for choice in earlier if choice.standing is not :withdrawn {
          <option value={choice.number}>"Claim {choice.number}: {choice.wording.title}"</option>
        }
      </select>
    </label>
  </div>
  if @base is some(base) {
    <div class="row inherited">
      <span class="muted">"Inherited from claim {base.number}"</span>
      <TermChips tree={art.tree} ids={@inherited}/>
    </div>
  }
  <FeaturePicker label="Features" tree={art.tree} features={edit @wording.features} except={@inherited}/>
  if @features.is_empty() {
    <p class="empty">"Choose a feature, and it's charted against the earlier inventions here."</p>
  } else {
    <ClaimChart tree={art.tree} features={@features} bases={@bases} columns={chart.columns(art, @features)}/>
  }
}
