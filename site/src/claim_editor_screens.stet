// Writing or amending a claim, with a chart that follows each choice.
import drafts
import editing { Draft }
import router
import ../../share/chart
import ../../share/prior_art { PriorArt }
import ../../share/rewording { are_same_features, is_answered_by_wording }
import ../../share/terms { TermId }
import ../../src/amendments { Amendment }
import ../../src/application { Wording }
import ../../src/cases { CaseFile, ClaimId }
import ../../src/claims { ShownClaim }
import ../../src/library
import ./chart_view { ClaimChart, DisclosureVerdict }
import ./claim_parts { case_address }
import ./client_view { ClientSummary }
import ./exercise_layout { ExerciseLayout }
import ./feature_picker { FeaturePicker, chosen_ids }
import ./layout { Field, FormButtons, TextArea }
import ./phrases { joined_with_and }
import ./ruling_card { RulingCard }
import ./term_chips { TermChips }

view NewClaimScreen(
  exercise_id: Text,
  builds_on: Int? = none,
) at "/exercises/{exercise_id}/claims/new" in ExerciseLayout {
  live art = await Server.library.prior_art(exercise_id)
  live own = await Server.claims.mine(exercise_id)
  var draft = Draft<Wording>.blank().preset((edit new) => new.builds_on.set(builds_on))

  <title>"Write a claim"</title>
  <h1>"Write claim {@own.claims.size + 1}"</h1>
  <form
    class="claim-form"
    edits={edit @draft}
    key={exercise_id}
    on.submit={
      number = await Server.claims.file(exercise_id, form)
      router.push(case_address(ClaimId { exercise_id, author_id: @own.author_id, number }))
    }
  >
    <drafts.Autosave name="claim"/>
    <WordingFields art={@art} earlier={@own.claims} wording={edit @draft}/>
    <FormButtons
      accept="File the claim"
      on.cancel={router.push("/exercises/{exercise_id}/claims")}
    />
  </form>
}

view AmendScreen(
  exercise_id: Text,
  number: Int,
) at "/exercises/{exercise_id}/claims/{number}/amend" in ExerciseLayout {
  live art = await Server.library.prior_art(exercise_id)
  live own = await Server.claims.mine(exercise_id)
  live file = await Server.cases.own(exercise_id, number)
  var draft = Draft.of(Amendment { wording: @file.shown.wording })
  live earlier = @own.claims.filter(it => it.number < number)
  live is_changed = @draft.wording.value() != @file.shown.wording
  live is_correction = @is_changed
    and are_same_features(@file.shown.features, included_features(@earlier, @draft.wording))

  <title>"Amend claim {number}"</title>
  <h1>"Amend claim {number}"</h1>
  if @file.ruling is some(ruling) { <RulingCard art={@art} ruling={ruling}/> }
  <form
    class="claim-form"
    edits={edit @draft}
    key={number}
    on.submit={
      await Server.amendments.amend(exercise_id, number, form)
      router.push(case_address(@file.case.id))
    }
  >
    <drafts.Autosave name="amendment"/>
    <WordingFields art={@art} earlier={@earlier} wording={edit @draft.wording}/>
    <TextArea
      label="Remarks"
      value={edit @draft.remarks}
      hint="Tell the next examiner why the claim should now be allowed."
    />
    if @is_changed {
      <ReopeningNotice file={@file} is_correction={@is_correction}/>
    }
    <FormButtons
      accept={if @is_correction { "File the correction" } else { "File the amendment" }}
      on.cancel={router.push(case_address(@file.case.id))}
    />
  </form>
}

view ReopeningNotice(file: CaseFile, is_correction: Bool) {
  numbers = reopened_claims(file, is_correction).map(number => "{number}")
  kind = if is_correction {
    "This is a correction, since the features are the same."
  } else {
    "This is an amendment, since the features have changed."
  }

  outcome = match numbers.size {
    0 => "It won't reopen any ruling."
    1 => "It will reopen the ruling on claim {numbers[0]}."
    else => "It will reopen the rulings on claims {joined_with_and(numbers)}."
  }

  <p class="alert reopening" class.warning={not numbers.is_empty()} role="status">
    "{kind} {outcome}"
  </p>
}

fn reopened_claims(file: CaseFile, is_correction: Bool) -> List<Int> {
  if is_correction {
    is_answered = file.ruling is some(ruling) and is_answered_by_wording(ruling.decision)
    return if is_answered { [file.shown.number] } else { [] }
  }

  affected = [copy file.shown] + file.dependents
  affected.filter(it => it.standing is :allowed | :rejected).map(it => it.number)
}

fn chosen_base(earlier: [ShownClaim], wording: Draft<Wording>) -> ShownClaim? {
  earlier.first_where(it => "{it.number}" == wording.builds_on.text())
}

// Every feature that the claim would include, with the inherited ones first.
fn included_features(earlier: [ShownClaim], wording: Draft<Wording>) -> List<TermId> {
  inherited = chosen_base(earlier, wording)?.features else []
  inherited + chosen_ids(wording.features).filter(it => not inherited.has(it))
}

// `earlier` has the claims that this one could build on.
view WordingFields(art: PriorArt, earlier: [ShownClaim], edit wording: Draft<Wording>) {
  live base = chosen_base(earlier, @wording)
  live bases = earlier.filter(it => @base?.chain.has(it.number) == true)
  live inherited = @base?.features else []
  live features = included_features(earlier, @wording)

  <ClientSummary art={art}/>
  <div class="beside">
    <Field
      label="Title"
      value={edit @wording.title}
      required
      autocomplete="off"
      placeholder="A few words to know it by"
    />
    <label>
      "Builds on"
      <select value={edit @wording.builds_on}>
        <option value="">"Nothing (an independent claim)"</option>
        for choice in earlier if choice.standing is not :withdrawn {
          <option value={choice.number}>"Claim {choice.number}: {choice.wording.title}"</option>
        }
      </select>
    </label>
  </div>
  if @base is some(base) {
    <div class="row inherited">
      <span class="muted">"Inherited from claim {base.number}"</span>
      <TermChips tree={art.tree} ids={@inherited}/>
    </div>
  }
  <FeaturePicker
    label="Features"
    tree={art.tree}
    features={edit @wording.features}
    except={@inherited}
  />
  if @features.is_empty() {
    <p class="empty">"Choose a feature, and it's charted against the earlier inventions here."</p>
  } else {
    <DisclosureVerdict tree={art.tree} disclosure={chart.disclosure(art, @features)}/>
    <ClaimChart
      tree={art.tree}
      features={@features}
      bases={@bases}
      columns={chart.columns(art, @features)}
    />
  }
}
