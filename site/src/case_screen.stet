// One claim, with its chart and its ruling. This is where a classmate examines it.
import ../../share/terms { Tree }
import ../../src/cases { CaseFile, ClaimId }
import ../../src/claims { ShownClaim }
import ../../src/docket
import ../../src/history
import ../../src/library
import ./author_buttons { AuthorButtons }
import ./chart_view { ClaimChart, DisclosureVerdict }
import ./claim_parts { ClaimText, ExamineNext, StandingBadge, case_address }
import ./exercise_layout { ExerciseLayout }
import ./history_view { History }
import ./review_buttons { ReviewButtons }
import ./rival_chart_view { RivalSection }
import ./ruling_card { RulingCard }
import ./ruling_form { RulingForm }

view CaseScreen(
  exercise_id: Text,
  author_id: Text,
  number: Int,
) at "/exercises/{exercise_id}/docket/{author_id}/{number}" in ExerciseLayout {
  live art = await Server.library.prior_art(exercise_id)
  live file = await Server.cases.one(ClaimId { exercise_id, author_id, number })
  live latest = await Server.history.of_claim(ClaimId { exercise_id, author_id, number })
  live queue = await Server.docket.queue(exercise_id)
  live whose = if @file.is_mine { "Your" } else { "{@file.author}'s" }

  <title>"{@whose} claim {number}"</title>
  <header>
    <hgroup>
      <div class="row">
        <span class="eyebrow">"{@whose} claim {number}"</span>
        <StandingBadge standing={@file.shown.standing}/>
      </div>
      <h1>{@file.shown.wording.title}</h1>
    </hgroup>
    if @file.may_amend { <AuthorButtons file={@file}/> }
  </header>
  <ClaimChain tree={@art.tree} file={@file}/>
  <DisclosureVerdict tree={@art.tree} disclosure={@file.case.disclosure}/>
  <ClaimChart
    tree={@art.tree}
    features={@file.shown.features}
    bases={@file.bases}
    columns={@file.case.chart}
  />
  if @file.may_rule {
    <RulingForm art={@art} file={@file}/>
  } else if @file.ruling is some(ruling) {
    <RulingCard art={@art} ruling={ruling}><ReviewButtons file={@file}/></RulingCard>
  } else if @file.shown.standing is :waiting {
    <p class="muted">"This claim is waiting for a classmate to examine it."</p>
  }
  if not @file.may_rule and not @file.is_mine and @queue.size > 0 {
    <div class="row"><ExamineNext queue={@queue}/></div>
  }
  <RivalSection tree={@art.tree} file={@file}/>
  <History id={@file.case.id} latest={@latest}/>
}

// The claim, under those that it builds on.
view ClaimChain(tree: Tree, file: CaseFile) {
  <div class="card chain">
    for base in file.bases {
      <a
        class="claim-number"
        aria-label="Claim {base.number}"
        href={case_address(ClaimId { ..file.case.id, number: base.number })}
      >
        "{base.number}"
      </a>
      <div class="muted"><ClaimText tree={tree} wording={base.wording}/></div>
    }
    <span class="claim-number">"{file.shown.number}"</span>
    <div><ClaimText tree={tree} wording={file.shown.wording}/></div>
  </div>
}
