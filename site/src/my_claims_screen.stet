// A student's own claims, each under the one that it builds on.
import icons { Icon }
import ../../share/terms { Tree }
import ../../src/cases { ClaimId }
import ../../src/claims { ShownClaim }
import ../../src/exercises
import ../../src/library
import ./claim_parts { ChartAnswer, ClaimText, StandingBadge, case_address }
import ./exercise_layout { ExerciseLayout }

view MyClaimsScreen(exercise_id: Text) at "/exercises/{exercise_id}/claims" in ExerciseLayout {
  live exercise = await Server.exercises.one(exercise_id)
  live art = await Server.library.prior_art(exercise_id)
  live own = await Server.claims.mine(exercise_id)
  live may_write = @exercise.may_take_part and not @art.tree.terms.is_empty()

  <title>"My claims"</title>
  <header>
    <hgroup>
      <h1>"My claims"</h1>
      <p>"A claim includes every feature of the claims that it builds on."</p>
    </hgroup>
    if @may_write {
      <a class="button primary" href="/exercises/{exercise_id}/claims/new">
        <Icon name={icons.plus}/>"Write a claim"
      </a>
    }
  </header>
  if @own.claims.is_empty() {
    <p class="empty">
      if @may_write {
        "Begin with the broadest claim that you think is new. Then build narrower ones on it, to fall back on."
      } else if @exercise.may_take_part {
        "You can write claims once your instructor has added some terms."
      } else {
        "You have no claims here."
      }
    </p>
  }
  <ol class="claims">
    for shown in @own.claims.sorted_by(it => copy it.chain) {
      <ClaimCard
        id={ClaimId { exercise_id, author_id: @own.author_id, number: shown.number }}
        tree={@art.tree}
        shown={shown}
        may_write={@may_write}
      />
    }
  </ol>
}

view ClaimCard(id: ClaimId, tree: Tree, shown: ShownClaim, may_write: Bool) {
  is_withdrawn = shown.standing is :withdrawn

  <li
    class="card claim-card"
    class.nested={shown.chain.size > 1}
    class.withdrawn={is_withdrawn}
    style.margin-inline-start="{4 * min(shown.chain.size - 1, 5)}%"
  >
    <span class="claim-number">"{shown.number}"</span>
    <div class="stack">
      <div class="title-row">
        <h2><a class="card-link" href={case_address(id)}>{shown.wording.title}</a></h2>
        <StandingBadge standing={shown.standing}/>
      </div>
      <ClaimText tree={tree} wording={shown.wording}/>
      if not is_withdrawn {
        <div class="row">
          <ChartAnswer is_anticipated={shown.is_anticipated} is_undisclosed={shown.is_undisclosed}/>
          <small class="muted">
            "{shown.features.size.with_noun("feature", "features")} in all"
          </small>
          if may_write {
            <a
              class="button small end"
              aria-label="Build on claim {shown.number}"
              href="/exercises/{id.exercise_id}/claims/new?builds_on={shown.number}"
            >
              "Build on it"
            </a>
          }
        </div>
      }
    </div>
  </li>
}
