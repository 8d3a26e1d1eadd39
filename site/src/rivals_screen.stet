// The rival products, which students only see once they've been revealed.
import icons { Icon }
import widgets/dialog
import ../../src/cases { ClaimId }
import ../../src/catches { Catch }
import ../../src/claims
import ../../src/exercises
import ../../src/library
import ../../src/rivals
import ./claim_parts { case_address }
import ./exercise_layout { ExerciseLayout }
import ./invention_kinds { Kind }
import ./invention_parts { InventionCard, NewInventionDialog }

view RivalsScreen(exercise_id: Text) at "/exercises/{exercise_id}/rivals" in ExerciseLayout {
  live exercise = await Server.exercises.one(exercise_id)
  live art = await Server.library.prior_art(exercise_id)
  live listed = await Server.rivals.list(exercise_id)
  live own = await Server.claims.mine(exercise_id)
  live has_terms = not @art.tree.terms.is_empty()
  var is_adding = Kind.rival.has_draft(none)

  <title>"Rivals"</title>
  <header>
    <hgroup>
      <h1>"Rivals"</h1>
      <p>
        "A claim catches a rival that has all of its features, while it's allowed and the chart supports that."
      </p>
    </hgroup>
    if @exercise.may_teach and @has_terms {
      <button class="primary" on.click={@is_adding = true}>
        <Icon name={icons.plus}/>"Add a rival"
      </button>
    }
  </header>
  if @exercise.may_manage and @exercise.are_rivals_revealed {
    <p class="alert secrecy">
      "The rivals have been revealed, so the class sees any change to them."
    </p>
  } else if @exercise.may_manage and not @listed.is_empty() {
    <RevealCard exercise_id={exercise_id}/>
  } else if not @listed.is_empty() {
    <p class="alert score" role="status">
      "You've caught {@listed.count(it => not it.by.is_empty())} of {@listed.size.with_noun("rival", "rivals")}."
    </p>
  }
  if @listed.is_empty() {
    <p class="empty">
      "There are no rivals yet."
      if @exercise.may_teach and not @has_terms {
        <a href="/exercises/{exercise_id}/terms">"Add the terms first"</a>
      }
    </p>
  }
  <div class="cards">
    for found in @listed key found.rival.id {
      <InventionCard
        kind={:rival}
        exercise_id={exercise_id}
        tree={@art.tree}
        invention={found.rival}
        may_teach={@exercise.may_teach}
      >
        if not @exercise.may_manage {
          <CaughtBy exercise_id={exercise_id} author_id={@own.author_id} found={found}/>
        }
      </InventionCard>
    }
  </div>
  if @is_adding and @exercise.may_teach {
    <NewInventionDialog
      kind={:rival}
      exercise_id={exercise_id}
      tree={@art.tree}
      on.close={@is_adding = false}
    />
  }
}

view CaughtBy(exercise_id: Str, author_id: Str, found: Catch) {
  <p class="caught-by">
    if not found.by.is_empty() {
      <span class="badge success">"Caught"</span>
      " by your {if found.by.size == 1 { "claim" } else { "claims" }} "
      for i, number in found.by key number {
        if i > 0 {
          {if i == found.by.size - 1 { " and " } else { ", " }}
        }
        <a
          aria-label="Claim {number}"
          href={case_address(ClaimId { exercise_id, author_id, number })}
        >
          "{number}"
        </a>
      }
    } else {
      <span class="badge">"Not caught"</span>
    }
  </p>
}

view RevealCard(exercise_id: Str) {
  action reveal_all() {
    skip if running

    detail =
      "The class will see them all, and any that you add or change later. This can't be undone."
    if await dialog.confirm(
      "Reveal the rivals?",
      detail: detail,
      accept: "Reveal them",
      is_destructive: true,
    ) {
      await Server.rivals.reveal_all(exercise_id)
    }
  }

  <div class="card row secrecy">
    <p>"Students can't see these, or tell how many there are."</p>
    <button class="end" on.click={reveal_all()}><Icon name={icons.eye}/>"Reveal the rivals"</button>
  </div>
}
