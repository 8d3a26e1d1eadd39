// The client's invention, which the class writes its claims for.
import icons { Icon }
import ../../share/prior_art { PriorArt }
import ./invention_kinds { Kind }
import ./invention_parts { InventionCard, NewInventionDialog }
import ./term_chips { TermChips }

pub view ClientSection(exercise_id: Str, art: PriorArt, may_teach: Bool) {
  var is_adding = Kind.client.has_draft(none)

  if art.client is some(client) {
    <div class="stack client">
      <p class="eyebrow">"The client's invention"</p>
      <InventionCard
        key={client.id}
        kind={:client}
        exercise_id={exercise_id}
        tree={art.tree}
        invention={client}
        may_teach={may_teach}
      />
    </div>
  } else if may_teach and not art.tree.terms.is_empty() {
    <div class="card row client">
      <p class="muted">"If the class has a client, each claim has to describe their invention."</p>
      <button class="end" on.click={@is_adding = true}>
        <Icon name={icons.plus}/>"Describe the client's invention"
      </button>
    </div>
  }
  if @is_adding and may_teach {
    <NewInventionDialog
      kind={:client}
      exercise_id={exercise_id}
      tree={art.tree}
      on.close={@is_adding = false}
    />
  }
}

// A shorter card, for the form in which a claim is written.
pub view ClientSummary(art: PriorArt) {
  details = art.client?.details else return

  <div class="card stack client">
    <p><span class="muted">"The client's invention: "</span><b>{details.name}</b></p>
    if not details.description.is_blank() { <p class="written muted">{details.description}</p> }
    <TermChips tree={art.tree} ids={details.features}/>
  </div>
}
