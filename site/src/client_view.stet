// The client's invention, which the class writes its claims for.
import drafts
import icons { Icon }
import ../../share/prior_art { PriorArt }
import ./invention_parts { InventionCard, NewInventionDialog }

pub view ClientSection(exercise_id: Str, art: PriorArt, may_teach: Bool) {
  var is_adding = drafts.exists("new client's invention")

  if art.client is some(client) {
    <div class="stack client">
      <p class="eyebrow">"The client's invention"</p>
      <InventionCard
        key={client.id}
        kind={:client}
        exercise_id={exercise_id}
        tree={art.tree}
        invention={client}
        may_teach={may_teach}
      />
    </div>
  } else if may_teach and not art.tree.terms.is_empty() {
    <div class="card row client">
      <p class="muted">"If the class has a client, each claim has to describe their invention."</p>
      <button class="end" on.click={@is_adding = true}>
        <Icon name={icons.plus}/>"Describe the client's invention"
      </button>
    </div>
  }
  if @is_adding and may_teach {
    <NewInventionDialog
      kind={:client}
      exercise_id={exercise_id}
      tree={art.tree}
      on.close={@is_adding = false}
    />
  }
}
