// The tree of terms, beside what the chosen one covers.
import calls
import icons { Icon }
import extra/tree_view
import extra/viewers/trees
import widgets/dialog
import ../../share/prior_art { PriorArt }
import ../../share/terms { Term, TermId, Tree }
import ../../src/exercises
import ../../src/library
import ../../src/vocabulary
import ./exercise_layout { ExerciseLayout }
import ./term_chips { TermChips }
import ./term_forms { AddTermsDialog, EditTermDialog }

view TermsScreen(
  exercise_id: Text,
  edit term: TermId? = none,
) at "/exercises/{exercise_id}/terms" in ExerciseLayout {
  live exercise = await Server.exercises.one(exercise_id)
  live art = await Server.library.prior_art(exercise_id)
  var is_adding = false

  <title>"Terms"</title>
  <header>
    <hgroup>
      <h1>"Terms"</h1>
      <p>"A specific earlier feature covers a general claimed one, but never the reverse."</p>
    </hgroup>
    if @exercise.may_teach {
      <button class="primary" on.click={@is_adding = true}>
        <Icon name={icons.plus}/>"Add terms"
      </button>
    }
  </header>
  if @art.tree.terms.is_empty() {
    <p class="empty">"There are no terms yet. Inventions and claims are both made of them."</p>
  } else {
    <div class="beside">
      <TermTree tree={@art.tree} selected={@term} on.select={@term = value}/>
      if @term is some(id) and @art.tree.terms.get(id) is some(chosen) {
        <TermCard
          key={id}
          exercise_id={exercise_id}
          art={@art}
          id={id}
          term={chosen}
          may_teach={@exercise.may_teach}
        />
      } else {
        <p class="empty">"Choose a term to see what it covers, and what covers it."</p>
      }
    </div>
  }
  if @is_adding {
    <AddTermsDialog
      exercise_id={exercise_id}
      tree={@art.tree}
      parent={none}
      on.close={@is_adding = false}
    />
  }
}

view TermTree(tree: Tree, selected: TermId?, on.select: TermId?) {
  live outline = trees.from_records(
    tree.in_order(),
    id => trees.Item { id: "{id}", label: tree.name(id), starts_open: true },
    id => tree.terms.get(id)?.parent.map(parent => "{parent}"),
  )
  live selected_id = selected.map(id => "{id}")
  live rows = tree_view.tree(
    @outline,
    selected: @selected_id,
    selects_branches: true,
    on.select: on.select(value.to_int()),
  )

  <tree_view.Rows tree={@rows} label="Terms" class="term-tree"/>
}

view TermCard(exercise_id: Str, art: PriorArt, id: TermId, term: Term, may_teach: Bool) {
  live all = art.tree.in_order()
  live covering = art.inventions
    .filter(it => it.details.features.any(feature => art.tree.covers(feature, id)))
    .map(it => Text(it.details.name))

  <article class="card stack term-card">
    <h2>{term.name}</h2>
    <dl class="facts">
      <dt>"In an earlier invention, it covers a claim to"</dt>
      <dd><TermChips tree={art.tree} ids={@all.filter(other => art.tree.covers(id, other))}/></dd>
      <dt>"In a claim, it's covered by an earlier"</dt>
      <dd><TermChips tree={art.tree} ids={@all.filter(other => art.tree.covers(other, id))}/></dd>
      <dt>"Earlier inventions that cover it"</dt>
      <dd>
        if @covering.is_empty() {
          "None, so any claim that has it is new."
        } else {
          {@covering.join(", ")}
        }
      </dd>
    </dl>
    if may_teach {
      <TermButtons exercise_id={exercise_id} tree={art.tree} id={id} term={term}/>
    }
  </article>
}

view TermButtons(exercise_id: Str, tree: Tree, id: TermId, term: Term) {
  live decision = calls.deciding_on(Text(term.name))
  var is_adding = false
  var is_editing = false

  <div class="row">
    <button on.click={@is_adding = true}>"Add kinds of it"</button>
    <button on.click={@is_editing = true}>"Rename or move"</button>
    <button
      class="ghost end"
      on.click={
        if await dialog.confirm(
          "Delete “{term.name}”?",
          accept: "Delete it",
          is_destructive: true,
        ) {
          await Server.vocabulary.delete(exercise_id, id, @decision.seen)
        }
      }
    >
      "Delete"
    </button>
  </div>
  if @is_adding {
    <AddTermsDialog
      exercise_id={exercise_id}
      tree={tree}
      parent={id}
      on.close={@is_adding = false}
    />
  }
  if @is_editing {
    <EditTermDialog
      exercise_id={exercise_id}
      tree={tree}
      id={id}
      term={term}
      on.close={@is_editing = false}
    />
  }
}
