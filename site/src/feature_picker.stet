// The field for choosing features, which inventions and claims share.
import editing { Draft }
import text_search
import unicode
import widgets/combobox { Option }
import ../../share/prior_art { Features }
import ../../share/terms { TermId, Tree }

// The terms in `except` aren't offered. Its form can't be sent while a term is only typed.
// `search` follows the text in the field.
pub view FeaturePicker(
  label: Str,
  tree: Tree,
  edit features: Draft<Features>,
  except: [TermId] = [],
  edit search: Text = "",
) {
  live wanted = Text(unicode.trim(@search))
  live all = tree.in_order()
  live chosen = chosen_ids(@features).map(id => option(tree, id))

  // No two terms have the same name_key.
  live by_name = Map.of(@all, id => (unicode.name_key(tree.name(id)), id))
  live named = @by_name.get(unicode.name_key(@wanted))

  // A search for a general term finds its kinds too. A term whose whole name was typed comes first.
  live offered = @all
    .filter(
      id => not except.has(id)
        and tree.path(id).any(it => text_search.contains(tree.name(it), @wanted))
    )
    .sorted_by(id => id != @named)
    .map(id => option(tree, id))

  <div class="feature-picker">
    <label for="features">{label}</label>
    <combobox.MultiSelect
      id="features"
      form-part={edit @features}
      form-problem={if not @search.is_blank() { "Pick a term, or clear this text." }}
      placeholder="Find a term…"
      no_options="No term matches that."
      chosen={@chosen}
      options={@offered}
      // With nothing to pick, Enter would send the form. So would Shift+Enter, which
      // on.keydown.enter doesn't hear.
      on.keydown={if event.key == "Enter" { event.prevent_default() }}
      on.search={@search = value}
      on.change={choose(edit @features, value)}
    >
      view row(it) { <TermOption tree={tree} id={it.value.to_int() else 0}/> }
    </combobox.MultiSelect>
  </div>
}

view TermOption(tree: Tree, id: TermId) {
  term = tree.terms.get(id) else return

  <span class="term-option" style.padding-inline-start="{term.level}rem">
    <span class="term-name">{term.name}</span>
    if term.parent is some(parent) {
      <small class="muted">" a kind of {tree.name(parent)}"</small>
    }
  </span>
}

// What has been chosen so far, even if that's too few or too many to save.
pub fn chosen_ids(features: Draft<Features>) -> List<TermId> {
  features.filter_map(it => it.value())
}

fn choose(edit features: Draft<Features>, options: [Option]) {
  features.clear()
  for it in options {
    if it.value.to_int() is some(id) { features.push(Draft.of(id)) }
  }
}

fn option(tree: Tree, id: TermId) -> Option { Option { value: "{id}", label: tree.name(id) } }
