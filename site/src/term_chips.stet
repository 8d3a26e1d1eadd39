// A row of terms, by their names.
import ../../share/terms { TermId, Tree }

pub view TermChips(tree: Tree, ids: [TermId]) {
  <ul class="chips">
    for id in ids key id { <li>{tree.name(id)}</li> }
  </ul>
}
