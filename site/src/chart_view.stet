// A claim chart has a row for each claimed feature, and a column for each product.
import icons { Icon }
import ../../share/chart { Cell, Column, Disclosure }
import ../../share/terms { TermId, Tree }
import ../../src/claims { ShownClaim }
import ./phrases { joined_with_and, quoted }

// `bases` are the claims that this one builds on, which say where each inherited feature is from.
pub view ClaimChart(tree: Tree, features: [TermId], bases: [ShownClaim], columns: [Column]) {
  <div class="stack">
    <Verdict tree={tree} features={features} columns={columns}/>
    if not columns.is_empty() {
      <ChartTable
        label="Claim chart"
        tree={tree}
        features={features}
        bases={bases}
        columns={columns}
      />
    }
  </div>
}

// `children` are any more rows for the footer.
pub view ChartTable(
  label: Str,
  tree: Tree,
  features: [TermId],
  bases: [ShownClaim],
  columns: [Column],
  children: view() = view() {},
) {
  <div class="chart-scroll" tabindex="0" role="region" aria-label={label}>
    <table class="chart">
      <thead>
        <tr>
          <th scope="col">"Claimed feature"</th>
          for column in columns key column.invention.id { <ProductHeader column={column}/> }
        </tr>
      </thead>
      <tbody>
        for row, feature in features key feature {
          <tr>
            <th scope="row">
              {tree.name(feature)}
              if bases.first_where(it => it.features.has(feature)) is some(base) {
                <small>"from claim {base.number}"</small>
              }
            </th>
            for column in columns key column.invention.id {
              <ChartCell tree={tree} cell={column.cells.get(row) else :missing}/>
            }
          </tr>
        }
      </tbody>
      <tfoot>
        <tr>
          <th scope="row">"Features found"</th>
          for column in columns key column.invention.id {
            <td class.has-every-feature={column.has_every_feature()}>
              "{column.covered_count()} of {features.size}"
            </td>
          }
        </tr>
        children()
      </tfoot>
    </table>
  </div>
}

view ProductHeader(column: Column) {
  details = column.invention.details

  <th scope="col" class.has-every-feature={column.has_every_feature()} title={details.description}>
    {details.name}
    if details.year is some(year) { <small>"{year}"</small> }
  </th>
}

view ChartCell(tree: Tree, cell: Cell) {
  match cell {
    :covered(by) => <td class="covered"><span><Icon name={icons.check}/>{tree.name(by)}</span></td>
    :too_general(nearest) => <td class="too-general">
      {tree.name(nearest)}<small>"too general"</small>
    </td>
    :missing => <td class="missing"><span role="img" aria-label="Missing">"—"</span></td>
  }
}

// The chart's answer in a sentence. The closest invention is in the first column.
view Verdict(tree: Tree, features: [TermId], columns: [Column]) {
  names = columns.filter(it => it.has_every_feature()).map(it => Text(it.invention.details.name))

  <p class="verdict" class.anticipated={not names.is_empty()} role="status">
    if not names.is_empty() {
      <strong>"Anticipated. "</strong>
      "{joined_with_and(names)} {if names.size == 1 { "already has" } else { "each already have" }} every feature."
    } else if columns.first() is some(closest) {
      <strong>"New. "</strong>
      "No single invention has every feature. The closest, {closest.invention.details.name}, lacks {quoted(tree, unticked(features, closest))}."
    } else {
      <strong>"New. "</strong>
      "There are no earlier inventions to compare it with."
    }
  </p>
}

// Whether the claim describes the client's invention, if there is one.
pub view DisclosureVerdict(tree: Tree, disclosure: Disclosure?) {
  found = disclosure else return
  name = found.client.details.name

  <p class="disclosure" class.undisclosed={not found.lacking.is_empty()} role="status">
    if found.lacking.is_empty() {
      <strong>"Disclosed. "</strong>
      "The client's invention, {name}, has every feature."
    } else {
      <strong>"Undisclosed. "</strong>
      "The client's invention, {name}, lacks {quoted(tree, found.lacking)}."
    }
  </p>
}

// The features whose rows have no tick in this column. It reads the cells, so that a sentence about
// a chart agrees with that chart.
pub fn unticked(features: [TermId], column: Column) -> List<TermId> {
  var terms = List<TermId>()
  for row, feature in features {
    if column.cells.get(row) is not some(:covered(_)) { terms.push(feature) }
  }

  terms
}
