// A claim's second chart, which has a column for each rival.
import ../../share/terms { Tree }
import ../../src/cases { CaseFile }
import ../../src/claims { ShownClaim }
import ./chart_view { ChartTable, unticked }
import ./phrases { joined_with_and, quoted }

pub view RivalSection(tree: Tree, file: CaseFile) {
  rivals = file.rivals else return
  (columns, counts) = (rivals.columns, rivals.counts)
  features = file.shown.features
  within = columns.filter(it => it.has_every_feature()).map(it => Text(it.invention.details.name))
  reach = match within.size {
    0 => "No rival falls within it."
    1 => "{within[0]} falls within it."
    else => "{joined_with_and(within)} fall within it."
  }

  <section class="stack rival-chart">
    <h2>"Against the rivals"</h2>
    <p class="alert" class.success={counts} role="status">
      if counts {
        <span><strong>"This claim counts. "</strong>{reach}</span>
      } else {
        <span>
          <strong>"This claim doesn't count, since {why_not(file.shown)}. "</strong>{reach}
        </span>
      }
    </p>
    <ChartTable
      label="Chart of the rivals"
      tree={tree}
      features={features}
      bases={file.bases}
      columns={columns}
    >
      <tr class="outcomes">
        <th scope="row">"Outcome"</th>
        for column in columns key column.invention.id {
          <td class.has-every-feature={column.has_every_feature()}>
            if column.has_every_feature() {
              if counts { "Caught" } else { "Falls within it" }
            } else {
              "Escapes"<small>"lacks {quoted(tree, unticked(features, column))}"</small>
            }
          </td>
        }
      </tr>
    </ChartTable>
  </section>
}

fn why_not(shown: ShownClaim) -> Str {
  match shown.standing {
    :waiting => "it's waiting for a ruling"
    :rejected => "it has been rejected"
    :withdrawn => "it has been withdrawn"
    :allowed => "the chart doesn't support allowing it"
  }
}
