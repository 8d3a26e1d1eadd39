// Every claim in the class.
import extra/data_table { DataTable, FilterOption, Query }
import ../../src/claims { Standing }
import ../../src/docket { DocketRow }
import ./claim_parts { ChartAnswer, ExamineNext, StandingBadge, case_address, standing_label }
import ./exercise_layout { ExerciseLayout }

fn docket_columns() -> List<data_table.Column> {
  listed: [Standing] = [:waiting, :allowed, :rejected]
  standings = listed.map(it => FilterOption { value: it.name, label: standing_label(it) })
  [
    data_table.column("title", "Claim"),
    data_table.column("author", "Author", filter: true),
    data_table.column("feature_count", "Features", numeric: true, searchable: false),
    data_table.column("is_anticipated", "Chart", searchable: false),
    data_table.column("standing", "Status", filter: true, options: standings),
    data_table.column("examiner", "Examiner"),
  ]
}

view DocketScreen(
  exercise_id: Text,
  edit search: Text = "",
  edit filter: Text = "",
  edit sort: Text = "",
  edit page: Int = 1,
  edit page_size: Int = 25,
) at "/exercises/{exercise_id}/docket" in ExerciseLayout {
  live rows = await Server.docket.rows(exercise_id)
  live queue = await Server.docket.queue(exercise_id)
  live columns = docket_columns()
  live query = Query {
    search: @search,
    filter: @filter,
    sort: @sort,
    page: @page,
    page_size: @page_size,
  }

  live table = data_table.table(
    @rows,
    row => "{row.id.author_id}/{row.id.number}",
    @columns,
    @query,
    default_sort: "author",
    on.query: (@search, @filter, @sort, @page, @page_size) = value.parts(),
  )

  <title>"Docket"</title>
  <header>
    <hgroup>
      <h1>"Docket"</h1>
      <p>
        "Every claim in the class. Any classmate may examine one that's waiting, but never its author."
      </p>
    </hgroup>
    <ExamineNext queue={@queue}/>
  </header>
  <DataTable table={@table} label="Claims" empty="Nobody has filed a claim yet.">
    view cell(row, field) {
      match field {
        "title" => <a class="row-link" href={case_address(row.id)}>
          "{row.id.number}. {row.title}"
        </a>
        "is_anticipated" => <ChartAnswer
          is_anticipated={row.is_anticipated}
          is_undisclosed={row.is_undisclosed}
        />
        "standing" => <StandingCell row={row}/>
        else => "{@table.cell_text(row, field)}"
      }
    }
  </DataTable>
}

view StandingCell(row: DocketRow) {
  <span class="badges">
    <StandingBadge standing={row.standing}/>
    if row.is_on_appeal { <span class="badge primary">"On appeal"</span> }
    if row.is_against_chart { <span class="badge">"Against the chart"</span> }
  </span>
}
