// Reading and working the page, for any scene that has a tab.
import test_tabs { BrowserTab, css }
import server/scenarios { wait }

// A chart is read whole, and a data table without its headings.
pub table Grid | headings: Str           | cells: Str {
  chart        | ".chart thead th"       | ".chart th, .chart td"
  rival_chart  | ".rival-chart thead th" | ".rival-chart th, .rival-chart td"
  data_table   | "thead th"              | "tbody th, tbody td"
}

// Each row has "|" between its cells.
pub fn rows_of(tab: BrowserTab, grid: Grid) -> List<Text> {
  tab.texts(css(grid.cells)).chunks(tab.count(css(grid.headings))).map(row => row.join("|"))
}

// What the history on a claim's screen says, newest first.
pub fn headlines(tab: BrowserTab) -> List<Text> { tab.texts(css(".history .headline")) }

// Chooses each of these terms in a feature picker.
pub fn pick(tab: BrowserTab, label: Str, names: [Str]) {
  for name in names {
    tab.type(label, name)
    tab.click(css("[role=option] .term-name", text: name))
  }
}

pub type Detour = reload | back | link

// Leaves a form for a look at the inventions, or loses the tab, and then returns to it.
pub fn return_by(tab: BrowserTab, detour: Detour) {
  address = tab.address()
  wait(2s)
  if detour is not :reload { tab.click("Inventions") }
  match detour {
    :reload => tab.reload()
    :back => tab.back()
    :link => tab.visit(address)
  }

  wait(2s)
}
