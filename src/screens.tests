// Reading what a screen shows.
import test_tabs { BrowserTab, css }

// Each row of the screen's table, with " | " between its cells. `from` and `to` leave some out.
pub fn table_rows(tab: BrowserTab, columns: Int, from: Int = 0, to: Int? = none) -> List<Text> {
  as_rows(tab.texts(css("tbody td")), columns, from, to else columns)
}

// Likewise for the pupils whom the office is shown before a change.
pub fn look_rows(tab: BrowserTab) -> List<Text> {
  as_rows(tab.texts(css(".look tbody td")), 3, 0, 3)
}

fn as_rows(cells: [Text], columns: Int, from: Int, to: Int) -> List<Text> {
  cells.chunks(columns).map(row => row[from..to].join(" | "))
}
