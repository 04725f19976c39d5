import test_tabs { css, wait }
import ./page_helpers {
  download, headline, let_dots_settle, open_page, plot_pairs, shown_figures, tile,
}

with test_tabs

// Works out the figures as a spreadsheet would, with none of the page's own code.
fn spreadsheet_figures(file: Str) -> List<Text> {
  rows = file.lines()[1..].map(line => line.split(',').list().filter_map(cell => cell.to_float()))
  n = F64(rows.size)
  (mean_x, mean_y) = (rows.sum(row => row[0]) / n, rows.sum(row => row[1]) / n)
  spread_x = (rows.sum(row => (row[0] - mean_x).powi(2)) / (n - 1.0)).sqrt()
  spread_y = (rows.sum(row => (row[1] - mean_y).powi(2)) / (n - 1.0)).sqrt()
  covariance = rows.sum(row => (row[0] - mean_x) * (row[1] - mean_y)) / (n - 1.0)
  [mean_x, mean_y, spread_x, spread_y].map(figure => figure.to_fixed(2))
    + [(covariance / spread_x / spread_y).to_fixed(3)]
}

test "the table and the download have the dots' numbers" {
  tab = open_page()
  plot_pairs(tab, "Age,Score\n1,50\n2.5,-10\n3,9")
  expect download(tab)
    == "Age,Score\r\n1.00000,50.00000\r\n2.50000,-10.00000\r\n3.00000,9.00000\r\n"
  tab.click("Numbers")
  tab.click(css("th button", showing: "Score"))
  expect tab.texts(css("tbody tr")).filter(row => not row.is_empty())
    == ["2 2.50000 -10.00000", "3 3.00000 9.00000", "1 1.00000 50.00000"]
}

test "a spreadsheet agrees with the display while coaxing, after it and during a morph" {
  set_time_limit(2m)
  tab = open_page()
  original = download(tab)
  tab.click("Coax the dots")
  wait(2s)
  creeping = download(tab)
  let_dots_settle(tab)
  dolphin = download(tab)
  tab.click(tile("Original"))
  wait(500ms)
  morphing = download(tab)

  expect Set.of([original, creeping, dolphin, morphing]).size == 4
  for file in [original, creeping, dolphin, morphing] {
    expect file.lines().size == 301 and spreadsheet_figures(file) == shown_figures(tab)
  }

  let_dots_settle(tab)
  expect headline(tab) == "The original data" and download(tab) == original
  tab.click(tile("Dolphin"))
  let_dots_settle(tab)
  expect download(tab) == dolphin
}
