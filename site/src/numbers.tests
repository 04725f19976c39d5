import test_tabs { css, wait }
import ./page_helpers {
  download, headline, let_dots_settle, open_page, plot_pairs, shown_figures, spreadsheet_figures,
  tile,
}

with test_tabs

test "the table and the download have the dots' numbers" {
  tab = open_page()
  plot_pairs(tab, "Age,Score\n1,50\n2.5,-10\n3,9")
  expect download(tab)
    == "Age,Score\r\n1.00000,50.00000\r\n2.50000,-10.00000\r\n3.00000,9.00000\r\n"
  tab.click("Numbers")
  tab.click(css("th button", showing: "Score"))
  expect tab.texts(css("tbody tr")).filter(row => not row.is_empty())
    == ["2 2.50000 -10.00000", "3 3.00000 9.00000", "1 1.00000 50.00000"]
}

test "the download guards a name that could run as a formula, and not a negative number" {
  tab = open_page()
  plot_pairs(tab, "=1+1\tPay, gross\n-1\t50\n2.5\t-10\n3\t9")
  expect download(tab).lines()
    == [`"'=1+1","Pay, gross"`, "-1.00000,50.00000", "2.50000,-10.00000", "3.00000,9.00000"]
  expect tab.downloads().last()?.name == "dots.csv"
}

test "a spreadsheet agrees with the display while coaxing, after it and during a morph" {
  set_time_limit(2m)
  tab = open_page()
  original = download(tab)
  tab.click("Coax the dots")
  wait(2s)
  creeping = download(tab)
  let_dots_settle(tab)
  dolphin = download(tab)
  tab.click(tile("Original"))
  wait(500ms)
  morphing = download(tab)

  expect Set.of([original, creeping, dolphin, morphing]).size == 4
  for file in [original, creeping, dolphin, morphing] {
    expect file.lines().size == 301 and spreadsheet_figures(file) == shown_figures(tab)
  }

  let_dots_settle(tab)
  expect headline(tab) == "The original data" and download(tab) == original
  tab.click(tile("Dolphin"))
  let_dots_settle(tab)
  expect download(tab) == dolphin
}
