import test_tabs { BrowserTab, css }
import vectors { vec2 }
import ./page_helpers {
  download, let_dots_settle, make_picture, open_page, plot_pairs, spreadsheet_figures, tile,
}
import ./pasting { read_pairs }
import ./sheet_helpers {
  download_sheet, draws, figures_under, headings, is_ticked, pairs_in, quartiles_under, rows_for,
  store_copies, toggle,
}

with test_tabs

// QUARTILE.INC of positive numbers with five decimals, to two, with none of the page's own code.
fn spreadsheet_quartiles(column: [F64]) -> Text {
  ascending = column.map(number => (number * 1e5).round()).sorted()
  [0.0, 0.25, 0.5, 0.75, 1.0]
    .map(share => {
      rank = share * F64(column.size - 1)
      below = ascending[rank.floor().to_int() else panic("it's an index")]
      above = ascending[rank.ceil().to_int() else panic("it's an index")]
      (((below + (rank - rank.floor()) * (above - below)) / 1e3).round() / 100.0).to_fixed(2)
    })
    .join(", ")
}

fn expect_file_to_match(tab: BrowserTab, letters: [Str]) {
  file = download_sheet(tab)
  expect file.lines()[1..].map(row => "{row[..1]}")
    == letters.flat_map(letter => List.filled(300, "{letter}"))
  for letter in letters {
    rows = rows_for(file, letter)
    pairs = pairs_in(rows)
    expect figures_under(tab, letter) == spreadsheet_figures("x,y\n{rows.join("\n")}") + ["300"]
    expect quartiles_under(tab, letter)
      == [pairs.map(pair => pair.x), pairs.map(pair => pair.y)].map(it => spreadsheet_quartiles(it))
    expect draws(tab, letter, pairs, vec2(0.001, 0.01))
  }
}

test "each letter's rows in the file give its panel's plot and every number under it" {
  set_time_limit(3m)
  tab = open_page()
  var numbers: List<Text> = [download(tab)]
  for stencil in ["Dolphin", "Star", "Target"] {
    make_picture(tab, stencil)
    numbers.push(download(tab))
  }

  tab.click("Class sheet")
  expect headings(tab) == ["A Original", "B Dolphin", "C Star", "D Target"]
  expect tab.count(css(".verdict")) == 0
  expect quartiles_under(tab, "A")
    == ["4.48, 6.12, 6.99, 7.93, 9.47", "34.70, 53.68, 64.60, 74.05, 91.90"]
  file = download_sheet(tab)
  expect tab.downloads().last()?.name == "Exam score by Hours of sleep.csv"
  expect file.lines()[..2] == ["set,Hours of sleep,Exam score", "A,5.98000,49.00000"]
  for i, letter in ["A", "B", "C", "D"] {
    expect figures_under(tab, letter) == ["7.06", "63.98", "1.21", "13.62", "0.114", "300"]
    expect rows_for(file, letter).join("\n") == numbers[i].lines()[1..].join("\n")
  }

  expect_file_to_match(tab, ["A", "B", "C", "D"])
  tab.click("Close")
  expect download(tab) == numbers[3]

  tab.click(tile("Dolphin"))
  let_dots_settle(tab)
  tab.click("Delete")
  tab.click("Class sheet")
  expect_file_to_match(tab, ["A", "C", "D"])
  tab.click("Shuffle")
  expect_file_to_match(tab, ["A", "B", "C"])
}

test "the largest sheet has twelve panels of 2,000 dots, and they're all in the file" {
  set_time_limit(3m)
  pairs = List.filled_by(2_000, i => "{i * 37 % 101}.123456789,{i * i % 89}.987654321").join("\n")
  tab = open_page()
  plot_pairs(tab, pairs)
  numbers = download(tab).lines()[1..].map(row => "{row}")
  store_copies(tab, read_pairs(pairs), 13)
  tab.click("Class sheet")
  toggle(tab, "Copy 2")
  expect not is_ticked(tab, "Copy 2") and tab.count(css(".dots")) == 12
  file = download_sheet(tab)
  expect file.lines().size == 24_001
  for i, letter in "A B C D E F G H I J K L".words().list() {
    start = if i == 0 { 0 } else { i + 2 }
    expect rows_for(file, letter) == numbers[start..] + numbers[..start]
  }
}
