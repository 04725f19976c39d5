import test_tabs { BrowserTab, becomes_true, css, role }
import vectors { vec2 }
import ./helpers { cloud_of }
import ./page_helpers {
  delete, download, make_picture, open_page, plot_pairs, spreadsheet_figures, undo_button,
}
import ./sheet_helpers {
  download_sheet, draws, expect_rounding, figures_under, headings, is_ticked, pairs_in,
  quartiles_under, rows_for, page_with, store_copies, toggle,
}

with test_tabs

// QUARTILE.INC of positive numbers with up to five decimals, to two, with none of the page's own
// code.
fn spreadsheet_quartiles(column: [F64]) -> Text {
  ascending = column.map(number => (number * 1e5).round()).sorted()
  [0.0, 0.25, 0.5, 0.75, 1.0]
    .map(share => {
      rank = share * F64(column.size - 1)
      below = ascending[rank.floor().to_int() else panic("it's an index")]
      above = ascending[rank.ceil().to_int() else panic("it's an index")]
      (((below + (rank - rank.floor()) * (above - below)) / 1e3).round() / 100.0).to_fixed(2)
    })
    .join(", ")
}

fn expect_file_to_match(tab: BrowserTab, letters: [Str]) {
  file = download_sheet(tab)
  expect file.lines()[1..].map(row => "{row[..1]}")
    == letters.flat_map(letter => List.filled(300, "{letter}"))
  for letter in letters {
    rows = rows_for(file, letter)
    pairs = pairs_in(rows)
    expect figures_under(tab, letter) == spreadsheet_figures("x,y\n{rows.join("\n")}") + ["300"]
    expect quartiles_under(tab, letter)
      == [pairs.map(pair => pair.x), pairs.map(pair => pair.y)].map(it => spreadsheet_quartiles(it))
    expect draws(tab, letter, pairs, vec2(0.001, 0.01))
  }
}

test "each letter's rows in the file give its panel's plot and every number under it" {
  set_time_limit(3m)
  tab = open_page()
  var numbers: List<Text> = [download(tab)]
  for stencil in ["Dolphin", "Star", "Target"] {
    make_picture(tab, stencil)
    numbers.push(download(tab))
  }

  tab.click("Class sheet")
  expect headings(tab) == ["A Original", "B Dolphin", "C Star", "D Target"]
  expect tab.count(css(".verdict")) == 0
  expect quartiles_under(tab, "A")
    == ["4.48, 6.12, 6.99, 7.93, 9.47", "34.70, 53.68, 64.60, 74.05, 91.90"]
  file = download_sheet(tab)
  expect tab.downloads().last()?.name == "Exam score by Hours of sleep.csv"
  expect file.lines()[..2] == ["set,Hours of sleep,Exam score", "A,5.98,49.0"]
  for i, letter in ["A", "B", "C", "D"] {
    expect figures_under(tab, letter) == ["7.06", "63.98", "1.21", "13.62", "0.114", "300"]
    expect_rounding(rows_for(file, letter), numbers[i], [2, 1])
  }

  expect_file_to_match(tab, ["A", "B", "C", "D"])
  tab.click("Close")
  expect download(tab) == numbers[3]

  delete(tab, "Dolphin")
  tab.click("Class sheet")
  expect_file_to_match(tab, ["A", "C", "D"])
  tab.click("Shuffle")
  expect_file_to_match(tab, ["A", "B", "C"])
}

test "the largest sheet has twelve panels of 2,000 dots, and they're all in the file" {
  set_time_limit(3m)
  pairs = List.filled_by(2_000, i => "{i * 37 % 101}.123456789,{i * i % 89}.987654321").join("\n")
  tab = open_page()
  plot_pairs(tab, pairs)
  numbers = download(tab).lines()[1..].map(row => "{row}")
  store_copies(tab, cloud_of(pairs), 13)
  tab.click("Class sheet")
  toggle(tab, "Copy 2")
  expect not is_ticked(tab, "Copy 2") and tab.count(css(".dots")) == 12
  file = download_sheet(tab)
  expect file.lines().size == 24_001
  for i, letter in "A B C D E F G H I J K L".words().list() {
    start = if i == 0 { 0 } else { i + 2 }
    expect rows_for(file, letter) == numbers[start..] + numbers[..start]
  }
}

// Whether anything that shows names an entry or its verdict.
fn gives_away(tab: BrowserTab, words: [Str]) -> Bool {
  words.any(word => tab.screen().contains(word))
}

test "hidden panels differ only by letter, and each stays as it was left through a reload" {
  set_time_limit(2m)
  tab = page_with(["Dolphin", "Star", "Target"])
  tab.click("Class sheet")
  tab.click("Shuffle")
  (shown, file, quartiles) = (headings(tab), download_sheet(tab), quartiles_under(tab, "C"))
  secrets = ["Original", "Star", "Target", "Poor fit", "Median"]
  expect secrets.all(secret => gives_away(tab, [secret])) and tab.is_visible(css(".gallery"))

  tab.click("Hide the plots")
  expect headings(tab) == ["A", "B", "C", "D"] and not gives_away(tab, secrets)
  expect tab.count(css(".dots, .verdict, .ticks, table")) == 0
  expect not tab.is_visible(css(".gallery, .report, #plot, .steps, .masthead, .lesson"))
  bodies = tab.texts(css(".panel")).map(text => "{text["A Reveal A".size..]}")
  expect bodies.all(body => body == bodies[0]) and bodies[0].ends_with("Correlation 0.816 Dots 11")
  expect tab.count(role(:img, "Empty axes of Anscombe’s y by Anscombe’s x")) == 4

  tab.click("Reveal C")
  for _ in 0..2 {
    expect headings(tab) == ["A", "B", shown[2], "D"] and quartiles_under(tab, "C") == quartiles
    expect tab.count(css(".dots")) == 1 and tab.count(css("table")) == 1
    expect tab.count(css(".ticks")) == 0 and not tab.is_visible(css(".gallery"))
    expect download_sheet(tab) == file
    tab.reload()
    tab.click("Class sheet")
  }

  tab.click("Reveal all")
  expect headings(tab) == shown and tab.is_visible(css(".ticks"))
}

test "a deleted picture isn't named while others are hidden, and comes back hidden itself" {
  set_time_limit(2m)
  tab = page_with(["Star", "Target"])
  tab.click("Class sheet")
  tab.click("Close")
  other = open_page()
  other.click("Class sheet")
  delete(tab, "Star")
  tab.click("Class sheet")
  expect gives_away(tab, ["Deleted “Star”"])
  other.click("Hide the plots")
  expect becomes_true(1s, () => headings(tab) == ["A", "C"]) and not gives_away(tab, ["Star"])
  tab.click("Close")
  tab.click(undo_button)
  expect becomes_true(1s, () => headings(other) == ["A", "B", "C"])
}

test "the sheet works by keyboard, and the focus is never lost" {
  set_time_limit(2m)
  tab = page_with(["Star"])
  tab.press_in("Class sheet", "enter")
  tab.press("enter")
  expect headings(tab) == ["A Original", "B Star"]
  for _ in 0..2 { tab.press("tab") }
  tab.press("enter")
  expect headings(tab) == ["A", "B"] and tab.is_focused("Hide the plots")
  tab.press_in("Reveal A", "enter")
  expect headings(tab) == ["A Original", "B"] and tab.is_focused(css(".panel", showing: "Original"))
  tab.press("tab")
  expect tab.is_focused("Reveal B")
  tab.press("escape")
  expect tab.is_focused("Class sheet")
  tab.press("enter")
  tab.press_in("Reveal all", "enter")
  tab.press_in(role(:checkbox, "Original"), "space")
  expect headings(tab) == ["A Star"] and tab.is_focused(role(:checkbox, "Original"))
}

test "paper has just the sheet as it stands, under the data's title" {
  set_time_limit(2m)
  tab = page_with(["Dolphin", "Star"])
  tab.set_dark_mode(true)
  delete(tab, "Star")
  tab.click("Class sheet")
  tab.click("Print")
  left_out = css("button, input, .toast, .masthead, .gallery, .report, #plot, .lesson")
  tab.set_printing(true)
  expect tab.texts(css("h1, h2, h3, .verdict"))
    == ["Anscombe’s y by Anscombe’s x", "A Original", "B Dolphin", "Poor fit"]
  expect not tab.is_visible(left_out)

  tab.set_printing(false)
  tab.click("Hide the plots")
  tab.click("Reveal A")
  tab.set_printing(true)
  expect tab.texts(css("h1, h2, h3, .verdict"))
    == ["Anscombe’s y by Anscombe’s x", "A Original", "B"]
  expect not tab.is_visible(left_out) and not gives_away(tab, ["Dolphin", "Star"])
}
