// The file that a tutor hands out, as it's downloaded from the page.
import test_tabs { BrowserTab, css }
import vectors { vec2 }
import ./fit { Fit }
import ./helpers { cloud_of, coaxed, pairs_made_by, test_pairs, whole_pairs }
import ./page_helpers {
  download, let_dots_settle, make_picture, open_page, plot_pairs, spreadsheet_figures, tile,
}
import ./plane { points_of }
import ./stencils { Stencil }
import ./sheet_helpers {
  download_sheet, draws, expect_rounding, figures_under, headings, in_panel, pairs_in, toggle,
  store_copies, rows_for,
}
import ./writing { decimal_text }

with test_tabs

// Opens the sheet for these pairs and one picture, and returns the Numbers of each.
fn open_sheet(tab: BrowserTab, pairs: Str, stencil: Str) -> (Text, Text) {
  plot_pairs(tab, pairs)
  original = download(tab)
  make_picture(tab, stencil)
  picture = download(tab)
  tab.click("Class sheet")
  (original, picture)
}

fn numbers_of(tab: BrowserTab, title: Str) -> Text {
  tab.click(tile(title))
  let_dots_settle(tab)
  download(tab)
}

// Each entry's rows by its title, while no panel is hidden.
fn rows_by_title(headings: [Text], file: Str) -> Map<Text, List<Text>> {
  Map.of(headings, heading => ("{heading[2..]}", rows_for(file, heading[..1])))
}

test "every set has the data's decimals, and keeps its rows through a shuffle and a reload" {
  set_time_limit(3m)
  tab = open_page()
  plot_pairs(tab, test_pairs())
  var numbers: List<Text> = [download(tab)]
  for stencil in ["Star", "Dolphin"] {
    make_picture(tab, stencil)
    numbers.push(download(tab))
  }

  tab.click("Class sheet")
  file = download_sheet(tab)
  expect file.lines().size == 451
  expect file.lines()[..4] == ["set,x,y", "A,0.3811,19.7223", "A,1.5244,39.4446", "A,3.4299,8.6190"]
  expect rows_for(file, "A").join("\n") == test_pairs()
  for i, letter in ["A", "B", "C"] { expect_rounding(rows_for(file, letter), numbers[i], [4, 4]) }

  expect not tab.has_text(css(".class-sheet"), "decimal")
  before = rows_by_title(headings(tab), file)

  tab.click("Close")
  expect numbers_of(tab, "Original").lines()[1] == "0.38110,19.72230"
  expect numbers_of(tab, "Star") == numbers[1]

  tab.click("Class sheet")
  tab.click("Shuffle")
  shuffled = headings(tab)
  tab.click("Hide the plots")
  tab.reload()
  tab.click("Class sheet")
  expect headings(tab) == ["A", "B", "C"]
  expect rows_by_title(shuffled, download_sheet(tab)) == before
}

test "each column has its own decimals, however the numbers were pasted" {
  set_time_limit(3m)
  (pairs, first_row, decimals) = each(
    (
      pairs_made_by(150, (a, b) => "{decimal_text(a * 103, 4)},{b * 507}"),
      "A,0.3811,197223",
      [4, 0],
    ),
    (
      pairs_made_by(150, (a, b) => "{decimal_text(a * 103, 4)}00, {b * 507}.00"),
      "A,0.3811,197223",
      [4, 0],
    ),
    (
      pairs_made_by(
        150,
        (a, b) => "{decimal_text((a - 37) * 103, 4)},{decimal_text((b - 500) * 507, 4)}",
      ),
      "A,0.0000,-5.6277",
      [4, 4],
    ),
  )
  tab = open_page()
  (original, star) = open_sheet(tab, pairs, "Star")
  file = download_sheet(tab)
  expect file.lines()[1] == first_row
  expect_rounding(rows_for(file, "A"), original, decimals)
  expect_rounding(rows_for(file, "B"), star, decimals)
}

test "data that has all of the grid's decimals is written as Numbers gives it" {
  set_time_limit(2m)
  tab = open_page()
  pairs =
    pairs_made_by(150, (a, b) => "{decimal_text(a * 10_301, 6)},{decimal_text(b * 50_701, 6)}")
  (_, star) = open_sheet(tab, pairs, "Star")
  file = download_sheet(tab)
  expect file.lines()[1] == "A,0.381137,19.722689"
  expect rows_for(file, "B").join("\n") == star.lines()[1..].join("\n")
}

test "a rough fit is still called that, and has the data's decimals" {
  set_time_limit(2m)
  tab = open_page()
  (original, dolphin) = open_sheet(tab, test_pairs(count: 50), "Dolphin")
  expect tab.texts(css(in_panel("B", ".verdict"))) == ["Rough fit"]
  file = download_sheet(tab)
  expect file.lines().size == 101
  expect_rounding(rows_for(file, "A"), original, [4, 4])
  expect_rounding(rows_for(file, "B"), dolphin, [4, 4])
}

test "a picture in whole numbers still has its panel's figures, and is what the panel draws" {
  set_time_limit(2m)
  tab = open_page()
  (_, star) = open_sheet(tab, whole_pairs(100, 9.0, 12.0), "Star")
  rows = rows_for(download_sheet(tab), "B")
  expect_rounding(rows, star, [0, 0])
  expect figures_under(tab, "B") == spreadsheet_figures("x,y\n{rows.join("\n")}") + ["100"]
  expect draws(tab, "B", pairs_in(rows), vec2(0.01, 0.01)) and tab.count(css(".verdict")) == 0

  // These take a search to round, and it has to end in the same place each time.
  tab.click("Shuffle")
  tab.reload()
  tab.click("Class sheet")
  expect headings(tab) == ["A Star", "B Original"] and rows_for(download_sheet(tab), "A") == rows
}

// How well a letter's rows fit the doodle, as it's stretched for these pairs.
fn fit_of_rows(rows: [Text], pairs: Str, stencil: Stencil) -> Fit {
  Fit.of(points_of(cloud_of(rows.join("\n"))), coaxed(cloud_of(pairs), stencil).picture.doodle)
}

test "a poor fit keeps its shape, and gets the decimals that that takes" {
  set_time_limit(2m)
  pairs = pairs_made_by(40, (a, b) => "{1 + a % 5},{1 + b % 5}")
  tab = open_page()
  _ = open_sheet(tab, pairs, "Star")
  expect tab.texts(css(".report b")) == ["40 of 40", "69%"]
  expect tab.texts(css(in_panel("B", ".verdict"))) == ["Poor fit"]
  expect figures_under(tab, "B") == ["3.40", "3.00", "1.37", "1.50", "-0.224", "40"]
  rows = rows_for(download_sheet(tab), "B")
  fit = fit_of_rows(rows, pairs, :star)
  expect fit.dots_on_lines >= 36 and fit.percent_covered >= 63
  expect tab.has_text(css(".tools p"), "In the file, y has 1 decimal, where the data has none.")
}

test "marks out of 20 stay whole, though few of their roundings keep a good fit" {
  set_time_limit(2m)
  pairs = pairs_made_by(150, (a, b) => "{a % 21},{b % 21}")
  tab = open_page()
  (original, star) = open_sheet(tab, "Quiz,Essay\n{pairs}", "Star")
  file = download_sheet(tab)
  expect file.lines()[1] == "A,16,11" and not tab.has_text(css(".class-sheet"), "decimal")
  rows = rows_for(file, "B")
  expect_rounding(rows_for(file, "A"), original, [0, 0])
  expect_rounding(rows, star, [0, 0])
  expect spreadsheet_figures("x,y\n{rows.join("\n")}") == ["9.65", "9.95", "5.85", "6.19", "0.060"]
  expect fit_of_rows(rows, pairs, :star).verdict() == :good and tab.count(css(".verdict")) == 0

  tab.reload()
  tab.click("Class sheet")
  expect download_sheet(tab) == file
}

// For each column, the sum of k times its k-th number.
fn weighted_sums(rows: [Text]) -> (F64, F64) {
  pairs = pairs_in(rows)
  weighted = List.filled_by(pairs.size, i => pairs[i] * F64(i + 1))
  (weighted.sum(pair => pair.x), weighted.sum(pair => pair.y))
}

// Tutors have handed out such files, so each search has to go on giving the very same dots.
test "the search that keeps the figures gives the rows that it always has" {
  set_time_limit(2m)
  tab = open_page()
  _ = open_sheet(tab, pairs_made_by(60, (a, b) => "{150 + a % 41},{50 + b % 51}"), "Heart")
  file = download_sheet(tab)
  expect rows_for(file, "A")[..3] == ["187,82", "175,63", "155,67"]
  rows = rows_for(file, "B")
  expect rows.size == 60 and rows[..3] == ["191,81", "170,53", "155,75"]
  expect spreadsheet_figures("x,y\n{rows.join("\n")}")
    == ["172.77", "74.40", "11.67", "14.07", "0.021"]
  expect weighted_sums(rows) == (316_179.0, 137_030.0)
}

test "the search that keeps the fit gives the rows that it always has" {
  set_time_limit(2m)
  tab = open_page()
  _ = open_sheet(tab, pairs_made_by(150, (a, b) => "{a % 21},{b % 21}"), "Star")
  rows = rows_for(download_sheet(tab), "B")
  expect rows.size == 150 and rows[..3] == ["18,12", "3,0", "16,2"] and rows.last() == "9,23"
  expect weighted_sums(rows) == (113_274.0, 114_771.0)
}

test "a column that gets more decimals has them in every row, and only the screen says so" {
  set_time_limit(2m)
  pairs = "Rating,Age\n{whole_pairs(100, 1.5, 12.0)}"
  note = "In the file, Rating has 1 decimal, where the data has none."
  tab = open_page()
  (original, star) = open_sheet(tab, pairs, "Star")
  file = download_sheet(tab)
  expect_rounding(rows_for(file, "A"), original, [1, 0])
  expect_rounding(rows_for(file, "B"), star, [1, 0])
  expect tab.texts(css(".tools p")) == [note] and tab.count(css(".verdict")) == 0

  tab.click("Hide the plots")
  expect tab.is_visible(note) and download_sheet(tab) == file
  tab.set_printing(true)
  expect not tab.is_visible(note)
  tab.set_printing(false)
  tab.click("Reveal all")

  // Only the pictures that are on the sheet count.
  store_copies(tab, cloud_of(pairs), 1)
  toggle(tab, "Copy 1")
  toggle(tab, "Star")
  expect_rounding(rows_for(download_sheet(tab), "A"), original, [0, 0])
  expect not tab.has_text(css(".class-sheet"), "decimal")
}

test "a name that's been cut ends with a sign on the plot, on the sheet and in the file" {
  set_time_limit(2m)
  cut = "Gross regional product in constant dolla…"
  tab = open_page()
  plot_pairs(tab, "Gross regional product in constant dollars a year,Share\n{test_pairs()}")
  expect tab.texts(css(".x-name, .y-name")) == ["{cut} →", "↑ Share"]
  make_picture(tab, "Star")
  tab.click("Class sheet")
  expect tab.texts(css(".class-sheet h2")) == ["Share by {cut}"]
  expect tab.texts(css(in_panel("B", ":is(.x-title, .y-title)"))) == ["↑ Share", "{cut} →"]
  expect download_sheet(tab).lines()[0] == "set,{cut},Share"
  expect tab.downloads().last()?.name == "Share by {cut}.csv"
}
