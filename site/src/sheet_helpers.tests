import test_tabs { BrowserTab, css, role }
import vectors { vec2 }
import ./cloud { Cloud }
import ./helpers { picture_of }
import ./page_helpers { choose_sample, make_picture, open_page, store_picture }
import ./picture { Picture }
import ./plane { Point }

// Anscombe's eleven dots are the quickest to coax.
pub fn page_with(stencils: [Str]) -> BrowserTab {
  tab = open_page()
  choose_sample(tab, :anscombe)
  for stencil in stencils { make_picture(tab, stencil) }

  tab
}

// Saves "Copy 1", "Copy 2" and so on. Each starts at another of the dots.
pub fn store_copies(tab: BrowserTab, cloud: Cloud, count: Int) {
  for number in 1..=count {
    start = number % cloud.dots.size
    store_picture(tab, Picture {
      ..picture_of(cloud, id: "copy-{number}", title: "Copy {number}"),
      made_at: Moment.from_ms(number),
      dots: cloud.dots[start..] + cloud.dots[..start],
    })
  }
}

pub fn headings(tab: BrowserTab) -> List<Text> { tab.texts(css(".panel h3")) }
pub fn toggle(tab: BrowserTab, title: Str) { tab.click(role(:checkbox, title)) }
pub fn is_ticked(tab: BrowserTab, title: Str) -> Bool { tab.is_checked(role(:checkbox, title)) }

pub fn in_panel(letter: Str, selector: Str) -> Text { "[aria-label='Panel {letter}'] {selector}" }

fn number_in(text: Str?) -> F64 { text?.to_float() else panic("that's a number") }

// Where a panel's dots are in its square, which is 100 each way from the top left.
pub fn drawn_spots(tab: BrowserTab, letter: Str) -> List<Point> {
  path = tab.attribute(css(in_panel(letter, ".dots")), "d") else panic("the dots are a path")
  path[1..].split('M').list().map(step => {
    (x, y) = step.cut('h').0.cut(' ')
    vec2(number_in(x), number_in(y))
  })
}

// Reads a place along "x" or "y" as a student would, by the numbers on that axis.
fn read_off(tab: BrowserTab, letter: Str, axis: Str, places: [F64]) -> List<F64> {
  selector = in_panel(letter, ".{axis}-number")
  marks = tab.texts(css(selector)).map(label => {
    (number_in(tab.attribute(css(selector, text: label), axis)), number_in(label))
  })

  (first, last) = (marks[0], marks[marks.size - 1])
  places.map(place => first.1 + (place - first.0) * (last.1 - first.1) / (last.0 - first.0))
}

// Whether a panel draws just these pairs, each within `slack` of where its axes put it.
pub fn draws(tab: BrowserTab, letter: Str, pairs: [Point], slack: Point) -> Bool {
  spots = drawn_spots(tab, letter)
  xs = read_off(tab, letter, "x", spots.map(spot => spot.x))
  ys = read_off(tab, letter, "y", spots.map(spot => spot.y))
  if spots.size != pairs.size { return false }
  for i, pair in pairs {
    if (xs[i] - pair.x).abs() > slack.x or (ys[i] - pair.y).abs() > slack.y { return false }
  }

  true
}

// The last two numbers of each row.
pub fn pairs_in(rows: [Text]) -> List<Point> {
  rows.map(row => {
    cells = row.split(',').list()
    vec2(number_in(cells[cells.size - 2]), number_in(cells[cells.size - 1]))
  })
}

// The five figures, and then the number of dots.
pub fn figures_under(tab: BrowserTab, letter: Str) -> List<Text> {
  tab.texts(css(in_panel(letter, "dd")))
}

// The five values of x, and those of y.
pub fn quartiles_under(tab: BrowserTab, letter: Str) -> List<Text> {
  [2, 3].map(column => tab.texts(css(in_panel(letter, "td:nth-child({column})"))).join(", "))
}

pub fn download_sheet(tab: BrowserTab) -> Text {
  tab.click("Download the sheet")
  tab.downloads().last()?.text() else panic("there was a download")
}

// A letter's rows without the letter.
pub fn rows_for(file: Str, letter: Str) -> List<Text> {
  file.lines().filter(row => row.starts_with("{letter},")).map(row => "{row[2..]}")
}

fn decimals_in(cell: Str) -> Int { cell.cut('.').1?.size else 0 }

// A number as a count of its last digit.
fn digits_in(cell: Str) -> Int { cell.replace(".", "").to_int() else panic("that's a number") }

// Each number has just its column's decimals, and is less than the last of them from the one in
// `numbers`, which is a download from Numbers.
pub fn expect_rounding(rows: [Text], numbers: Str, decimals: [Int; 2]) {
  saved_rows = numbers.lines()[1..].map(row => "{row}")
  expect rows.size == saved_rows.size
  for i, row in rows {
    for column, cell in row.split(',').list() {
      saved = saved_rows[i].split(',').list()[column]
      expect decimals_in(cell) == decimals[column] and not cell.ends_with(".")
      expect cell.starts_with("-") == (digits_in(cell) < 0)
      digit = 10.pow(decimals_in(saved) - decimals[column])
      expect (digits_in(cell) * digit - digits_in(saved)).abs() < digit
    }
  }
}
