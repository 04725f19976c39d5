import json
import test_tabs { BrowserTab, TestColor, becomes_true, css, open_tab }
import vectors { vec2 }
import ./helpers { Sample }
import ./picture { Picture }
import ./plane { Point }

pub const doodle_yellow = TestColor { r: 255, g: 205, b: 102, a: 255 }
pub const dot_green = TestColor { r: 111, g: 240, b: 221, a: 255 }

// The pixel at a point of the plot, while that reaches 2.5 spreads each way.
pub fn pixel_at(tab: BrowserTab, x: F64, y: F64) -> Point {
  vec2(2.5 + x, 2.5 - y) * (tab.bounding_box(css("#plot")).width / 5.0)
}

pub fn color_at(tab: BrowserTab, x: F64, y: F64) -> TestColor {
  pixel = pixel_at(tab, x, y)
  tab.color_at(css("#plot"), pixel.x, pixel.y)
}

pub fn draw(tab: BrowserTab, corners: [(F64, F64)]) {
  for i, (x, y) in corners {
    pixel = pixel_at(tab, x, y)
    tab.point_at(css("#plot"), pixel.x, pixel.y)
    if i == 0 { tab.pointer_down() }
  }

  tab.pointer_up()
}

pub fn shown_figures(tab: BrowserTab) -> List<Text> { tab.texts(css(".figures dd")) }

pub fn headline(tab: BrowserTab) -> Text { tab.texts(css(".report h2")).join("") }

// This is the lowest frame rate at which the dots keep their pace.
pub fn open_page() -> BrowserTab {
  tab = open_tab("/")
  tab.set_frame_rate(20)
  tab
}

pub fn choose_sample(tab: BrowserTab, sample: Sample) { tab.type("Data", "{Int(sample)}") }

// In the list of data, the sets that were pasted come after the samples.
pub fn choose_pasted(tab: BrowserTab, index: Int) { tab.type("Data", "{Sample.all.size + index}") }
pub fn pasted_entries(tab: BrowserTab) -> List<Text> { tab.texts(css("option"))[Sample.all.size..] }

pub fn let_dots_settle(tab: BrowserTab) {
  expect becomes_true(20s, () => not headline(tab).ends_with("…"))
}

pub fn make_picture(tab: BrowserTab, stencil: Str) {
  tab.click(css(".stencils [aria-label={stencil}]"))
  let_dots_settle(tab)
}

pub fn tile(title: Str) -> Text { css(".gallery .title", text: title) }
pub fn tile_titles(tab: BrowserTab) -> List<Text> { tab.texts(css(".gallery .title")) }

pub fn delete(tab: BrowserTab, title: Str) {
  tab.click(tile(title))
  let_dots_settle(tab)
  tab.click("Delete")
}

pub const undo_button = css(".toast button", text: "Undo")

// Saves a picture as another tab would.
pub fn store_picture(tab: BrowserTab, picture: Picture) {
  tab.store_file("pictures/{picture.id}", json.encode(picture).bytes)
}

pub fn plot_pairs(tab: BrowserTab, text: Str) {
  tab.click("Paste your own")
  tab.paste("Pairs", text)
  tab.click("Plot them")
}

// The dots that are on the plot, as CSV.
pub fn download(tab: BrowserTab) -> Text {
  tab.click("Numbers")
  tab.click("Download CSV")
  tab.click("Close")
  tab.downloads().last()?.text() else panic("there was a download")
}

// Works out the figures as a spreadsheet would, with none of the page's own code.
pub fn spreadsheet_figures(file: Str) -> List<Text> {
  rows = file.lines()[1..].map(line => line.split(',').list().filter_map(cell => cell.to_float()))
  n = F64(rows.size)
  (mean_x, mean_y) = (rows.sum(row => row[0]) / n, rows.sum(row => row[1]) / n)
  spread_x = (rows.sum(row => (row[0] - mean_x).powi(2)) / (n - 1.0)).sqrt()
  spread_y = (rows.sum(row => (row[1] - mean_y).powi(2)) / (n - 1.0)).sqrt()
  covariance = rows.sum(row => (row[0] - mean_x) * (row[1] - mean_y)) / (n - 1.0)
  [mean_x, mean_y, spread_x, spread_y].map(figure => figure.to_fixed(2))
    + [(covariance / spread_x / spread_y).to_fixed(3)]
}
