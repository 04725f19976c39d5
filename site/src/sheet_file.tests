// The file that a tutor hands out, as it's downloaded from the page.
import test_tabs { css }
import ./helpers { test_pairs }
import ./page_helpers { make_picture, open_page, plot_pairs }
import ./sheet_helpers { download_sheet, in_panel }

with test_tabs

test "a name that's been cut ends with a sign on the plot, on the sheet and in the file" {
  set_time_limit(2m)
  cut = "Gross regional product in constant dolla…"
  tab = open_page()
  plot_pairs(tab, "Gross regional product in constant dollars a year,Share\n{test_pairs()}")
  expect tab.texts(css(".x-name, .y-name")) == ["{cut} →", "↑ Share"]
  make_picture(tab, "Star")
  tab.click("Class sheet")
  expect tab.texts(css(".class-sheet h2")) == ["Share by {cut}"]
  expect tab.texts(css(in_panel("B", ":is(.x-title, .y-title)"))) == ["↑ Share", "{cut} →"]
  expect download_sheet(tab).lines()[0] == "set,{cut},Share"
  expect tab.downloads().last()?.name == "Share by {cut}.csv"
}
