import test_tabs { css, open_tab }
import ./page_helpers {
  headline, let_dots_settle, make_picture, open_page, plot_pairs, shown_figures, tile_titles,
}
import ./sheet_helpers { download_sheet, headings }

with test_tabs

test "the page opens on a sample, with its figures and axes" {
  tab = open_tab("/")
  expect shown_figures(tab) == ["7.06", "63.98", "1.21", "13.62", "0.114"]
  expect tab.texts(css(".x-tick")) == ["5", "6", "7", "8", "9"]
  expect tab.texts(css(".dot-count")) == ["300 dots"]
}

test "the example in README.md runs as it's shown" {
  set_time_limit(2m)
  tab = open_page()
  expect tab.texts(css("option"))[0] == "Exam score by Hours of sleep (300)"
  tab.click("Coax the dots")
  let_dots_settle(tab)
  expect headline(tab) == "Dolphin: good fit"
  expect shown_figures(tab) == ["7.06", "63.98", "1.21", "13.62", "0.114"]
  make_picture(tab, "Star")
  expect headline(tab) == "Star: good fit" and tile_titles(tab) == ["Original", "Dolphin", "Star"]

  tab.click("Class sheet")
  expect headings(tab) == ["A Original", "B Dolphin", "C Star"]
  file = download_sheet(tab)
  expect tab.downloads().last()?.name == "Exam score by Hours of sleep.csv"
  expect file.lines().size == 901
  expect file.lines()[..2] == ["set,Hours of sleep,Exam score", "A,5.98,49.0"]
  tab.click("Shuffle")
  tab.click("Hide the plots")
  expect headings(tab) == ["A", "B", "C"]
  tab.click("Reveal all")
  tab.click("Close")

  tab.click("Paste your own")
  tab.paste("Pairs", "Sleep, Score\n1, 2\n2, 4\n3, 5\n4, 4\n5, 8")
  expect tab.is_visible("Found 5 pairs: Score by Sleep.")
  tab.click("Plot them")
  expect shown_figures(tab) == ["3.00", "4.60", "1.58", "2.19", "0.866"]
  make_picture(tab, "Star")
  expect headline(tab) == "Star: poor fit"
  expect tab.is_visible("There aren’t enough dots for so much line.")
}

test "the page fits a phone, even with long names and figures" {
  tab = open_tab("/")
  tab.resize(360, 740)
  expect tab.bounding_box("Coax the dots").y < 690.0
  plot_pairs(tab, "{"W".repeat(60)},{"M".repeat(60)}\n9e11,1e-9\n-9e11,2e-9\n-8e11,7e-9")
  expect not tab.overflows_horizontally(css("html, .figures"))
}

test "clicking and typing at random doesn't break the page" {
  set_time_limit(3m)
  tab = open_tab("/")
  tab.set_frame_rate(10)
  tab.run_random_steps(80)
}
