import test_tabs { css, open_tab }
import ./page_helpers { plot_pairs, shown_figures }

with test_tabs

test "the page opens on a sample, with its figures and axes" {
  tab = open_tab("/")
  expect shown_figures(tab) == ["7.06", "63.98", "1.21", "13.62", "0.114"]
  expect tab.texts(css(".x-tick")) == ["5", "6", "7", "8", "9"]
  expect tab.texts(css(".dot-count")) == ["300 dots"]
}

test "the page fits a phone, even with long names and figures" {
  tab = open_tab("/")
  tab.resize(360, 740)
  expect tab.bounding_box("Coax the dots").y < 690.0
  plot_pairs(tab, "{"W".repeat(60)},{"M".repeat(60)}\n9e11,1e-9\n-9e11,2e-9\n-8e11,7e-9")
  expect not tab.overflows_horizontally(css("html, .figures"))
}

test "clicking and typing at random doesn't break the page" {
  set_time_limit(3m)
  tab = open_tab("/")
  tab.set_frame_rate(10)
  tab.run_random_steps(80)
}
