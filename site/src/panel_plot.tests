import test_tabs { css }
import ./page_helpers { download, make_picture, open_page, plot_pairs }
import ./sheet_helpers {
  download_sheet, drawn_spots, draws, expect_rounding, in_panel, pairs_in, rows_for, toggle,
}

with test_tabs

test "the panels have the same axes, and each draws its own dots on them, outlier and all" {
  set_time_limit(2m)
  rows = List.filled_by(100, i => "{i + 1},{if i == 99 { 1000 } else { (i + 1) % 7 }}")
  tab = open_page()
  plot_pairs(tab, "Day,Rain\n{rows.join("\n")}")
  make_picture(tab, "Heart")
  numbers = download(tab)
  tab.click("Class sheet")
  heart_rows = rows_for(download_sheet(tab), "B")
  expect_rounding(heart_rows, numbers, [0, 0])
  heart = pairs_in(heart_rows)
  for letter in ["A", "B"] {
    expect tab.texts(css(in_panel(letter, ":is(.x-title, .y-title)"))) == ["↑ Rain", "Day →"]
    expect tab.texts(css(in_panel(letter, ".y-number"))) == ["-500", "0", "500"]
    expect drawn_spots(tab, letter).all(spot => 2.0 < spot.x < 98.0 and 2.0 < spot.y < 98.0)
  }

  expect tab.texts(css(in_panel("A", ".x-number"))) == tab.texts(css(in_panel("B", ".x-number")))
  slack = vec2(0.1, 0.2)
  expect draws(tab, "A", pairs_in(rows), slack) and draws(tab, "B", heart, slack)
  expect not draws(tab, "A", heart, slack)

  // Without the outlier, the axes close in on the heart.
  toggle(tab, "Original")
  expect tab.texts(css(".y-number")) == ["-100", "0", "100", "200"]
  expect draws(tab, "A", heart, slack)
}

test "long numbers on an axis don't overlap, and aren't cut off" {
  set_time_limit(2m)
  tab = open_page()
  plot_pairs(tab, each("9e11,1e-9\n-9e11,2e-9\n-8e11,7e-9", "-1e-9,9e11\n-2e-9,-9e11\n-7e-9,1"))
  make_picture(tab, "Star")
  tab.click("Class sheet")
  frame = tab.bounding_box(css(in_panel("A", "svg")))
  expect tab.count(css(in_panel("A", ".x-number"))) >= 2
  labels = tab.bounding_boxes(css(in_panel("A", "text")))
  for i, label in labels {
    expect frame.x <= label.x and label.x + label.width <= frame.x + frame.width
    expect not labels[..i].any(other => other.overlaps(label))
  }
}
