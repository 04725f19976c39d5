import test_tabs { css }
import ./page_helpers { make_picture, open_page, plot_pairs }
import ./sheet_helpers { figures_under, in_panel, page_with, quartiles_under }

with test_tabs

test "a panel names each of its numbers, and says if its fit is poor" {
  set_time_limit(2m)
  tab = page_with(["Dolphin"])
  tab.click("Class sheet")
  expect tab.texts(css(in_panel("A", "dt")))
    == ["Mean of x", "Mean of y", "Spread of x", "Spread of y", "Correlation", "Dots"]
  expect tab.texts(css(in_panel("A", "tr"))) == [
    "Can differ Anscombe’s x Anscombe’s y",
    "Least 4.00 4.26",
    "Lower quartile 6.50 6.32",
    "Median 9.00 7.58",
    "Upper quartile 11.50 8.57",
    "Greatest 14.00 10.84",
  ]
  for (letter, verdicts) in [("A", ""), ("B", "Poor fit")] {
    expect figures_under(tab, letter) == ["9.00", "7.50", "3.32", "2.03", "0.816", "11"]
    expect tab.texts(css(in_panel(letter, ".verdict"))).join("") == verdicts
  }
}

test "quartiles are written with their mean's decimals, and round away from zero" {
  set_time_limit(2m)
  (pairs, xs, ys) = each(
    (
      "(1, -10.02)\n(2, -4)\n(4, -1)\n(9, 3.02)",
      "1.00, 1.75, 3.00, 5.25, 9.00",
      "-10.02, -5.51, -2.50, 0.01, 3.02",
    ),
    (
      "1000,0.01\n2001,0.02\n9000,0.04",
      "1000, 1501, 2001, 5501, 9000",
      "0.0100, 0.0150, 0.0200, 0.0300, 0.0400",
    ),
  )
  tab = open_page()
  plot_pairs(tab, pairs)
  make_picture(tab, "Star")
  tab.click("Class sheet")
  expect quartiles_under(tab, "A") == ["{xs}", "{ys}"]
}

test "the sheet fits a phone, even with long names and numbers" {
  set_time_limit(2m)
  tab = open_page()
  tab.resize(360, 740)
  plot_pairs(tab, "{"W".repeat(60)},{"M".repeat(60)}\n9e11,-1e-9\n-9e11,-2e-9\n-8e11,-7e-9")
  make_picture(tab, "Star")
  tab.click("Class sheet")
  expect not tab.overflows_horizontally(css("html, .class-sheet, .panel, .panel dl"))
  expect tab.bounding_boxes(css(".panel td")).all(cell => cell.x + cell.width < 344.0)
}
