import test_tabs { css, wait }
import ./page_helpers {
  choose_pasted, choose_sample, color_at, dot_green, download, make_picture, open_page,
  pasted_entries, plot_pairs, shown_figures, tile_titles, undo_button,
}

with test_tabs

// The means are 2 and 30, the spreads are 1 and 20, and the correlation is -20 / 40.
const three_pairs = "Age,Score\n1,50\n2,10\n3,30"
const their_figures: List<Text> = ["2.00", "30.00", "1.00", "20.00", "-0.500"]

test "pasted pairs are plotted with their figures, and are still there after a reload" {
  tab = open_page()
  plot_pairs(tab, three_pairs)
  if each(false, true) { tab.reload() }
  expect shown_figures(tab) == their_figures
  expect tab.texts(css(".figures dt"))
    == ["Mean of x", "Mean of y", "Spread of x", "Spread of y", "Correlation"]
  expect tab.texts(css(".x-name, .y-name, .dot-count")) == ["Age →", "↑ Score", "3 dots"]
  expect tab.texts(css(".y-tick")) == ["0", "20", "40", "60"]
  expect tab.attribute(css(".x-tick", text: "3"), "style")?.contains("left: 70%") == true
  expect tab.attribute(css(".y-tick", text: "40"), "style")?.contains("bottom: 60%") == true
  for (x, y) in [(-1.0, 1.0), (0.0, -1.0), (1.0, 0.0)] { expect color_at(tab, x, y) == dot_green }
}

test "pasted pairs are plotted even if they can't be saved" {
  tab = open_page()
  tab.set_storage_full(true)
  plot_pairs(tab, three_pairs)
  expect shown_figures(tab) == their_figures and tab.value("Data") == "4"
}

test "a picture can be found again, though its data wasn't saved when it was made" {
  set_time_limit(2m)
  tab = open_page()
  if each(false, true) {
    tab.set_storage_full(true)
    plot_pairs(tab, three_pairs)
    tab.set_storage_full(false)
  } else {
    plot_pairs(tab, three_pairs)
    other = open_page()
    other.click("Forget this data")
    other.click("Forget")
  }

  make_picture(tab, "Star")
  tab.reload()
  expect tab.count(css("option")) == 5
  choose_pasted(tab, 0)
  expect tile_titles(tab) == ["Original", "Star"]
}

test "undoing a picture's deletion brings it back, though its data has been forgotten since" {
  set_time_limit(2m)
  tab = open_page()
  plot_pairs(tab, three_pairs)
  make_picture(tab, "Star")
  tab.click("Delete")
  tab.click("Forget this data")
  tab.click("Forget")
  tab.click(undo_button)
  expect tab.count(css("option")) == 5
  choose_pasted(tab, 0)
  expect tile_titles(tab) == ["Original", "Star"]
}

// Saves two sets of data, changes the first place where the first one's text has `sound`, and
// returns the sets that are then listed.
fn listed_after_damage(sound: Str, damaged: Str) -> List<Text> {
  tab = open_page()
  plot_pairs(tab, three_pairs)
  plot_pairs(tab, "Day,Rain\n1,7\n2,4\n4,9")
  saved = tab.stored(:local, "pasted") else panic("they were saved")
  (before, some(after)) = saved.cut_text(sound) else panic("that's in the text")
  tab.store(:local, "pasted", "{before}{damaged}{after}")
  tab.reload()
  pasted_entries(tab)
}

test "a saved number that's too long doesn't take the other data with it" {
  expect listed_after_damage("5000000", "5000000000000") == ["Rain by Day (3)"]
}

test "whichever part of a saved set is damaged, just that set is left out" {
  (sound, damaged) = each(
    (`"Age"`, "7"),
    (`"y_name"`, `"why"`),
    (`"places":2`, `"places":13`),
    (`"step":1000`, `"step":0`),
    // With this step, the figures wouldn't be those of the numbers that are listed.
    (`"step":1000`, `"step":2000`),
    (`"dots":[`, `"dots":[null,`),
    (`"dots":[`, `"dots":[],"was":[`),
    ("100000,", "1.5,"),
  )
  expect listed_after_damage(sound, damaged) == ["Rain by Day (3)"]
}

test "each set of data has its own gallery, and switching abandons any coaxing" {
  set_time_limit(2m)
  tab = open_page()
  choose_sample(tab, :anscombe)
  expect shown_figures(tab) == ["9.00", "7.50", "3.32", "2.03", "0.816"]
  make_picture(tab, "Dolphin")
  tab.click("Star")
  choose_sample(tab, :sleep)
  wait(10s)
  expect tile_titles(tab) == ["Original"]
  choose_sample(tab, :anscombe)
  expect tile_titles(tab) == ["Original", "Dolphin"]
}

test "forgetting pasted data deletes its pictures" {
  set_time_limit(2m)
  tab = open_page()
  plot_pairs(tab, three_pairs)
  make_picture(tab, "Star")
  plot_pairs(tab, three_pairs)
  expect tab.count(css("option")) == 5 and tile_titles(tab) == ["Original", "Star"]
  tab.click("Forget this data")
  tab.click("Forget")
  expect tab.count(css("option")) == 4
  plot_pairs(tab, three_pairs)
  expect tile_titles(tab) == ["Original"]
}

test "data with the same figures shares a gallery, which outlasts forgetting one set" {
  set_time_limit(2m)
  tab = open_page()
  plot_pairs(tab, three_pairs)
  make_picture(tab, "Star")
  plot_pairs(tab, "1,30\n2,50\n3,10")
  expect tile_titles(tab) == ["Original", "Star"]
  tab.click("Forget this data")
  tab.click("Forget")
  choose_pasted(tab, 0)
  expect tile_titles(tab) == ["Original", "Star"]
}

test "data in other units has a gallery of its own, though it has the same digits" {
  set_time_limit(2m)
  tab = open_page()
  plot_pairs(tab, "0.1,50\n0.2,10\n0.3,30")
  make_picture(tab, "Star")
  plot_pairs(tab, three_pairs)
  expect tile_titles(tab) == ["Original"]
  make_picture(tab, "Heart")
  tab.click("Forget this data")
  tab.click("Forget")
  plot_pairs(tab, three_pairs)
  expect tile_titles(tab) == ["Original"]
  choose_pasted(tab, 0)
  expect tile_titles(tab) == ["Original", "Star"]
}

test "sets that would have the same entry in the list are numbered, there alone" {
  set_time_limit(2m)
  tab = open_page()
  plot_pairs(tab, "1,2\n2,4\n3,5")
  plot_pairs(tab, "1,9\n2,4\n3,1")
  if each(false, true) { tab.reload() }
  expect pasted_entries(tab) == ["y by x (3)", "y by x 2 (3)"]
  for index, first_row in ["1.00000,2.00000", "1.00000,9.00000"] {
    choose_pasted(tab, index)
    expect download(tab).lines()[1] == first_row
    make_picture(tab, "Star")
    tab.click("Class sheet")
    expect tab.texts(css(".class-sheet h2")) == ["y by x"]
    tab.click("Close")
  }
}

test "a set is only forgotten after a yes, and those after it are then numbered afresh" {
  set_time_limit(2m)
  tab = open_page()
  sample_figures = shown_figures(tab)
  for pairs in ["1,2\n2,4\n3,5", "1,9\n2,4\n3,1", "1,7\n2,9\n3,2"] { plot_pairs(tab, pairs) }
  entries: List<Text> = ["y by x (3)", "y by x 2 (3)", "y by x 3 (3)"]
  expect pasted_entries(tab) == entries
  choose_pasted(tab, 0)
  make_picture(tab, "Star")
  tab.click("Forget this data")
  tab.click("Cancel")
  expect pasted_entries(tab) == entries and tile_titles(tab) == ["Original", "Star"]

  tab.click("Forget this data")
  tab.click("Forget")
  expect shown_figures(tab) == sample_figures and not tab.is_visible("Forget this data")
  expect pasted_entries(tab) == ["y by x (3)", "y by x 2 (3)"]
  choose_pasted(tab, 0)
  expect download(tab).lines()[1] == "1.00000,9.00000"
}
