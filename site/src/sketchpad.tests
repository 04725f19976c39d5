import test_tabs { BrowserTab, css, open_tab, wait }
import ./page_helpers {
  choose_sample, color_at, doodle_yellow, draw, let_dots_settle, open_page, pixel_at, plot_pairs,
}

with test_tabs

test "strokes add up, and can be erased and undone" {
  tab = open_tab("/")
  draw(tab, [(-1.0, 2.3), (1.0, 2.3)])
  draw(tab, [(2.3, -1.0), (2.3, 1.0)])
  expect color_at(tab, 0.5, 2.3) == doodle_yellow and color_at(tab, 2.3, -0.5) == doodle_yellow
  tab.click("Erase the doodle")
  expect color_at(tab, 0.5, 2.3) != doodle_yellow and tab.is_disabled("Erase the doodle")
  tab.click("Undo")
  tab.press("ctrl+z")
  expect color_at(tab, 0.5, 2.3) == doodle_yellow and color_at(tab, 2.3, -0.5) != doodle_yellow
}

test "the first stroke replaces the dolphin, and a tap leaves a ring" {
  tab = open_tab("/")
  expect color_at(tab, -1.68, -1.848) == doodle_yellow
  draw(tab, [(0.0, 2.3)])
  expect color_at(tab, -1.68, -1.848) != doodle_yellow
  expect color_at(tab, 0.06, 2.3) == doodle_yellow
}

test "a second finger doesn't draw, and an interrupted stroke is dropped" {
  tab = open_tab("/")
  (from, to, other) = (pixel_at(tab, -1.0, 2.3), pixel_at(tab, 0.0, 2.3), pixel_at(tab, 1.0, 2.3))
  tab.finger_down(css("#plot"), from.x, from.y)
  tab.finger_move(css("#plot"), to.x, to.y)
  tab.finger_down(css("#plot"), other.x, other.y, finger: 2)
  tab.finger_move(css("#plot"), to.x, to.y, finger: 2)
  expect color_at(tab, -0.5, 2.3) == doodle_yellow and color_at(tab, 0.5, 2.3) != doodle_yellow
  tab.cancel_touch()
  expect color_at(tab, -0.5, 2.3) != doodle_yellow and tab.is_disabled("Undo")
}

// The last pair widens the plot to about six spreads.
const with_outlier = "1,2\n2,1\n3,3\n2,4\n".repeat(8) + "90,3"

test "a doodle that was drawn over an outlier can be brought back" {
  set_time_limit(2m)
  tab = open_page()
  plot_pairs(tab, with_outlier)
  draw(tab, [(-2.0, -2.0), (2.0, -2.0), (2.0, 2.0), (-2.0, 2.0), (-2.0, -2.0)])
  tab.click("Coax the dots")
  let_dots_settle(tab)
  tab.click("Back to my last doodle")
  expect color_at(tab, 0.5, 2.0) == doodle_yellow
}

// The far dash gets none of Anscombe's eleven dots, so the plot widens to show it.
fn make_wide_picture(tab: BrowserTab) {
  choose_sample(tab, :anscombe)
  draw(tab, [(-2.0, -2.0), (-1.0, -2.0), (-1.0, -1.0), (-2.0, -1.0), (-2.0, -2.0)])
  draw(tab, [(2.0, 2.0), (2.1, 2.1)])
  tab.click("Coax the dots")
  let_dots_settle(tab)
}

test "a stroke on a picture begins under the pen" {
  set_time_limit(2m)
  tab = open_page()
  make_wide_picture(tab)
  draw(tab, [(-1.5, 1.5), (1.0, 1.5)])
  expect color_at(tab, -1.4, 1.5) == doodle_yellow
}

type Backdrop = sample | outlier | wide_picture

test "strokes and taps stay where they were drawn, whatever was on the plot and comes after" {
  set_time_limit(2m)
  tab = open_page()
  match Backdrop.all[each(0..3)] {
    :sample => choose_sample(tab, :cars)
    :outlier => plot_pairs(tab, with_outlier)
    :wide_picture => make_wide_picture(tab)
  }

  draw(tab, [(-0.9, 0.7), (0.9, 0.7)])
  draw(tab, [(-0.5, -0.9)])
  places = [(-0.85, 0.7), (0.85, 0.7), (-0.56, -0.9), (-0.44, -0.9)]
  expect places.all(((x, y)) => color_at(tab, x, y) == doodle_yellow)
  choose_sample(tab, :sleep)
  expect places.all(((x, y)) => color_at(tab, x, y) == doodle_yellow)

  // The shifting and stretching starts from there too.
  plot_pairs(tab, with_outlier)
  tab.click("Coax the dots")
  expect places.all(((x, y)) => color_at(tab, x, y).r > 200)
}

test "a doodle that hasn't been coaxed outlasts a reload" {
  tab = open_page()
  draw(tab, [(-1.0, 2.3), (1.0, 2.3)])
  tab.reload()
  expect color_at(tab, 0.5, 2.3) == doodle_yellow
}

test "a kept doodle that's been damaged gives way to the dolphin" {
  tab = open_page()
  (end, is_sound) = each(("1", true), ("0", false), ("1e300", false))
  text = `{"doodle":{"strokes":[[{"x":0,"y":0},{"x":END,"y":0}]]}}`
  tab.store(:local, "sketch", text.replace("END", end))
  tab.reload()
  expect (color_at(tab, -1.68, -1.848) == doodle_yellow) != is_sound
}

test "drawing in one tab leaves another tab's doodle alone" {
  (one, other) = (open_page(), open_page())
  draw(one, [(-1.0, 2.3), (1.0, 2.3)])
  draw(other, [(2.3, -1.0), (2.3, 1.0)])
  wait(1s)
  expect color_at(one, 0.5, 2.3) == doodle_yellow and color_at(one, 2.3, 0.5) != doodle_yellow
}

type Change = stroke | erase | undo | stencil | word

// Whether there's a line at a place on each of the doodles that the changes can leave.
fn lines_shown(tab: BrowserTab) -> List<Bool> {
  places = [(0.5, 2.3), (2.3, 0.5), (-1.68, -1.848), (0.0, 1.848), (-0.9, 1.0)]
  places.map(((x, y)) => color_at(tab, x, y) == doodle_yellow)
}

test "however the doodle was last changed, a reload shows it as it was" {
  set_time_limit(2m)
  tab = open_page()
  draw(tab, [(-1.0, 2.3), (1.0, 2.3)])
  before = lines_shown(tab)
  change = Change.all[each(0..Change.all.size)]
  match change {
    :stroke => draw(tab, [(2.3, -1.0), (2.3, 1.0)])
    :erase => tab.click("Erase the doodle")
    :undo => tab.click("Undo")
    :stencil => tab.click("Target")
    :word => {
      tab.type("A short word", "L")
      tab.press("enter")
    }
  }

  // This stops any coaxing, and lays the doodle over the dots again.
  choose_sample(tab, :anscombe)
  changed = lines_shown(tab)
  tab.reload()
  expect lines_shown(tab) == changed and changed != before
}
