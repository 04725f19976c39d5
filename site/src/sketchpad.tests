import test_tabs { css, open_tab }
import ./page_helpers { color_at, doodle_yellow, draw, pixel_at }

with test_tabs

test "strokes add up, and can be erased and undone" {
  tab = open_tab("/")
  draw(tab, [(-1.0, 2.3), (1.0, 2.3)])
  draw(tab, [(2.3, -1.0), (2.3, 1.0)])
  expect color_at(tab, 0.5, 2.3) == doodle_yellow and color_at(tab, 2.3, -0.5) == doodle_yellow
  tab.click("Erase the doodle")
  expect color_at(tab, 0.5, 2.3) != doodle_yellow and tab.is_disabled("Erase the doodle")
  tab.click("Undo")
  tab.press("ctrl+z")
  expect color_at(tab, 0.5, 2.3) == doodle_yellow and color_at(tab, 2.3, -0.5) != doodle_yellow
}

test "the first stroke replaces the dolphin, and a tap leaves a ring" {
  tab = open_tab("/")
  expect color_at(tab, -1.68, -1.848) == doodle_yellow
  draw(tab, [(0.0, 2.3)])
  expect color_at(tab, -1.68, -1.848) != doodle_yellow
  expect color_at(tab, 0.06, 2.3) == doodle_yellow
}

test "a second finger doesn't draw, and an interrupted stroke is dropped" {
  tab = open_tab("/")
  (from, to, other) = (pixel_at(tab, -1.0, 2.3), pixel_at(tab, 0.0, 2.3), pixel_at(tab, 1.0, 2.3))
  tab.finger_down(css("#plot"), from.x, from.y)
  tab.finger_move(css("#plot"), to.x, to.y)
  tab.finger_down(css("#plot"), other.x, other.y, finger: 2)
  tab.finger_move(css("#plot"), to.x, to.y, finger: 2)
  expect color_at(tab, -0.5, 2.3) == doodle_yellow and color_at(tab, 0.5, 2.3) != doodle_yellow
  tab.cancel_touch()
  expect color_at(tab, -0.5, 2.3) != doodle_yellow and tab.is_disabled("Undo")
}
