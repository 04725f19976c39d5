import test_tabs
import ./page_helpers { headline, let_dots_settle, open_page }

test "letters stand side by side, the right way up" {
  strokes = lettered("lT")?.strokes else panic("those are letters")
  expect strokes.flatten().map(point => (point.x.round_to(2), point.y.round_to(2))) == [
    (-1.8, 1.44), (-1.8, -1.44), (-0.36, -1.44), (0.36, 1.44), (1.8, 1.44), (1.08, 1.44),
    (1.08, -1.44),
  ]
}

test "every letter and digit has lines" {
  for letter in "ABCDEFGHIJKLMNOPQRSTUVWXYZ0123456789".chars {
    expect lettered("{letter}") is some(doodle) and doodle.length() > 3.0
  }
}

expect lettered("") is none
expect lettered("dolphin") is none

test "a typed word is coaxed, and one that can't be drawn is explained" with test_tabs {
  set_time_limit(2m)
  tab = open_page()
  tab.type("A short word", "Zoë")
  expect tab.is_disabled("Spell it") and tab.is_visible("Use only A to Z and 0 to 9.")
  tab.type("A short word", "look ")
  tab.press("enter")
  let_dots_settle(tab)
  expect headline(tab) == "LOOK: good fit"
}
