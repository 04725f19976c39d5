import test_tabs { css, wait }
import ./page_helpers {
  color_at, doodle_yellow, dot_green, download, draw, headline, let_dots_settle, open_page,
  plot_pairs, shown_figures, tile, tile_titles,
}

with test_tabs

test "a small square is stretched to suit the figures, and the dots gather on it" {
  set_time_limit(2m)
  tab = open_page()
  figures = shown_figures(tab)
  draw(tab, [(0.5, 0.5), (2.0, 0.5), (2.0, 2.0), (0.5, 2.0), (0.5, 0.5)])
  always(
    () => shown_figures(tab) == figures and tab.texts(css(".dot-count")) == ["300 dots"],
    () => {
      tab.double_click("Coax the dots")
      expect headline(tab) == "Shifting and stretching…"
      let_dots_settle(tab)
    },
  )
  expect headline(tab) == "My doodle: good fit"
  expect tab.texts(css(".report p"))
    == ["300 of 300 dots are on the lines, and 100% of the doodle has a dot nearby."]

  // A square has a spread of one if its sides are √1.5 from its center. Its dots are then about
  // 0.04 apart, so one of these places along each side is on a dot.
  places = [0.3, 0.31, 0.32, 0.33]
  for side in [1.225, -1.225] {
    expect places.any(along => color_at(tab, side, along) == dot_green)
    expect places.any(along => color_at(tab, along, side) == dot_green)
    expect places.all(along => color_at(tab, side * 0.9, along) != dot_green)
    expect places.all(along => color_at(tab, along, side * 0.9) != dot_green)
  }
}

test "dots that are stopped early are reported as a poor fit" {
  set_time_limit(2m)
  tab = open_page()
  tab.click("Star")
  wait(1.5s)
  tab.click("Stop here")
  wait(5s)
  expect headline(tab) == "Star: poor fit"
  expect tab.is_visible("The dots were stopped before they had settled.")
}

test "stopping early saves the dots just as they are, with their verdict" {
  set_time_limit(2m)
  tab = open_page()
  at_first = download(tab)
  tab.click("Star")
  wait(1.5s)
  tab.click("Stop here")
  (stopped, reported) = (download(tab), tab.texts(css(".report p")))
  tab.reload()
  tab.click(tile("Star"))
  let_dots_settle(tab)
  expect download(tab) == stopped and stopped != at_first
  expect tab.texts(css(".report p")) == reported
}

test "choosing something else while the dots creep saves nothing" {
  set_time_limit(2m)
  tab = open_page()
  tab.click("Star")
  wait(1.5s)
  expect headline(tab) == "Creeping…"
  tab.click(each(tile("Original"), "Undo", "Erase the doodle"))
  wait(12s)
  expect tile_titles(tab) == ["Original"]
}

test "a touch doesn't interrupt the coaxing, but another shape takes over" {
  set_time_limit(2m)
  tab = open_page()
  tab.click("Star")
  wait(1.5s)
  draw(tab, [(0.0, 0.0)])
  expect headline(tab) == "Creeping…"
  tab.click("Heart")
  let_dots_settle(tab)
  expect headline(tab) == "Heart: good fit" and tile_titles(tab) == ["Original", "Heart"]
}

test "the moves are counted, and switching the lean starts the coaxing over" {
  tab = open_page()
  tab.click("Coax the dots")
  wait(2.25s)

  // A second of creeping has 60 rounds of 300 moves.
  (accepted, rest) = tab.texts(css(".tally"))[0].cut(' ')
  expect accepted.replace(",", "").to_int() is some(16_000..=20_000)
  expect rest == "accepted, 0 refused"
  tab.click("Lean it to suit the correlation")
  expect headline(tab) == "Shifting and stretching…"
}

test "erasing the doodle stops the dots, and leaves nothing to coax them toward" {
  set_time_limit(2m)
  tab = open_page()
  tab.click("Coax the dots")
  wait(1.5s)
  tab.click("Erase the doodle")
  expect headline(tab) == "Waiting for a doodle" and tab.is_disabled("Coax the dots")
}

test "drawing on a result starts a new doodle, unless the old one is brought back" {
  set_time_limit(2m)
  tab = open_page()
  draw(tab, [(-1.0, 2.3), (1.0, 2.3), (0.0, 0.0), (-1.0, 2.3)])
  tab.click("Coax the dots")
  let_dots_settle(tab)
  is_brought_back = each(false, true)
  if is_brought_back { tab.click("Back to my last doodle") }
  draw(tab, [(2.3, -1.0), (2.3, 1.0)])
  expect (color_at(tab, 0.5, 2.3) == doodle_yellow) == is_brought_back
}

test "the most dots that there's room for become a dolphin" {
  set_time_limit(3m)
  tab = open_page()
  plot_pairs(
    tab,
    List.filled_by(2_000, i => "{i * 37 % 101}.123456789,{i * i % 89}.987654321").join("\n"),
  )
  figures = shown_figures(tab)
  tab.click("Coax the dots")
  let_dots_settle(tab)
  expect tab.texts(css(".report b")) == ["2,000 of 2,000", "100%"] and shown_figures(tab) == figures
}
