import test_tabs { BrowserTab, becomes_true, css, wait }
import ./page_helpers {
  choose_sample, delete, headline, let_dots_settle, make_picture, open_page, plot_pairs,
  shown_figures, tile, tile_titles, undo_button,
}

with test_tabs

fn current_title(tab: BrowserTab) -> Text { tab.texts(css("[aria-current=true] .title")).join("") }

test "results outlast a reload, and the figures hold still through a morph" {
  set_time_limit(2m)
  tab = open_page()
  expect tile_titles(tab) == ["Original"] and tab.is_disabled("Play all")
  figures = shown_figures(tab)
  make_picture(tab, "Star")
  make_picture(tab, "Star")
  tab.reload()
  expect tile_titles(tab) == ["Original", "Star", "Star 2"]
  always(
    () => shown_figures(tab) == figures,
    () => {
      tab.click(tile("Star"))
      expect headline(tab) == "Morphing…"
      let_dots_settle(tab)
    },
  )
  expect headline(tab) == "Star: good fit" and tile_titles(tab).size == 3
}

test "the gallery is in the order that it was made, whatever the titles" {
  set_time_limit(2m)
  tab = open_page()
  choose_sample(tab, :anscombe)
  for stencil in ["Star", "Boat", "Heart"] { make_picture(tab, stencil) }
  tab.reload()
  expect tile_titles(tab) == ["Original", "Star", "Boat", "Heart"]
}

test "a new picture takes the first title that's free, even a deleted one's" {
  set_time_limit(2m)
  tab = open_page()
  for _ in 0..2 { make_picture(tab, "Star") }
  delete(tab, "Star")
  for _ in 0..2 { make_picture(tab, "Star") }
  expect tile_titles(tab) == ["Original", "Star 2", "Star", "Star 3"]
}

test "Play all goes round the gallery, until something else is chosen" {
  set_time_limit(2m)
  tab = open_page()
  make_picture(tab, "Smile")
  make_picture(tab, "Target")
  tab.click("Play all")
  for title in ["Original", "Smile", "Target"] {
    expect current_title(tab) == title
    expect becomes_true(15s, () => current_title(tab) != title)
  }

  tab.click(tile("Target"))
  wait(10s)
  expect current_title(tab) == "Target" and tab.is_visible("Play all")
}

test "Pause lets the morph that's under way finish, and begins no other" {
  set_time_limit(2m)
  tab = open_page()
  for stencil in ["Star", "Heart"] { make_picture(tab, stencil) }
  tab.click("Play all")
  wait(500ms)
  tab.click("Pause")
  expect headline(tab) == "Morphing…" and tab.is_visible("Play all")
  always(() => current_title(tab) == "Original", () => wait(20s))
  expect headline(tab) == "The original data"
}

test "a picture can be renamed, deleted and brought back" {
  set_time_limit(2m)
  tab = open_page()
  make_picture(tab, "Heart")
  tab.click("Rename")
  tab.type("Name", " ")
  expect tab.is_disabled("Save")
  tab.type("Name", "Valentine")
  tab.press("enter")
  expect headline(tab) == "Valentine: good fit"
  tab.click("Delete")
  expect tile_titles(tab) == ["Original"] and current_title(tab) == "Original"
  tab.click(undo_button)
  tab.reload()
  expect tile_titles(tab) == ["Original", "Valentine"]
}

test "two tabs that coax at the same time each keep their picture" {
  set_time_limit(2m)
  (one, other) = (open_page(), open_page())
  one.click("Smile")
  other.click("Target")
  let_dots_settle(one)
  let_dots_settle(other)
  for tab in [one, other] {
    expect becomes_true(2s, () => tile_titles(tab).sorted() == ["Original", "Smile", "Target"])
  }
}

test "a name that's given in one tab isn't lost by deleting and undoing in another" {
  set_time_limit(2m)
  one = open_page()
  choose_sample(one, :anscombe)
  make_picture(one, "Star")
  other = open_page()
  other.click(tile("Star"))
  let_dots_settle(other)
  one.click("Rename")
  one.type("Name", "Polaris")
  one.press("enter")
  expect becomes_true(2s, () => tile_titles(other) == ["Original", "Polaris"])
  other.click("Delete")
  other.click(undo_button)
  expect tile_titles(other) == ["Original", "Polaris"]
}

// An earlier version saved a fit with each picture. This one's is false, since the line is only on
// one of the dots.
const flattering_picture = """
  \{"id":"old","title":"Old","made_at":"2027-01-01T00:00:00Z","ending":"leaning",
  "scales":\{"x":\{"places":2,"step":1000},"y":\{"places":2,"step":1000}},
  "dots":[\{"x":100000,"y":3000000},\{"x":200000,"y":5000000},\{"x":300000,"y":1000000}],
  "doodle":\{"strokes":[[\{"x":0,"y":1},\{"x":0,"y":2}]]},
  "fit":\{"dot_count":3,"dots_on_lines":3,"percent_covered":100}}
  """

test "a picture that was saved with a fit is still shown, and is judged by its dots" {
  tab = open_page()
  plot_pairs(tab, "1,50\n2,10\n3,30")
  tab.store_file("pictures/old", flattering_picture.bytes)
  tab.reload()
  tab.click(tile("Old"))
  let_dots_settle(tab)
  expect headline(tab) == "Old: poor fit" and tab.texts(css(".flag")) == ["Poor fit"]
  expect tab.texts(css(".report b")) == ["1 of 3", "12%"]
}
