import test_tabs { BrowserTab, becomes_true, css, wait }
import ./page_helpers {
  headline, let_dots_settle, make_picture, open_page, shown_figures, tile, tile_titles,
}

with test_tabs

fn current_title(tab: BrowserTab) -> Text { tab.texts(css("[aria-current=true] .title")).join("") }

test "results outlast a reload, and the figures hold still through a morph" {
  set_time_limit(2m)
  tab = open_page()
  expect tile_titles(tab) == ["Original"] and tab.is_disabled("Play all")
  figures = shown_figures(tab)
  make_picture(tab, "Star")
  make_picture(tab, "Star")
  tab.reload()
  expect tile_titles(tab) == ["Original", "Star", "Star 2"]
  always(
    () => shown_figures(tab) == figures,
    () => {
      tab.click(tile("Star"))
      expect headline(tab) == "Morphing…"
      let_dots_settle(tab)
    },
  )
  expect headline(tab) == "Star: good fit" and tile_titles(tab).size == 3
}

test "Play all goes round the gallery, until something else is chosen" {
  set_time_limit(2m)
  tab = open_page()
  make_picture(tab, "Smile")
  make_picture(tab, "Target")
  tab.click("Play all")
  for title in ["Original", "Smile", "Target"] {
    expect current_title(tab) == title
    expect becomes_true(15s, () => current_title(tab) != title)
  }

  tab.click(tile("Target"))
  wait(10s)
  expect current_title(tab) == "Target" and tab.is_visible("Play all")
}

test "a picture can be renamed, deleted and brought back" {
  set_time_limit(2m)
  tab = open_page()
  make_picture(tab, "Heart")
  tab.click("Rename")
  tab.type("Name", " ")
  expect tab.is_disabled("Save")
  tab.type("Name", "Valentine")
  tab.press("enter")
  expect headline(tab) == "Valentine: good fit"
  tab.click("Delete")
  expect tile_titles(tab) == ["Original"] and current_title(tab) == "Original"
  tab.click(css(".toast button", text: "Undo"))
  tab.reload()
  expect tile_titles(tab) == ["Original", "Valentine"]
}

test "two tabs that coax at the same time each keep their picture" {
  set_time_limit(2m)
  (one, other) = (open_page(), open_page())
  one.click("Smile")
  other.click("Target")
  let_dots_settle(one)
  let_dots_settle(other)
  for tab in [one, other] {
    expect becomes_true(2s, () => tile_titles(tab).sorted() == ["Original", "Smile", "Target"])
  }
}
