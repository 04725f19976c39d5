import test_tabs { becomes_true, css, role, wait }
import ./helpers { sample_cloud }
import ./page_helpers {
  delete, headline, let_dots_settle, make_picture, open_page, plot_pairs, tile, undo_button,
}
import ./sheet_helpers { headings, is_ticked, page_with, store_copies, toggle }

with test_tabs

test "a sheet takes a picture to open, and two panels to hand out" {
  set_time_limit(2m)
  tab = page_with([])
  expect tab.is_disabled("Class sheet")
  make_picture(tab, "Dolphin")
  tab.click("Class sheet")
  expect headings(tab) == ["A Original", "B Dolphin"] and tab.texts(css(".verdict")) == ["Poor fit"]
  expect tab.is_visible("Print") and tab.is_visible("Download the sheet")
  toggle(tab, "Dolphin")
  expect tab.is_visible("A sheet needs at least two panels.") and tab.is_disabled("Shuffle")
  expect not tab.is_visible("Print") and not tab.is_visible("Download the sheet")
  toggle(tab, "Original")
  tab.reload()
  tab.click("Class sheet")
  expect headings(tab).is_empty() and tab.is_visible("A sheet needs at least two panels.")
}

test "Shuffle changes the order and not the run of letters, and that outlasts a reload" {
  set_time_limit(2m)
  tab = page_with(["Star", "Target"])
  tab.click("Class sheet")
  for _ in 0..8 {
    before = headings(tab)
    tab.click("Shuffle")
    expect headings(tab) != before and headings(tab).map(it => "{it[..2]}") == ["A ", "B ", "C "]
    expect headings(tab).map(it => "{it[2..]}").sorted() == ["Original", "Star", "Target"]
  }

  left = headings(tab)
  tab.reload()
  tab.click("Class sheet")
  expect headings(tab) == left
}

test "deleting, undoing and renaming change no letter, in this tab or another" {
  set_time_limit(2m)
  tab = page_with(["Dolphin", "Star", "Target"])
  tab.click("Class sheet")
  tab.click("Close")
  other = open_page()
  deleter = each(tab, other)
  delete(deleter, "Dolphin")
  tab.click("Class sheet")
  expect becomes_true(1s, () => headings(tab) == ["A Original", "C Star", "D Target"])
  deleter.click(undo_button)
  expect becomes_true(1s, () => headings(tab) == ["A Original", "B Dolphin", "C Star", "D Target"])

  other.click(tile("Star"))
  let_dots_settle(other)
  other.click("Rename")
  other.type("Name", "Starfish")
  other.press("enter")
  expect becomes_true(1s, () => headings(tab)[2] == "C Starfish")
  toggle(tab, "Dolphin")
  toggle(tab, "Dolphin")
  expect headings(tab) == ["A Original", "B Starfish", "C Target", "D Dolphin"]
}

test "a picture comes back unticked if the panels were lettered afresh while it was gone" {
  set_time_limit(2m)
  tab = page_with(["Dolphin", "Star"])
  tab.click("Class sheet")
  tab.click("Close")
  delete(tab, "Dolphin")
  tab.click("Class sheet")
  tab.click("Shuffle")
  tab.click(undo_button)
  expect headings(tab) == ["A Star", "B Original"] and not is_ticked(tab, "Dolphin")
}

test "two tabs take turns at one sheet, and neither undoes the other's work" {
  set_time_limit(2m)
  one = page_with(["Dolphin", "Star", "Target"])
  other = open_page()
  for tab in [one, other] { tab.click("Class sheet") }
  toggle(one, "Original")
  toggle(other, "Star")
  toggle(one, "Original")
  for tab in [one, other] {
    expect becomes_true(1s, () => headings(tab) == ["A Dolphin", "B Target", "C Original"])
  }
}

test "dots creep on behind the sheet, whatever is pressed, and their picture is listed unticked" {
  set_time_limit(2m)
  tab = open_page()
  store_copies(tab, sample_cloud(:sleep), 2)
  tab.click("Cat")
  wait(1.5s)
  expect headline(tab) == "Creeping…"
  tab.click("Class sheet")
  tab.press("ctrl+z")
  tab.paste(css(".class-sheet h2"), "1,2\n3,4\n5,9")
  expect tab.count(role(:dialog)) == 1 and tab.count(role(:checkbox, "Cat")) == 0
  let_dots_settle(tab)
  expect headings(tab) == ["A Original", "B Copy 1", "C Copy 2"] and not is_ticked(tab, "Cat")
  tab.click("Close")
  expect headline(tab) == "Cat: good fit"
}

test "a thirteenth tick is refused with the reason, until there's room" {
  tab = page_with([])
  store_copies(tab, sample_cloud(:anscombe), 13)
  tab.click("Class sheet")
  full = headings(tab)
  expect full.size == 12 and full[..2] == ["A Original", "B Copy 3"] and full[11] == "L Copy 13"
  toggle(tab, "Copy 1")
  expect tab.texts(role(:alert)) == ["A sheet has room for twelve panels. Untick one first."]
  expect headings(tab) == full and not is_ticked(tab, "Copy 1")
  toggle(tab, "Copy 3")
  toggle(tab, "Copy 1")
  expect headings(tab)[11] == "L Copy 1" and tab.texts(role(:alert)).is_empty()
}

test "data that shares a gallery has its own sheet, which is forgotten along with it" {
  set_time_limit(2m)
  (pairs, twin) = ("1,50\n2,10\n3,30", "1,30\n2,50\n3,10")
  tab = open_page()
  plot_pairs(tab, pairs)
  make_picture(tab, "Star")
  for data in [pairs, twin] {
    plot_pairs(tab, data)
    tab.click("Class sheet")
    expect headings(tab) == ["A Original", "B Star"]
    tab.click("Shuffle")
    tab.click("Close")
  }

  other = open_page()
  other.click("Class sheet")
  expect headings(other) == ["A Star", "B Original"]
  tab.click("Forget this data")
  tab.click("Forget")
  expect becomes_true(1s, () => other.count(role(:dialog)) == 0)
  for (data, first) in [(pairs, "A Star"), (twin, "A Original")] {
    plot_pairs(tab, data)
    tab.click("Class sheet")
    expect headings(tab)[0] == first
    tab.click("Close")
  }

  expect other.count(role(:dialog)) == 0
}

test "clicking at random on a sheet doesn't break it" {
  set_time_limit(3m)
  tab = page_with([])
  store_copies(tab, sample_cloud(:anscombe), 13)
  tab.click("Class sheet")
  tab.set_frame_rate(10)
  tab.run_random_steps(40)
}
