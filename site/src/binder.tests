import test_tabs { css }
import ./helpers { sample_cloud }
import ./sheet_helpers { headings, page_with, store_copies }

with test_tabs

// Where this version keeps the sheet of Anscombe's data. Later ones have to look there too.
const anscombe_file = "sheets/5c7b0a3f3deae6cc0c469783387411f440e558ce8a93db473d1a11f2357d4af1"

// Saves a sheet whose first place is Copy 1's, and returns the panels that then open.
fn panels_with_second(entry: Str) -> List<Text> {
  tab = page_with([])
  store_copies(tab, sample_cloud(:anscombe), 2)
  places = [`{"picture":"copy-1"}`, entry].map(it => "\{\"entry\":{it},\"is_hidden\":false}")
  tab.store_file(anscombe_file, "\{\"places\":[{places.join(",")}]}".bytes)
  tab.reload()
  tab.click("Class sheet")
  headings(tab)
}

test "a sheet that was saved on an earlier visit opens" {
  expect panels_with_second(`"original"`) == ["A Copy 1", "B Original"]
}

test "a sheet that's been damaged starts over" {
  expect panels_with_second(each("7", `{"picture":"copy-1"}`))
    == ["A Original", "B Copy 1", "C Copy 2"]
}
