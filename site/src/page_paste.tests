// Pasting onto the page, without pressing Paste your own.
import test_tabs { BrowserTab, css }
import ./page_helpers { open_page, shown_figures }

with test_tabs

const five_pairs = "1\t2\n2\t4\n3\t5\n4\t4\n5\t8"

// `tab.paste` stops at the page's handlers, and Ctrl+V also does what the browser would do next.
// That takes text that was really copied, so this borrows the dialog's field and leaves it empty.
fn copy_text(tab: BrowserTab, text: Str) {
  tab.click("Paste your own")
  tab.paste("Pairs", text)
  tab.press("ctrl+a")
  tab.press("ctrl+c")
  tab.type("Pairs", "")
  tab.click("Cancel")
}

fn reading(tab: BrowserTab) -> Text { tab.texts(css(".reading")).join("") }

test "pairs that the browser pastes onto the page are there once" {
  set_time_limit(2m)
  (text, title) = each(
    ("{five_pairs}\n", "y by x"),
    (five_pairs, "y by x"),
    ("Sleep\tScore\n{five_pairs}\n", "Score by Sleep"),
  )
  tab = open_page()
  copy_text(tab, text)
  tab.press("ctrl+v")
  expect tab.value("Pairs") == text and reading(tab) == "Found 5 pairs: {title}."
  tab.click("Plot them")
  expect shown_figures(tab) == ["3.00", "4.60", "1.58", "2.19", "0.866"]
}
