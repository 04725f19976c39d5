import random
import test_tabs { BrowserTab, css }
import ./helpers { test_pairs }
import ./page_helpers { open_page, shown_figures }

with test_tabs

const five_pairs = "1\t2\n2\t4\n3\t5\n4\t4\n5\t8"

fn status(tab: BrowserTab) -> Text { tab.texts(css(".reading")).join("") }

test "rows that are typed under a spreadsheet's heading are plotted" {
  tab = open_page()
  tab.paste(css("h1"), "Town\tPay\n" + each("1,500\n2,400\n3,100", "1 500\n2\t400\n3\t100"))
  expect status(tab) == "Found 3 pairs: Pay by Town."
  tab.click("Plot them")
  expect shown_figures(tab) == ["2.00", "333.33", "1.00", "208.17", "-0.961"]
}

test "a mistake is pointed out, and the draft survives closing the dialog" {
  tab = open_page()
  tab.paste(css("h1"), "1,2\n3,four\n5,6")
  expect status(tab) == "On line 2, “four” isn’t a number."
  expect tab.is_disabled("Plot them")
  tab.press("escape")
  tab.click("Paste your own")
  expect tab.value("Pairs") == "1,2\n3,four\n5,6"
}

test "each refusal has its own words, and leaves nothing to plot" {
  (pairs, message) = each(
    ("1,2\n3,4", "It takes at least 3 pairs, and this has 2."),
    ("1,2\n3,5\n".repeat(1_000) + "4,4", "There’s room for 2,000 pairs, and this has 2,001."),
    ("1,2\n3,4\n5,1000000000000", "Line 3 has a number of a trillion or more. Try larger units."),
    (
      "1,2\n3,4,5\n6,7",
      "Line 2 should have just two numbers, like 3.5, 72. Separate each pair in the same way.",
    ),
    (
      "1.200;3,5\n1.500;2,5\n950;7",
      "On line 1, “1.200” could be read in two ways. Write all decimals with the same mark, and thousands with none.",
    ),
  )
  tab = open_page()
  tab.paste(css("h1"), pairs)
  expect status(tab) == message and tab.is_disabled("Plot them")
}

test "a column that varies too little is told from one that doesn't vary" {
  (pairs, message) = each(
    (
      "1700000000.001,1\n1700000000.002,2\n1700000000.004,5",
      "The numbers for x differ too little for the digits that are kept. Try taking the same amount off each, or smaller units.",
    ),
    ("7,1\n7,2\n7,5", "Both columns have to vary, or there’s no correlation to hold still."),
  )
  tab = open_page()
  tab.paste(css("h1"), pairs)
  expect status(tab) == message and tab.is_disabled("Plot them")
}

test "pairs that are half typed outlast a reload, until they're plotted" {
  tab = open_page()
  tab.click("Paste your own")
  tab.type("Pairs", "1,2\n3,4")
  tab.reload()
  tab.click("Paste your own")
  expect tab.value("Pairs") == "1,2\n3,4"
  tab.type("Pairs", five_pairs)
  tab.click("Plot them")
  tab.reload()
  tab.click("Paste your own")
  expect tab.value("Pairs") == ""
}

// `tab.paste` stops at the page's handlers, and Ctrl+V also does what the browser would do next.
// That takes text that was really copied, so this borrows the dialog's field and leaves it empty.
fn copy_text(tab: BrowserTab, text: Str) {
  tab.click("Paste your own")
  tab.paste("Pairs", text)
  tab.press("ctrl+a")
  tab.press("ctrl+c")
  tab.type("Pairs", "")
  tab.click("Cancel")
}

test "pairs that the browser pastes onto the page are there once" {
  set_time_limit(2m)
  (text, title) = each(
    ("{five_pairs}\n", "y by x"),
    (five_pairs, "y by x"),
    ("Sleep\tScore\n{five_pairs}\n", "Score by Sleep"),
  )
  tab = open_page()
  copy_text(tab, text)
  tab.press("ctrl+v")
  expect tab.value("Pairs") == text and status(tab) == "Found 5 pairs: {title}."
  tab.click("Plot them")
  expect shown_figures(tab) == ["3.00", "4.60", "1.58", "2.19", "0.866"]
}

test "the most pairs that there's room for can be pasted onto the page" {
  set_time_limit(2m)
  tab = open_page()
  copy_text(tab, test_pairs(count: 2_000))
  tab.press("ctrl+v")
  expect status(tab) == "Found 2,000 pairs: y by x."
}

// What the dialog holds and says after a paste. It's then emptied and closed.
fn outcome(tab: BrowserTab) -> (Text, Text) {
  shown = (tab.value("Pairs"), status(tab))
  tab.type("Pairs", "")
  tab.click("Cancel")
  shown
}

// Opening a page is what takes the time, so one page gets many pastes.
test "pasting onto the page gives just what pasting into the empty field gives" {
  set_time_limit(3m)
  keys: Str? = each("ctrl+v", "shift+insert", none)
  tab = open_page()
  var rng = random.new(1)
  for round in 0..9 {
    line_break = ["\n", "\r\n", "\r"][round % 3]
    separator = ["\t", ",", " "][rng.below(3)]
    var lines = List.filled_by(2 + rng.below(5), i => "{i}{separator}{rng.below(100)}")
    if rng.chance(0.5) { lines.insert(0, "Sleep{separator}Score") }
    text = lines.join(line_break) + line_break.repeat(rng.below(2))
    tab.click("Paste your own")
    tab.paste("Pairs", text)
    in_field = outcome(tab)

    if keys is not none { copy_text(tab, text) }
    target = ["Numbers", "Lean it to suit the correlation", "Data"][round / 3]
    if keys is some(pressed) { tab.press_in(target, pressed) } else { tab.paste(target, text) }
    expect outcome(tab) == in_field
  }
}

fn type_pairs(tab: BrowserTab, text: Str) {
  tab.click("Paste your own")
  tab.type("Pairs", text)
  tab.click("Cancel")
}

fn waiting_pairs(tab: BrowserTab) -> Text {
  tab.click("Paste your own")
  pairs = tab.value("Pairs")
  tab.click("Cancel")
  pairs
}

const question = "Replace the pairs that you haven’t plotted?"

test "pairs that were being typed are only replaced after a yes" {
  set_time_limit(2m)
  typed = "160,50\n165,58\n180,80"
  tab = open_page()
  copy_text(tab, "170,66")
  type_pairs(tab, typed)
  tab.press("ctrl+v")
  expect tab.is_visible(question)
  tab.click("Keep them")
  expect waiting_pairs(tab) == typed
  tab.reload()
  expect waiting_pairs(tab) == typed

  tab.press("ctrl+v")
  tab.click("Replace")
  expect tab.value("Pairs") == "170,66"
}

// Pairs that can be plotted, others, half of some, and nothing.
const texts: List<Text> = [five_pairs, "1,9\n2,4\n3,1", "160,50\n16", " ", ""]

test "through 200 steps at random, unplotted pairs only go if they're retyped, plotted or given up" {
  set_time_limit(3m)
  tab = open_page()
  var rng = random.new(1), waiting = ""
  for _ in 0..200 {
    text = texts[rng.below(texts.size)]
    match rng.below(8) {
      0 | 1 => {
        type_pairs(tab, text)
        waiting = text
      }
      2 => tab.reload()
      3 => if texts[..2].has(waiting) {
        tab.click("Paste your own")
        tab.click("Plot them")
        waiting = ""
      }
      else => {
        tab.paste(css("h1"), text)
        is_asked = not text.is_blank() and not waiting.is_blank() and text != waiting
        expect tab.is_visible(question) == is_asked
        match if is_asked { rng.below(4) } else { 0 } {
          0 => if not text.is_blank() {
            if is_asked { tab.click("Replace") }
            tab.click("Cancel")
            waiting = text
          }
          1 => tab.click("Keep them")
          2 => tab.press("escape")
          else => tab.reload()
        }
      }
    }

    expect waiting_pairs(tab) == waiting
  }
}
