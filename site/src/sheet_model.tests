// Compares the page with a plain list of panels, which follows README.md's rules alone.
import random
import test_tabs { BrowserTab, becomes_true, css, wait }
import ./helpers { sample_cloud }
import ./page_helpers { download }
import ./sheet_helpers { download_sheet, headings, page_with, pairs_in, store_copies, toggle }

with test_tabs

type Number = Int where 0 <= it <= 3

type Step =
  | tick_or_untick(Number)
  | shuffle
  | hide
  | uncover(Number)
  | uncover_all
  | delete_or_undo(Number)
  | reload

// The original is number 0.
data Slip { number: Int, letter: Text, is_hidden: Bool = false }

fn title_of(number: Int) -> Text {
  if number == 0 { "Original" } else { "Copy {number}" }
}

fn lettered(slips: [Slip]) -> List<Slip> {
  List.filled_by(slips.size, i => Slip { ..slips[i], letter: "ABCD"[i..i + 1] })
}

fn heading_of(slip: Slip) -> Text {
  if slip.is_hidden { slip.letter } else { "{slip.letter} {title_of(slip.number)}" }
}

fn stored_picture(tab: BrowserTab, number: Int) -> List<u8>? {
  tab.stored_file("pictures/copy-{number}")?.body
}

// The order is read from the file, where each copy's rows begin at another of the dots.
fn shuffled(tab: BrowserTab, slips: [Slip], numbers: Str) -> List<Slip> {
  tab.click("Shuffle")
  file = download_sheet(tab)

  // A page can only begin ten downloads in this time, and the rest are put off.
  wait(1.2s)
  dots = pairs_in(numbers.lines()[1..].map(row => "{row}"))
  order = pairs_in(file.lines()[1..].map(row => "{row}")).chunks(11).map(it => dots.find(it[0]))
  expect order != slips.map(slip => some(slip.number)) and order.size == slips.size
  order.map(number => slips.first_where(slip => slip.number == number) else panic("it was there"))
}

fn follow(steps: [Step]) {
  tab = page_with([])
  store_copies(tab, sample_cloud(:anscombe), 4)
  (numbers, pictures) = (download(tab), List.filled_by(5, number => stored_picture(tab, number)))
  tab.click("Class sheet")
  toggle(tab, "Copy 4")
  var slips = lettered(List.filled_by(4, number => Slip { number, letter: "" }))
  var deleted = Set<Int>()
  for step in steps {
    shown = slips.filter(slip => not deleted.has(slip.number))
    match step {
      :tick_or_untick(number) => {
        if deleted.has(number) or shown.any(slip => slip.is_hidden) { continue }
        toggle(tab, title_of(number))
        var others = shown.filter(slip => slip.number != number)
        if others.size == shown.size { others.push(Slip { number, letter: "" }) }
        slips = lettered(others)
      }
      :shuffle => if shown.size >= 2 { slips = lettered(shuffled(tab, shown, numbers)) }
      :hide | :uncover_all => {
        if shown.all(slip => slip.is_hidden == (step is :hide)) { continue }
        tab.click(if step is :hide { "Hide the plots" } else { "Reveal all" })
        for edit slip in slips { slip.is_hidden = step is :hide }
      }
      :uncover(number) => for edit slip in slips {
        if slip.number != number or not slip.is_hidden or deleted.has(number) { continue }
        tab.click("Reveal {slip.letter}")
        slip.is_hidden = false
      }
      :delete_or_undo(0) => continue
      :delete_or_undo(number) => if deleted.has(number) {
        _ = deleted.swap_remove(number)
        tab.store_file("pictures/copy-{number}", pictures[number])
      } else {
        _ = deleted.add(number)
        tab.store_file("pictures/copy-{number}", none)
      }
      :reload => {
        tab.reload()
        tab.click("Class sheet")
      }
    }

    expected = slips.filter(slip => not deleted.has(slip.number))
    expect becomes_true(1s, () => headings(tab) == expected.map(heading_of))
    expect tab.is_visible(css(".ticks")) == expected.all(slip => not slip.is_hidden)
  }

  // None of that has touched the dots on the plot or a picture.
  tab.click("Close")
  expect download(tab) == numbers
  for number in 1..=4 {
    expect deleted.has(number) or stored_picture(tab, number) == pictures[number]
  }
}

test "a sheet agrees with the plain list through each kind of step" {
  set_time_limit(2m)
  follow([
    :tick_or_untick(0), :tick_or_untick(0), :delete_or_undo(2), :hide, :uncover(1), :reload,
    :delete_or_undo(2), :shuffle, :delete_or_undo(3), :shuffle, :delete_or_undo(3), :uncover_all,
    :tick_or_untick(3),
  ])
}

// Opening a page is what takes the time, so this is one long walk and not many short ones.
test "a sheet agrees with the plain list through 300 steps at random" {
  set_time_limit(4m)
  var rng = random.new(1)
  follow(List.filled_by(300, _ => {
    number: Number = rng.below(4)
    match rng.below(12) {
      0..=2 => Step.tick_or_untick(number)
      3 => :shuffle
      4 => :hide
      5 | 6 => :uncover(number)
      7 => :uncover_all
      8..=10 => :delete_or_undo(number)
      else => :reload
    }
  }))
}
