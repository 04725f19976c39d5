import test_tabs { BrowserTab, css }
import vectors { vec2 }
import ./doodle { Doodle, Stroke }
import ./helpers { cloud_of, picture_of }
import ./page_helpers {
  choose_sample, headline, let_dots_settle, make_picture, open_page, plot_pairs, store_picture,
  tile,
}
import ./picture { Ending }
import ./plane { Point, points_of }

with test_tabs

// No two of these dots are within 0.3 of a spread.
const ten_pairs = "0,0\n1,1\n2,4\n3,2\n4,2\n5,4\n6,1\n7,0\n8,1\n9,4"

fn dash_at(point: Point) -> Stroke { [point, point + vec2(0.02, 0.0)] }

// Shows a saved picture of ten dots. Its doodle has a dash on each of `on_lines` of them, and
// `bare` more dashes that are far from any.
fn show_picture(on_lines: Int, bare: Int, ending: Ending = :leaning) -> BrowserTab {
  cloud = cloud_of(ten_pairs)
  places = points_of(cloud)[..on_lines] + List.filled_by(bare, i => vec2(2.2, 2.2 - F64(i)))
  picture = Picture {
    ..picture_of(cloud, title: "Dashes"),
    doodle: Doodle { strokes: places.map(dash_at) },
    ending,
  }

  tab = open_page()
  plot_pairs(tab, ten_pairs)
  store_picture(tab, picture)
  tab.reload()
  tab.click(tile("Dashes"))
  let_dots_settle(tab)
  tab
}

fn report_classes(tab: BrowserTab) -> List<Text> {
  ["good", "rough", "poor"].filter(class => tab.count(css(".report.{class}")) > 0).map(it => "{it}")
}

test "a good fit is reported as good, and has no flag or excuse" {
  tab = show_picture(9, 1)
  expect headline(tab) == "Dashes: good fit" and report_classes(tab) == ["good"]
  expect tab.texts(css(".report p"))
    == ["9 of 10 dots are on the lines, and 90% of the doodle has a dot nearby."]
  expect tab.count(css(".flag")) == 0
}

test "a rough fit is reported and flagged as rough" {
  (on_lines, bare, covered) = each((8, 0, 100), (10, 2, 83), (7, 3, 70))
  tab = show_picture(on_lines, bare)
  expect headline(tab) == "Dashes: rough fit" and report_classes(tab) == ["rough"]
  expect tab.texts(css(".report b")) == ["{on_lines} of 10", "{covered}%"]
  expect tab.texts(css(".flag")) == ["Rough fit"] and tab.count(css(".flag.poor")) == 0
}

test "a poor fit is reported and flagged as poor" {
  (on_lines, bare, covered) = each((6, 0, 100), (9, 4, 69))
  tab = show_picture(on_lines, bare)
  expect headline(tab) == "Dashes: poor fit" and report_classes(tab) == ["poor"]
  expect tab.texts(css(".report b")) == ["{on_lines} of 10", "{covered}%"]
  expect tab.texts(css(".flag.poor")) == ["Poor fit"]
}

test "a fit that isn't good says what went wrong" {
  (on_lines, bare, ending, excuse) = each(
    (8, 0, Ending.leaning, "The red dots found no way onto the lines that kept the figures."),
    (8, 0, Ending.upright, "The figures held the red dots back. Letting the doodle lean may help."),
    // Ten dots could cover 90% of eleven dashes, but not of twelve.
    (9, 2, Ending.leaning, "The figures kept the dots away from part of the doodle."),
    (
      9,
      2,
      Ending.upright,
      "The figures kept the dots away from part of the doodle. Letting it lean may help.",
    ),
    (9, 3, Ending.upright, "There aren’t enough dots for so much line."),
    (9, 2, Ending.stopped_early, "The dots were stopped before they had settled."),
  )
  expect show_picture(on_lines, bare, ending).texts(css(".report p"))[1] == excuse
}

test "eleven dots are said to be too few for a dolphin" {
  set_time_limit(2m)
  tab = open_page()
  choose_sample(tab, :anscombe)
  make_picture(tab, "Dolphin")
  expect headline(tab) == "Dolphin: poor fit" and tab.texts(css(".flag")) == ["Poor fit"]
  expect tab.is_visible("There aren’t enough dots for so much line.")

  // Each of the 11 dots covers at least 0.24 of an outline that's about 14 long.
  reported = tab.texts(css(".report b"))
  expect reported[0] == "11 of 11"
  expect reported[1].replace("%", "").to_int() is some(17..=25)
}

test "an upright doodle fits a strong correlation poorly, and the advice mends it" {
  set_time_limit(2m)
  tab = open_page()
  choose_sample(tab, :ice_cream)
  tab.click("Lean it to suit the correlation")
  make_picture(tab, "Smile")
  expect headline(tab) == "Smile: poor fit"
  expect tab.has_text(css(".report"), "Letting the doodle lean may help.")
  tab.click("Lean it to suit the correlation")
  tab.click("Coax the dots")
  let_dots_settle(tab)
  expect headline(tab) == "Smile 2: good fit"
}

test "the figures aren't blamed if long decimals hold the dots back, and the advice mends it" {
  set_time_limit(2m)
  tab = open_page()

  // Sums that take all twelve digits to get near ten billion, with their cents, can't go beyond it.
  sums = List.filled_by(300, i => (F64(i * 37 % 101) * 1e10 / 101.0, F64(i * i % 89) * 1e10 / 89.0))
  plot_pairs(tab, sums.map(((x, y)) => "{x.to_fixed(2)},{y.to_fixed(2)}").join("\n"))
  make_picture(tab, "Dolphin")
  expect headline(tab) == "Dolphin: poor fit"
  expect tab.is_visible("The dots would need more digits. Paste shorter numbers.")
  plot_pairs(tab, sums.map(((x, y)) => "{x.to_fixed(0)},{y.to_fixed(0)}").join("\n"))
  make_picture(tab, "Dolphin")
  expect headline(tab) == "Dolphin: good fit"
}

test "a verdict is only shown while the dots are in its picture" {
  tab = show_picture(10, 0)
  tab.click(tile(each("Dashes", "Original")))
  expect headline(tab) == "Morphing…" and report_classes(tab) == []
  tab.click("Star")
  expect report_classes(tab) == [] and tab.count(css(".report b")) == 0
}

// A page test can only read a canvas's colors, so these come from the style sheets.
const report_css: Str = embed "report.css"
const gallery_css: Str = embed "gallery.css"

type Hue = red | amber | green | other

fn hue_of(hex: Str) -> Hue {
  [r, g, b] = [0, 2, 4].map(at => hex[at..at + 2].parse_digits(16) else panic("a color is in hex"))
    else panic("a color has three parts")
  if g > max(r, b) { return :green }
  if r <= max(g, b) { return :other }
  if 3 * (g - b) > r - b { :amber } else { :red }
}

// The hues of a selector's background, in light mode and then in dark mode if that has its own.
fn background_hues(sheet: Str, selector: Str) -> List<Hue> {
  [rule] = sheet.lines().filter(line => line.starts_with("{selector} "))
    else panic("a selector has one rule")
  value = (rule.cut_text("background:").1 else panic("it has a background")).cut(';').0
  value.split('#').list()[1..].map(hue_of)
}

test "a good fit is green, a rough one is amber and a poor one is red" {
  expect background_hues(report_css, ".good") == [:green, :green]
  expect background_hues(report_css, ".rough") == [:amber, :amber]
  expect background_hues(report_css, ".poor") == [:red, :red]
  expect background_hues(gallery_css, ".flag") == [:amber]
  expect background_hues(gallery_css, ".flag.poor") == [:red]
}
