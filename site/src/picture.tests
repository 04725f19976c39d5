import vectors { vec2 }
import ./helpers { cloud_of, coax_to_the_end, picture_of, sample_cloud }
import ./lettering { lettered }
import ./stage { Stage }

// Its dots are in another order, so that they can be told from the cloud's.
fn reversed_picture(cloud: Cloud) -> Picture {
  Picture { ..picture_of(cloud), dots: cloud.dots.reversed() }
}

test "a saved picture only counts if its dots still have the original's figures" {
  original = sample_cloud(:anscombe)
  var picture = reversed_picture(original)
  expect picture.cloud(original)?.dots == picture.dots
  expect picture.cloud(sample_cloud(:sleep)) is none
  picture.dots[0].x += 100_000
  expect picture.cloud(original) is none
}

test "a picture of data in other units doesn't count, though it has the same digits" {
  original = cloud_of("1,5\n2,1\n4,3")
  tenfold_smaller = cloud_of(each("0.1,5\n0.2,1\n0.4,3", "1,0.5\n2,0.1\n4,0.3"))
  expect tenfold_smaller.dots == original.dots and tenfold_smaller.figures == original.figures
  expect reversed_picture(tenfold_smaller).cloud(original) is none
}

test "a picture's fit is measured from its own dots and doodle" {
  // On the plot, the original's dots are at (-1, 1), (0, -1) and (1, 0), and the picture's are at
  // (-1, 0), (0, 1) and (1, -1). The doodle joins the last two.
  original = cloud_of("1,50\n2,10\n3,30")
  doodle = Doodle { strokes: [[vec2(0.0, 1.0), vec2(1.0, -1.0)]] }
  picture = Picture { ..reversed_picture(cloud_of("1,30\n2,50\n3,10")), doodle }
  fit = picture.exhibit(original)?.fit else panic("they have the same figures")
  expect (fit.dot_count, fit.dots_on_lines, fit.percent_covered) == (3, 2, 10)
}

test "a doodle that's been damaged in any way can still be measured" (doodle: Doodle) {
  original = sample_cloud(:anscombe)
  exhibit = Picture { ..reversed_picture(original), doodle }.exhibit(original)
  expect exhibit is some(shown) and (shown.excuse() is none) == (shown.fit.verdict() == :good)
}

fn spelled(lines: [Text], word: Str, may_lean: Bool = true) -> Exhibit {
  var stage = Stage(cloud_of(lines.join("\n")))
  coax_to_the_end(edit stage, lettered(word) else panic("it's a word"), may_lean)
}

const too_few_dots = "There aren’t enough dots for so much line."
const too_many_digits = "The dots would need more digits. Paste shorter numbers."

test "plenty of dots that have to stay in a line aren't said to be too few for an X" {
  exhibit = spelled(List.filled_by(500, i => "{i},{2 * i}"), "X")
  expect exhibit.excuse() == "The figures kept the dots away from part of the doodle."
}

test "the figures aren't blamed if long numbers leave no decimals for the dots to move by" {
  lines = List.filled_by(100, i => "{100_000_000_000 + i % 10},{i / 10}")
  expect spelled(lines, "O").excuse() == too_many_digits
}

test "dots are only said to be too few if no arrangement of them would cover the doodle" {
  count = each(10, 40, 80, 300)
  (slope, scatter) = each((0, 10), (10, 10), (10, 1), (-10, 0), (10, 0))
  lines = List.filled_by(count, i => "{i},{slope * i + scatter * (i * i % 7) * count / 7}")
  exhibit = spelled(lines, each("X", "Z", "O", "WWW"), each(true, false))

  // A dot at every 0.24 along each stroke would cover all of it.
  doodle = exhibit.picture.doodle
  enough = doodle.length() / 0.24 + F64(doodle.strokes.size)
  if exhibit.excuse() == too_few_dots { expect F64(count) < enough }
  if count == 10 and not exhibit.fit.has_strays() { expect exhibit.excuse() == too_few_dots }
}

test "if only the length of the numbers spoils a fit, the report says so" {
  // These dots make a good O when they're near zero.
  start = each(0, 1_000_000_000, 10_000_000_000, 100_000_000_000, 999_999_990_000, -999_999_999_999)
  spacing = each(1, 10, 35, 70, 100, 1_000)
  lines = List.filled_by(100, i => "{start + i % 10 * spacing},{start + i / 10 * spacing}")
  excuse = spelled(lines, "O").excuse()
  expect excuse is none or (start != 0 and excuse == too_many_digits)
}
