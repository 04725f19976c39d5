import ./doodle { Doodle }
import ./helpers { cloud_of, coaxed, each_large_sample, sample_cloud, test_pairs, whole_pairs }
import ./rounding_helpers { has_a_way }
import ./stencils { Stencil }

fn decimals_of(original: Cloud, pictures: [Picture]) -> (Int, Int) {
  decimals = Handout.of(original, pictures).decimals
  (decimals.x, decimals.y)
}

fn every_stencil(original: Cloud) -> List<Picture> {
  Stencil.all.map(stencil => coaxed(original, stencil).picture)
}

test "every stencil can be handed out with the own decimals of any large sample" {
  set_time_limit(2m)
  original = each_large_sample()
  expect decimals_of(original, every_stencil(original)) == (2, 1)
}

test "whole numbers stay whole, though their figures have two decimals" {
  set_time_limit(2m)
  original = cloud_of(whole_pairs(each(20, 60, 150), 8.0, 15.0))
  expect decimals_of(original, every_stencil(original)) == (0, 0)
}

test "where the data has fine decimals, a rough or a poor fit keeps them, and its verdict" {
  original = cloud_of(test_pairs(count: each(30, 50)))
  picture = coaxed(original, :dolphin).picture
  handout = Handout.of(original, [picture])
  expect handout.decimals == FileDecimals { x: 4, y: 4 }
  expect handout.renderings[0].verdict == if original.dots.size == 30 { :poor } else { :rough }
}

test "a few dots are handed out whole when some rounding keeps their figures and their fit" {
  set_time_limit(3m)
  var found = 0, missed = 0
  for seed in 0..48 {
    (count, spread) = ([9, 11, 13][seed % 3], [5.0, 7.0, 9.0, 12.0][seed % 4])
    original = cloud_of(whole_pairs(count, spread, 10.0, seed: seed))
    exhibit = coaxed(original, Stencil.all[seed / 6])
    (picture, cloud, fit) = (exhibit.picture, exhibit.cloud, exhibit.fit)
    is_possible = has_a_way(cloud, way => {
      kept = Fit.of(points_of(way), picture.doodle)
      kept.verdict() == fit.verdict()
        and 10 * kept.dots_on_lines >= 9 * fit.dots_on_lines
        and 10 * kept.percent_covered >= 9 * fit.percent_covered
    })

    is_whole = decimals_of(original, [picture]) == (0, 0)
    if is_whole { found += 1 }

    // Thirteen dots have 67 million roundings, and the search may miss the odd one that would do.
    if count == 13 and is_possible and not is_whole {
      missed += 1
    } else {
      expect is_whole == is_possible
    }
  }

  expect found >= 9 and missed <= 1
}

test "a column gets another decimal if its own would spoil a picture, and the other doesn't" {
  (spread_x, spread_y, expected) =
    each((1.5, 15.0, (1, 0)), (15.0, 1.5, (0, 1)), (1.5, 1.5, (1, 1)))
  original = cloud_of(whole_pairs(150, spread_x, spread_y))
  star = coaxed(original, :star).picture
  expect decimals_of(original, [star]) == expected

  // The same dots have no verdict to lose without their doodle.
  expect decimals_of(original, [Picture { ..star, doodle: Doodle {} }]) == (0, 0)
}

test "a column gets another decimal if its own can't keep one picture's figures" {
  original = sample_cloud(:anscombe)
  (dolphin, heart) = (coaxed(original, :dolphin).picture, coaxed(original, :heart).picture)
  expect decimals_of(original, [dolphin]) == (1, 2)

  // Without their doodles, they have only their figures to keep.
  bare = [dolphin, heart].map(picture => Picture { ..picture, doodle: Doodle {} })
  expect decimals_of(original, []) == (0, 2) and decimals_of(original, bare[..1]) == (0, 2)
  expect decimals_of(original, bare) == (1, 2)
}

test "there's a note for just the columns that have more than their own decimals" {
  original = cloud_of("1,0.5\n2,2\n4,7")
  (x, y, expected) = each(
    (0, 1, ""),
    (1, 1, "In the file, Age has 1 decimal, where the data has none."),
    (0, 3, "In the file, Pay has 3 decimals, where the data has 1."),
    (
      2,
      2,
      "In the file, Age has 2 decimals, where the data has none. In the file, Pay has 2 decimals, where the data has 1.",
    ),
  )
  handout = Handout { original, decimals: FileDecimals { x, y }, renderings: [] }
  expect handout.notes("Age", "Pay").join(" ") == expected
}

test "the order of the pictures makes no difference to their dots" {
  original = sample_cloud(:anscombe)
  pictures = every_stencil(original)
  expect Handout.of(original, pictures.reversed()).renderings.reversed()
    == Handout.of(original, pictures).renderings
}

test "one column keeps its own decimals, even if the other then gets many more" {
  order = by_preference(cloud_of("1,0.125\n2,2\n4,7")).map(it => "{it.x},{it.y}")
  expect order[..10].join(" ") == "0,3 0,4 1,3 0,5 2,3 3,3 4,3 5,3 1,4 1,5"
  expect order.size == 18 and order.last() == "5,5"
}

test "any data can be handed out, with its pictures' figures, verdicts and shapes" (
  drawn: List<(i16, i16)>,
  stencil: Stencil,
) {
  set_time_limit(3m)
  (power_x, power_y) = each((0, 0), (-2, 3), (7, -9))
  pairs = drawn + [(0, 0), (1, 9), (9, 3)]
  original = cloud_of(pairs.map(((x, y)) => "{x}e{power_x} {y}e{power_y}").join("\n"))
  saved = coaxed(original, stencil)
  cloud = Handout.of(original, [saved.picture]).renderings[0].cloud
  expect cloud.figures == original.figures
  (before, after) = (saved.fit, Fit.of(points_of(cloud), saved.picture.doodle))
  expect after.verdict() == before.verdict()
  expect 10 * after.dots_on_lines >= 9 * before.dots_on_lines
  expect 10 * after.percent_covered >= 9 * before.percent_covered
}
