import ./handout { Handout }
import ./helpers { cloud_of, coaxed, pairs_made_by }
import ./rounding { rounded }
import ./stencils { Stencil }

const whole = FileDecimals { x: 0, y: 0 }

test "marks stay whole, though most of their roundings would spoil a picture" {
  set_time_limit(2m)
  (count, marks, stencil) =
    each((150, 21, Stencil.star), (150, 26, Stencil.cat), (500, 21, Stencil.dolphin))
  original = cloud_of(pairs_made_by(count, (a, b) => "{a % marks},{b % marks}"))
  expect Handout.of(original, [coaxed(original, stencil).picture]).decimals == whole
}

test "there's no refitting if no rounding would put enough dots on the lines" {
  // These are ratings from 1 to 5, and whole numbers leave only a block of their star.
  star = coaxed(cloud_of(pairs_made_by(40, (a, b) => "{1 + a % 5},{1 + b % 5}")), :star)
  start = rounded(star.cloud, whole) else panic("the figures alone can be kept")
  expect refitted(start, star, whole) is none
}
