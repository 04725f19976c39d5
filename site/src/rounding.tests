import ./file_decimals { own_decimals }
import ./helpers { cloud_of, coaxed, each_large_sample, whole_pairs }
import ./rounding_helpers { has_a_way }
import ./stencils { Stencil }

const whole = FileDecimals { x: 0, y: 0 }

fn is_rounding(after: Cloud, before: Cloud, digit_x: Int, digit_y: Int) -> Bool {
  after.figures == before.figures
    and List.filled_by(before.dots.size, i => (after.dots[i], before.dots[i])).all(((to, from)) => {
      to.x % digit_x == 0
        and to.y % digit_y == 0
        and (to.x - from.x).abs() < digit_x
        and (to.y - from.y).abs() < digit_y
    })
}

test "each number goes to its nearer side if that keeps the figures" {
  cloud = cloud_of("1.00001,-5.00002\n1.99998,1.00001\n4,-2.99999")
  expect rounded(cloud, whole)?.dots == cloud_of("1,-5\n2,1\n4,-3").dots
}

test "a number goes to its farther side if the figures need that" {
  cloud = cloud_of("3.4,1\n-2.7,2\n1.3,4\n7.3,3\n-2.3,7")
  expect rounded(cloud, whole)?.dots == cloud_of("4,1\n-3,2\n1,4\n7,3\n-2,7").dots
}

test "there's no rounding if whole numbers can't have the mean" {
  expect rounded(cloud_of("0.5,1\n2.5,2\n4.5,4"), whole) is none
}

test "a mean is only left on a half if it was there before" {
  // To the nearest, each column has a mean of 4.005, which shows as 4.01.
  (column, is_left) = each(("1.002 2.998 5.002 7.018", true), ("1.004 3.004 5.004 7.018", false))
  (words, others, is_x) = (column.words().list(), [1, 5, 2, 9], each(true, false))
  rows =
    List.filled_by(4, i => if is_x { "{words[i]},{others[i]}" } else { "{others[i]},{words[i]}" })
  found =
    rounded(cloud_of(rows.join("\n")), FileDecimals { x: 2, y: 2 }) else panic("there's a way")
  sum = found.dots.sum(dot => if is_x { dot.x } else { dot.y })
  expect if is_left { sum == 1_602_000 } else { sum > 1_602_000 }
}

test "no number is rounded off the edge of the grid" {
  (sign, last) = each(("", 999_999_999_900), ("-", -999_999_999_900))
  cloud = cloud_of("{sign}9999999999.99,1\n{sign}0.01,2\n{sign}5,4")
  expect rounded(cloud, whole)?.dots.first()?.x == last
}

test "pictures of the samples can have their data's decimals" {
  set_time_limit(2m)
  original = each_large_sample()
  cloud = coaxed(original, each(Stencil.dolphin, :star)).cloud
  found = rounded(cloud, own_decimals(original)) else panic("there are plenty of ways")
  expect is_rounding(found, cloud, 1_000, 10_000)
  expect rounded(cloud, own_decimals(original)) == found
}

test "for a few dots, the search finds a way just when trying them all does" {
  set_time_limit(2m)
  var answers = Set<Bool>()
  for seed in 0..24 {
    (count, spread) = ([6, 9, 11][seed % 3], [1.5, 3.0, 6.0, 15.0][seed % 4])
    cloud = coaxed(cloud_of(whole_pairs(count, spread, 4.0, seed: seed)), :star).cloud
    found = rounded(cloud, whole)
    expect (found is not none) == has_a_way(cloud, _ => true)
    _ = answers.add(found is none)
  }

  expect answers.size == 2
}

test "the most dots can be rounded, even where that blurs them enough to widen the spreads" {
  set_time_limit(2m)
  cloud = coaxed(cloud_of(whole_pairs(2_000, 1.5, 2.0)), :star).cloud
  found = rounded(cloud, whole) else panic("there are plenty of ways")
  expect is_rounding(found, cloud, 100_000, 100_000)
}
