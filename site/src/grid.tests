import vectors { vec2 }
import ./dots { max_dots }
import ./paste_helpers { numbers_in, pairs }
import ./pasting { read_pairs }
import ./plane { Plane }

test "long decimals are kept, up to twelve digits" {
  expect pairs("1.23456789 0.333333333333333\n5 20\n9 7")[0] == "1.23456789 0.3333333333"
  expect pairs("0.0123456789016 1\n0.05 2\n0.09 4")[0] == "0.012345678902 1.00000"
}

test "no decimal is given up for room if the figures or the dots' moves need it" {
  expect pairs("9999999999.99 1\n0.01 2\n5 4")[0] == "9999999999.99 1.00000"
  expect pairs("999999999 1\n999999999 2\n999999996 4")[0] == "999999999.000 1.00000"
}

test "the dots are the numbers that were given" (thousandths: List<(i32, i32)>) {
  given = [(0.0, 0.0), (1.0, 1.0), (2.0, 0.0)]
    + thousandths.map(((x, y)) => (F64(x) / 1000.0, F64(y) / 1000.0))
  found = pairs(given.map(((x, y)) => "{x} {y}").join("\n"))
  expect found.size == given.size
  for i, (x, y) in given {
    expect found[i].words().list().map(word => word.to_float()) == [some(x), some(y)]
  }
}

test "the grid has room for wherever the figures would let a dot go" (
  drawn: List<i16>,
  copies: u8,
) {
  // These are long fractions of up to a million, or whole numbers of up to ten billion.
  (size, is_whole) = each((0.001, false), (1.0, false), (1e6, false), (1e9, true), (1e10, true))
  shares = (drawn + [0, 32_000]).map(number => F64(number) / 32_771.0)
  given = List.filled_by(min(shares.size * (2 + copies / 16), max_dots), i => {
    number = shares[i % shares.size] * size
    if is_whole { number.round() } else { number }
  })

  dataset = read_pairs(given.map(number => "{number}\t{-number}").join("\n"))
  plane = Plane.of(dataset.cloud() else panic("what was read has figures"))

  // One of n dots can be nearly √n spreads from the mean.
  farthest = F64(given.size).sqrt() - 0.5
  for side in [farthest, -farthest] { expect plane.dot(vec2(side, side)) is not none }

  // That costs none of a whole number's digits, and leaves any other with ten.
  for i, (x, _) in numbers_in(dataset) {
    expect x.is_near(given[i], if is_whole { 0.0 } else { max(size * 5.1e-11, 5.1e-13) })
  }
}
