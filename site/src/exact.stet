// Exact arithmetic on whole numbers that are too large for a float to hold.

// The whole number nearest to the square root of `top / bottom`. A half rounds up.
pub spec fn is_nearest_root(root: Int, top: Int, bottom: Int) -> Bool {
  root >= 0
    and (root == 0 or (2 * root - 1) * (2 * root - 1) * bottom <= 4 * top)
    and 4 * top < (2 * root + 1) * (2 * root + 1) * bottom
}

pub proof fn only_one_root(one: Int, other: Int, top: Int, bottom: Int) {
  require bottom > 0, is_nearest_root(one, top, bottom), is_nearest_root(other, top, bottom)
  claim one == other
}

// Rounds the square root of a quarter of `quadrupled / bottom`. Taking four times the numerator
// lets a caller round that down first, without moving the answer.
pub fn nearest_root(quadrupled: i128, bottom: i128) -> Int {
  require quadrupled >= 0, bottom >= 1
  claim result >= 0
  claim result == 0 or (2 * result - 1) * (2 * result - 1) * bottom <= quadrupled
  claim quadrupled < (2 * result + 1) * (2 * result + 1) * bottom

  Int((floor_root(quadrupled / bottom) + 1) / 2)
}

// The square root of `top / bottom`, rounded down.
pub fn floor_root_of_ratio(top: i128, bottom: i128) -> i128 {
  require top >= 0, bottom >= 1
  claim every least: Size { (result >= least) == (top >= bottom * least * least) }

  floor_root(top / bottom)
}

fn floor_root(number: i128) -> i128 {
  require number >= 0
  claim result >= 0, result * result <= number < (result + 1) * (result + 1)

  if number <= Int.max_value() { return Int(number).isqrt() }
  higher = 2 * floor_root(number / 4) + 1
  if higher * higher <= number { higher } else { higher - 1 }
}

const limb = 1 << 24

// The quotient and the remainder of `a * b / divisor`, even if the product wouldn't fit in an i128.
// This is long multiplication, since `i128.mul_div` is too slow in a browser to call for each move.
pub fn divide_product(a: i128, b: i128, divisor: i128) -> (i128, i128) {
  require a >= 0, b >= 0, divisor >= 1
  claim result.0 * divisor + result.1 == a * b
  claim result.0 >= 0, 0 <= result.1 < divisor

  if b == 0 { return (0, 0) }
  (quotient, remainder) = divide_product(a, b / limb, divisor)
  rest = remainder * limb + a * (b % limb)
  (quotient * limb + rest / divisor, rest % divisor)
}

expect divide_product(i128(1) << 100, i128(1) << 100, (i128(1) << 100) - 1)
  == ((i128(1) << 100) + 1, 1)

expect nearest_root(4 * 624, 100) == 2
expect nearest_root(4 * 625, 100) == 3
expect floor_root(i128(5_000_000_000) * 5_000_000_000) == 5_000_000_000
expect floor_root(i128(5_000_000_000) * 5_000_000_000 - 1) == 4_999_999_999
