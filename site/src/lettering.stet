// Turns a short word into a doodle, for anyone who can't or would rather not draw.
import vectors { vec2 }
import ./doodle { Doodle, Stroke }
import ./plane { Point }

pub const max_letters = 6

// A letter is 4 wide and 8 high. Each pair of digits is a corner's x and y, and a comma lifts the
// pen.
table outline_of(letter: u8) -> Str? {
  'A'        => "00 28 40,14 34"
  'B'        => "04 34 43 41 30 00 08 38 47 45 34"
  'C'        => "47 38 18 07 01 10 30 41"
  'D'        => "00 08 28 46 42 20 00"
  'E'        => "48 08 00 40,04 34"
  'F'        => "48 08 00,04 34"
  'G'        => "47 38 18 07 01 10 30 41 44 24"
  'H'        => "00 08,40 48,04 44"
  'I'        => "18 38,28 20,10 30"
  'J'        => "48 41 30 10 01 02"
  'K'        => "00 08,48 04 40"
  'L'        => "08 00 40"
  'M'        => "00 08 24 48 40"
  'N'        => "00 08 40 48"
  'O' or '0' => "10 01 07 18 38 47 41 30 10"
  'P'        => "00 08 38 47 45 34 04"
  'Q'        => "10 01 07 18 38 47 42 20 10,22 40"
  'R'        => "00 08 38 47 45 34 04,24 40"
  'S'        => "47 38 18 07 05 14 34 43 41 30 10 01"
  'T'        => "08 48,28 20"
  'U'        => "08 01 10 30 41 48"
  'V'        => "08 20 48"
  'W'        => "08 10 24 30 48"
  'X'        => "00 48,08 40"
  'Y'        => "08 24 48,24 20"
  'Z'        => "08 48 00 40"
  '1'        => "16 28 20,10 30"
  '2'        => "07 18 38 47 45 00 40"
  '3'        => "07 18 38 47 45 34 43 41 30 10 01,14 34"
  '4'        => "30 38 02 42"
  '5'        => "48 08 05 35 44 41 30 10 01"
  '6'        => "47 38 18 07 01 10 30 41 44 35 05"
  '7'        => "08 48 10"
  '8'        => "14 05 07 18 38 47 45 34 14 03 01 10 30 41 43 34"
  '9'        => "01 10 30 41 47 38 18 07 04 13 43"
  else       => none
}

// Returns none unless the word is one to six unaccented letters or digits.
pub fn lettered(word: Str) -> Doodle? {
  if not (1 <= word.size <= max_letters) { return none }
  var strokes = List<Stroke>()
  for index, letter in word.upper_ascii().bytes {
    left = vec2(6.0 * F64(index), 0.0)
    for corners in (try outline_of(letter)).split(',') {
      strokes.push(corners.words().list().map(digits => left + corner_at(digits)))
    }
  }

  size = vec2(6.0 * F64(word.size) - 2.0, 8.0)
  Doodle { strokes }.map(point => (point - size / 2.0) * (3.6 / size.max_abs_component()))
}

fn corner_at(digits: Str) -> Point { vec2(F64(digits[0] - '0'), F64(digits[1] - '0')) }
