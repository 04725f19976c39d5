// Why a paste is refused, and how that's put to the tutor.
import ./dots { max_dots, min_dots }

const max_quoted_bytes = 40

pub type Problem =
  | not_a_pair(line_number: Int)
  | not_a_number(line_number: Int, cell: Text)
  | unclear(line_number: Int, cell: Text)
  | too_large(line_number: Int)
  | too_few(Int)
  | too_many(Int)
  | no_spread
  | too_little_spread(name: Text)

pub fn Problem.message(self) -> Text {
  match self {
    :not_a_pair(line) =>
      "Line {line} should have just two numbers, like 3.5, 72. Separate each pair in the same way."
    :not_a_number(line, cell) => "On line {line}, {quoted(cell)} isn’t a number."
    :unclear(line, cell) => "On line {line}, {quoted(cell)} could be read in two ways. "
      + "Write all decimals with the same mark, and thousands with none."
    :too_large(line) => "Line {line} has a number of a trillion or more. Try larger units."
    :too_few(count) => "It takes at least {min_dots} pairs, and this has {count}."
    :too_many(count) =>
      "There’s room for {max_dots.with_commas()} pairs, and this has {count.with_commas()}."
    :no_spread => "Both columns have to vary, or there’s no correlation to hold still."
    :too_little_spread(name) =>
      "The numbers for {name} differ too little for the digits that are kept. "
        + "Try taking the same amount off each, or smaller units."
  }
}

fn quoted(cell: Str) -> Text { "“{cell.first_bytes(max_quoted_bytes)}”" }

test "a long cell is cut where it's quoted" {
  expect Problem.not_a_number(2, "a".repeat(41)).message()
    == "On line 2, “{"a".repeat(40)}” isn’t a number."
}
