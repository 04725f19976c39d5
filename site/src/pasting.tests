import ./paste_helpers { pairs }

test "pairs may be written in any of the usual ways" {
  text = each(
    "1,2\n3.5,-4\n7,9",
    "1\t2\r\n3.5\t-4\r\n7\t9\r\n",
    "  1   2\n\n3.5 −4\n+7 9e0",
    "1;2\n3,5;-4\n7;9",
    "1\t2\n3,5\t-4\n7\t9",
    "1\t2\n3.5, -4\n7 9",
    "(1, 2)\n(3.5, -4)\n(7, 9)",
    "\"1\",\"2\"\n3.5,-4\n7,9\n,",
  )
  expect pairs(text) == ["1.00000 2.00000", "3.50000 -4.00000", "7.00000 9.00000"]
}

test "columns are told to vary just when one of them has the same number throughout" (
  whole: i32,
  tails: [Bool; 3],
) {
  // The numbers differ in a last decimal, which may be beyond what even a float can hold.
  zeros = "0".repeat(each(0, 3, 9, 12, 20))
  column = List.filled_by(3, i => {
    if tails[i] { "{whole}.{zeros}1" } else { ["{whole}", "{whole}.0", "{whole}00e-2"][i] }
  })

  (other, does_other_vary) = each(([1, 2, 5], true), ([7, 7, 7], false))
  is_first = each(true, false)
  lines = List.filled_by(3, i => if is_first {
    "{column[i]} {other[i]}"
  } else {
    "{other[i]} {column[i]}"
  })

  do_both_vary = does_other_vary and tails.has(true) and tails.has(false)
  _ = read_pairs(lines.join("\n")) catch problem {
    expect problem.message().contains("have to vary") == not do_both_vary
    expect problem.message().contains("for {if is_first { "x" } else { "y" }} differ")
      == do_both_vary
    return
  }

  expect do_both_vary
}

test "a number can be anything that rounds to less than a trillion" {
  expect pairs("999999999999.4 1\n-999999999999.4 2\n0 4")[..2]
    == ["999999999999 1.00000", "-999999999999 2.00000"]
  expect read_pairs("1 2\n3 4\n999999999999.5 1") fails Problem.too_large(3)
}

test "each mistake is reported with its line" {
  expect read_pairs("") fails Problem.too_few(0)
  expect read_pairs("x,y\n1,2\n3,4") fails Problem.too_few(2)
  expect read_pairs("1,2\n\n3\n5,6") fails Problem.not_a_pair(3)
  expect read_pairs("1,2\n3,\n5,6") fails Problem.not_a_pair(2)
  expect read_pairs("1,2,3\n4,5,6") fails Problem.not_a_pair(1)
  expect read_pairs("1,2o\n3,4\n5,6\n7,9") fails Problem.not_a_number(1, "2o")
  expect read_pairs("1\t2\n1,200.5,6\t4\n5\t6") fails Problem.not_a_number(2, "1,200.5,6")
  expect read_pairs("1,2\nNaN,4\n5,6") fails Problem.not_a_number(2, "NaN")
  expect read_pairs("1,2\n3,4\n5,-1e12") fails Problem.too_large(3)
  expect read_pairs("1,2\n1,4\n1,6") fails Problem.no_spread
  expect read_pairs("2,1\n4,1\n6,1") fails Problem.no_spread
  expect read_pairs("1,2\n3,5\n".repeat(1_000) + "4,4") fails Problem.too_many(2_001)
  expect read_pairs("1,2\n3,5\n".repeat(1_000)).dots.size == 2_000
}

test "numbers of any size are read or refused, without a panic" (numbers: List<(F64, F64)>) {
  dataset = read_pairs(numbers.map(((x, y)) => "{x}\t{y}").join("\n")) catch _ { return }
  expect dataset.cloud() is not none
}

test "any text is read or refused, without a panic" (text: Text) {
  _ = read_pairs("{text}\n1,2\n{text},4\n5,7") catch _ { return }
}
