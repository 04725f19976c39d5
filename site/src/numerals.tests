import ./paste_helpers { numbers_in, pairs, styles }
import ./paste_problem { Problem }
import ./pasting { read_pairs }

test "commas mark thousands unless one of them can't" {
  expect pairs("\"1,200\",1\n\"15,000\",2\n3,5")[0] == "1200.000 1.00000"
  expect pairs("Pay; gross\tAge\n1,200\t1\n15,000\t2\n3\t5")[0] == "1200.000 1.00000"
  expect pairs("1,200;1\n15,000;2\n3;5")[0] == "1.20000 1.00000"
  expect pairs("1,200\t1\n15,000\t2\n1,000,000\t5")[0] == "1200.000 1.00000"
  expect pairs("1,200\t1\n15,000\t2\n0,125\t5")[0] == "1.20000 1.00000"
}

test "a decimal comma isn't taken to mark thousands" {
  text = each("1,200;1\n2,500;2\n3,100;7\n4, 5", "0\t0\n1,2E0\t1\n2,5E0\t2\n4\t5")
  expect pairs(text).has("2.50000 2.00000")
}

test "a comma before an exponent is a decimal point" {
  (digits, exponent) = (each("2", "25", "125"), each("E3", "e+3", "E+03"))
  expect numbers_in(read_pairs("1,{digits}{exponent}\t1\n2\t2\n3\t7"))[0].0
    == "1.{digits}{exponent}".to_float()
}

test "a mark that may be for thousands isn't taken for a decimal point" {
  expect read_pairs("1.200;3,5\n1.500;2,5\n950;7") fails Problem.unclear(1, "1.200")
  expect read_pairs("950\t1.5\n2,500\t2,5\n70\t7") fails Problem.unclear(2, "2,500")

  // These can be read in only one way, or have only one mark.
  expect pairs(each("1.2;3,5\n1.5;2,5\n9;7", "1.200;3.5\n1.500;2.5\n9;7"))[0] == "1.20000 3.50000"
}

test "a spreadsheet's rows, and one that's typed among them, are read as they were meant" (
  thousandths: i32,
  whole: i16,
) {
  style = styles[each(0..styles.size)]

  // With tabs, it takes a number such as 0,125 to show what a comma is for.
  fraction = if style.separator == "\t" { 125 } else { 1_125 }
  var meant: List<(Int, Int)> = [(fraction, 0), (thousandths, 2_500), (9_000, Int(whole) * 1000)]
  var lines = meant.map(((x, y)) => style.line(x, y))
  at = each(0..=3)
  meant.insert(at, (4_000, 5_000))
  lines.insert(at, "4, 5")

  dataset = read_pairs(lines.join("\n")) catch _ {
    // Points that mark thousands may be refused, and nothing else may.
    expect style.thousands_mark == "." and lines.any(line => line.has('.'))
    return
  }

  expect numbers_in(dataset) == meant.map(((x, y)) => (F64(x) / 1000.0, F64(y) / 1000.0))
}
