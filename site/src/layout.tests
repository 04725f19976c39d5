import ./paste_helpers { pairs, styles }
import ./paste_problem { Problem }
import ./pasting { read_pairs }

test "a number beside an empty cell isn't cut in two at its comma" {
  expect read_pairs("1,200\t5\n1,500\t\n2,400\t7\n3,100\t9") fails Problem.not_a_pair(2)
}

test "a number beside an empty cell isn't cut in two at its space" {
  row = each("\t1 200", "1 200\t")
  expect read_pairs("Town\tPay\n12\t850\n15\t920\n{row}\n18\t990") fails Problem.not_a_pair(4)
}

test "rows may be indented with a tab" {
  expect pairs(each("\t1 2\n\t2 4\n\t3 5", "\t1\t2\n\t2\t4\n\t3\t5"))
    == ["1.00000 2.00000", "2.00000 4.00000", "3.00000 5.00000"]
}

test "a heading's tab makes an empty cell of an indent, but not one number of 1,500" {
  expect read_pairs("Town\tPay\n1,500\n2,400\n3,100").dots.size == 3
  expect read_pairs("Town\tPay\n1,500\n2\t400\n3\t100") fails Problem.not_a_pair(2)
  expect read_pairs("Town\tPay\n\t1 500\n2\t400\n3\t100") fails Problem.not_a_pair(2)
}

test "a row that lacks one of its numbers is refused, however the other is written" (
  thousandths: i32,
) {
  readable = styles.filter(style => style.thousands_mark != ".")
  style = readable[each(0..readable.size)]
  lone = style.cell(thousandths)
  var lines: List<Text> = [style.line(1_000, 250), style.line(3_000, 0), style.line(9_000, 7_000)]
  at = each(0..=3)
  lines.insert(at, each("{lone}{style.separator}", "{style.separator}{lone}", lone))
  expect read_pairs(lines.join("\n")) fails Problem.not_a_pair(at + 1)
}

test "among rows with tabs, one with an empty cell is refused, whatever is in the other" (
  first: i16,
  second: u16,
) {
  cell = "{first}{each(" ", "  ", "\u{a0}", ",", ", ", ";", ".")}{second}"
  (indent, padding) = (each("", "\t"), each("", " "))

  // A heading shows that the columns are separated by tabs, even if no other row has both.
  (others, at) = each(("1\t2\n3\t5\n9\t4", 0), ("1\t2\n3\t5\n9\t4", 3), ("Town\tPay", 1))
  var lines = others.lines().map(line => "{line}")
  lines.insert(at, each("{padding}\t{cell}", "{cell}\t{padding}"))
  expect read_pairs(lines.map(line => indent + line).join("\n")) fails Problem.not_a_pair(at + 1)
}
