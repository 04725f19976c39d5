import ./paste_helpers { pairs, styles }

test "pairs may be written in any of the usual ways" {
  text = each(
    "1,2\n3.5,-4\n7,9",
    "1\t2\r\n3.5\t-4\r\n7\t9\r\n",
    "  1   2\n\n3.5 −4\n+7 9e0",
    "1;2\n3,5;-4\n7;9",
    "1\t2\n3,5\t-4\n7\t9",
    "1\t2\n3.5, -4\n7 9",
    "(1, 2)\n(3.5, -4)\n(7, 9)",
    "\"1\",\"2\"\n3.5,-4\n7,9\n,",
  )
  expect pairs(text) == ["1.00000 2.00000", "3.50000 -4.00000", "7.00000 9.00000"]
}

test "a first row of words names the columns" {
  expect read_pairs("Age, 2nd test (%)\n1,2\n3,4\n7,9").title() == "2nd test (%) by Age"
  expect read_pairs("\"Height, cm\",Age\n1,2\n3,4\n7,9").title() == "Age by Height, cm"
  expect read_pairs("Height (\"),Age\n1,2\n3,4\n7,9").title() == "Age by Height (\")"
  expect read_pairs("1,2\n3,4\n7,9").title() == "y by x"
}

test "a first row of sums or percentages is refused, as it would be on any other line" {
  rest = "\n80\t30\n95\t41\n60\t22"
  expect read_pairs("$120\t$45{rest}") fails Problem.not_a_number(1, "$120")
  expect read_pairs("12%\t15%{rest}") fails Problem.not_a_number(1, "12%")
  expect read_pairs("Pay ($)\t2019/20{rest}").title() == "2019/20 by Pay ($)"
  expect read_pairs("$\t%{rest}").title() == "% by $"
  expect read_pairs("2019\t2020{rest}").dots.size == 4
}

test "a name keeps its own semicolon or brackets" {
  expect read_pairs("Pay; gross,Age\n1,2\n3,4\n7,9").title() == "Age by Pay; gross"
  expect read_pairs("(cm),(kg)\n1,2\n3,4\n7,9").title() == "(kg) by (cm)"
}

test "a name of more than 40 bytes is cut between letters, and ends with a sign of that" {
  (pasted, kept) = each(
    ("a".repeat(40), "a".repeat(40)),
    ("a".repeat(41), "a".repeat(40) + "…"),
    ("é".repeat(20), "é".repeat(20)),
    ("a" + "é".repeat(20), "a" + "é".repeat(19) + "…"),
  )
  expect read_pairs("{pasted},Age\n1,2\n3,4\n7,9").title() == "Age by {kept}"
  expect read_pairs("Age,{pasted}\n1,2\n3,4\n7,9").title() == "{kept} by Age"

  // Pasting a download cuts its names no further.
  expect read_pairs("{kept},Age\n1,2\n3,4\n7,9").x_name == kept
}

test "columns are told to vary just when one of them has the same number throughout" (
  whole: i32,
  tails: [Bool; 3],
) {
  // The numbers differ in a last decimal, which may be beyond what even a float can hold.
  zeros = "0".repeat(each(0, 3, 9, 12, 20))
  column = List.filled_by(3, i => {
    if tails[i] { "{whole}.{zeros}1" } else { ["{whole}", "{whole}.0", "{whole}00e-2"][i] }
  })

  (other, does_other_vary) = each(([1, 2, 5], true), ([7, 7, 7], false))
  is_first = each(true, false)
  lines = List.filled_by(3, i => if is_first {
    "{column[i]} {other[i]}"
  } else {
    "{other[i]} {column[i]}"
  })

  do_both_vary = does_other_vary and tails.has(true) and tails.has(false)
  _ = read_pairs(lines.join("\n")) catch problem {
    expect problem.message().contains("have to vary") == not do_both_vary
    expect problem.message().contains("for {if is_first { "x" } else { "y" }} differ")
      == do_both_vary
    return
  }

  expect do_both_vary
}

test "a number can be anything that rounds to less than a trillion" {
  expect pairs("999999999999.4 1\n-999999999999.4 2\n0 4")[..2]
    == ["999999999999 1.00000", "-999999999999 2.00000"]
  expect read_pairs("1 2\n3 4\n999999999999.5 1") fails Problem.too_large(3)
}

test "each mistake is reported with its line" {
  expect read_pairs("") fails Problem.too_few(0)
  expect read_pairs("x,y\n1,2\n3,4") fails Problem.too_few(2)
  expect read_pairs("1,2\n\n3\n5,6") fails Problem.not_a_pair(3)
  expect read_pairs("1,2\n3,\n5,6") fails Problem.not_a_pair(2)
  expect read_pairs("1,2,3\n4,5,6") fails Problem.not_a_pair(1)
  expect read_pairs("1,2o\n3,4\n5,6\n7,9") fails Problem.not_a_number(1, "2o")
  expect read_pairs("1\t2\n1,200.5,6\t4\n5\t6") fails Problem.not_a_number(2, "1,200.5,6")
  expect read_pairs("1,2\nNaN,4\n5,6") fails Problem.not_a_number(2, "NaN")
  expect read_pairs("1,2\n3,4\n5,-1e12") fails Problem.too_large(3)
  expect read_pairs("1,2\n1,4\n1,6") fails Problem.no_spread
  expect read_pairs("2,1\n4,1\n6,1") fails Problem.no_spread
  expect read_pairs("1,2\n3,5\n".repeat(1_000) + "4,4") fails Problem.too_many(2_001)
  expect read_pairs("1,2\n3,5\n".repeat(1_000)).dots.size == 2_000
}

test "a number beside an empty cell isn't cut in two at its comma" {
  expect read_pairs("1,200\t5\n1,500\t\n2,400\t7\n3,100\t9") fails Problem.not_a_pair(2)
}

test "a number beside an empty cell isn't cut in two at its space" {
  row = each("\t1 200", "1 200\t")
  expect read_pairs("Town\tPay\n12\t850\n15\t920\n{row}\n18\t990") fails Problem.not_a_pair(4)
}

test "rows may be indented with a tab" {
  expect pairs(each("\t1 2\n\t2 4\n\t3 5", "\t1\t2\n\t2\t4\n\t3\t5"))
    == ["1.00000 2.00000", "2.00000 4.00000", "3.00000 5.00000"]
}

test "a heading's tab makes an empty cell of an indent, but not one number of 1,500" {
  expect read_pairs("Town\tPay\n1,500\n2,400\n3,100").dots.size == 3
  expect read_pairs("Town\tPay\n1,500\n2\t400\n3\t100") fails Problem.not_a_pair(2)
  expect read_pairs("Town\tPay\n\t1 500\n2\t400\n3\t100") fails Problem.not_a_pair(2)
}

test "numbers of any size are read or refused, without a panic" (numbers: List<(F64, F64)>) {
  dataset = read_pairs(numbers.map(((x, y)) => "{x}\t{y}").join("\n")) catch _ { return }
  expect dataset.cloud() is not none
}

test "any text is read or refused, without a panic" (text: Text) {
  _ = read_pairs("{text}\n1,2\n{text},4\n5,7") catch _ { return }
}

test "a row that lacks one of its numbers is refused, however the other is written" (
  thousandths: i32,
) {
  readable = styles.filter(style => style.thousands_mark != ".")
  style = readable[each(0..readable.size)]
  lone = style.cell(thousandths)
  var lines: List<Text> = [style.line(1_000, 250), style.line(3_000, 0), style.line(9_000, 7_000)]
  at = each(0..=3)
  lines.insert(at, each("{lone}{style.separator}", "{style.separator}{lone}", lone))
  expect read_pairs(lines.join("\n")) fails Problem.not_a_pair(at + 1)
}

test "among rows with tabs, one with an empty cell is refused, whatever is in the other" (
  first: i16,
  second: u16,
) {
  cell = "{first}{each(" ", "  ", "\u{a0}", ",", ", ", ";", ".")}{second}"
  (indent, padding) = (each("", "\t"), each("", " "))

  // A heading shows that the columns are separated by tabs, even if no other row has both.
  (others, at) = each(("1\t2\n3\t5\n9\t4", 0), ("1\t2\n3\t5\n9\t4", 3), ("Town\tPay", 1))
  var lines = others.lines().map(line => "{line}")
  lines.insert(at, each("{padding}\t{cell}", "{cell}\t{padding}"))
  expect read_pairs(lines.map(line => indent + line).join("\n")) fails Problem.not_a_pair(at + 1)
}

// The ways in which a spreadsheet may dress up the number #.
const dressings = "#|$#|-$#|$-#|($#)|$ (#)|US$#|R$ #|£#|−£ #|# €|#\u{a0}€|¥#|₹#|#%|# %|%#|#％"

test "each row of numbers becomes one dot or is refused, wherever it is and however it's dressed" (
  whole: u32,
) {
  (thousands_mark, fraction) = each(
    ("", ""),
    ("", ",5"),
    (",", ".25"),
    (".", ""),
    (".", ",25"),
    (" ", ""),
    ("\u{202f}", ",5"),
    ("'", ""),
    ("’", ".25"),
  )
  number = Int(whole).with_commas().replace(",", thousands_mark) + fraction
  for dressing in dressings.split('|') {
    cell = dressing.replace("#", number)
    for at in [0, 3] {
      var lines: List<Text> = ["80\t30", "95\t41", "60\t22"]
      lines.insert(at, "{cell}\t{cell}")
      dataset = read_pairs(lines.join("\n")) catch _ { continue }
      expect dataset.dots.size == 4
    }
  }
}

test "a name may have digits and signs in it" {
  name = each(
    "Q1 $",
    "US$",
    "$ in 2019",
    "% over 65",
    "2019-20",
    "31.12.2019",
    "100 m",
    "(%)",
    "2019 ($)",
    "$1k",
  )
  expect read_pairs("{name}\t{name}\n80\t30\n95\t41\n60\t22").title() == "{name} by {name}"
}

type Piece = word | semicolon | comma | brackets

table piece_text(piece: Piece) -> Str {
  :word      => "pay"
  :semicolon => "a;b"
  :comma     => "a,b"
  :brackets  => "(cm)"
}

test "any names that a spreadsheet writes are read back" (x: [Piece; 2], y: [Piece; 2]) {
  names = [x, y].map(pieces => pieces.map(piece => piece_text(piece)).join(" "))
  var writer = csv.Writer.for_programs(separators[each(0..3)])
  writer.write_row(names)
  for row in ["1 2", "3 4", "7 9"] { writer.write_row(row.words().list().map(word => "{word}")) }

  dataset = read_pairs(writer.take_text())
  expect [dataset.x_name, dataset.y_name] == names
}
