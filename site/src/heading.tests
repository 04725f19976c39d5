import ./paste_problem { Problem }
import ./pasting { read_pairs }
import ./rows { separators }

test "a first row of words names the columns" {
  expect read_pairs("Age, 2nd test (%)\n1,2\n3,4\n7,9").title() == "2nd test (%) by Age"
  expect read_pairs("\"Height, cm\",Age\n1,2\n3,4\n7,9").title() == "Age by Height, cm"
  expect read_pairs("Height (\"),Age\n1,2\n3,4\n7,9").title() == "Age by Height (\")"
  expect read_pairs("1,2\n3,4\n7,9").title() == "y by x"
}

test "a name keeps its own semicolon or brackets" {
  expect read_pairs("Pay; gross,Age\n1,2\n3,4\n7,9").title() == "Age by Pay; gross"
  expect read_pairs("(cm),(kg)\n1,2\n3,4\n7,9").title() == "(kg) by (cm)"
}

test "a name may have digits and signs in it" {
  name = each(
    "Q1 $",
    "US$",
    "$ in 2019",
    "% over 65",
    "2019-20",
    "31.12.2019",
    "100 m",
    "(%)",
    "2019 ($)",
    "$1k",
  )
  expect read_pairs("{name}\t{name}\n80\t30\n95\t41\n60\t22").title() == "{name} by {name}"
}

test "a name of more than 40 bytes is cut between letters, and ends with a sign of that" {
  (pasted, kept) = each(
    ("a".repeat(40), "a".repeat(40)),
    ("a".repeat(41), "a".repeat(40) + "…"),
    ("é".repeat(20), "é".repeat(20)),
    ("a" + "é".repeat(20), "a" + "é".repeat(19) + "…"),
  )
  expect read_pairs("{pasted},Age\n1,2\n3,4\n7,9").title() == "Age by {kept}"
  expect read_pairs("Age,{pasted}\n1,2\n3,4\n7,9").title() == "{kept} by Age"

  // Pasting a download cuts its names no further.
  expect read_pairs("{kept},Age\n1,2\n3,4\n7,9").x_name == kept
}

type Piece = word | semicolon | comma | brackets

table piece_text(piece: Piece) -> Str {
  :word      => "pay"
  :semicolon => "a;b"
  :comma     => "a,b"
  :brackets  => "(cm)"
}

test "any names that a spreadsheet writes are read back" (x: [Piece; 2], y: [Piece; 2]) {
  names = [x, y].map(pieces => pieces.map(piece => piece_text(piece)).join(" "))
  var writer = csv.Writer.for_programs(separators[each(0..3)])
  writer.write_row(names)
  for row in ["1 2", "3 4", "7 9"] { writer.write_row(row.words().list().map(word => "{word}")) }

  dataset = read_pairs(writer.take_text())
  expect [dataset.x_name, dataset.y_name] == names
}

test "a first row of sums or percentages is refused, as it would be on any other line" {
  rest = "\n80\t30\n95\t41\n60\t22"
  expect read_pairs("$120\t$45{rest}") fails Problem.not_a_number(1, "$120")
  expect read_pairs("12%\t15%{rest}") fails Problem.not_a_number(1, "12%")
  expect read_pairs("Pay ($)\t2019/20{rest}").title() == "2019/20 by Pay ($)"
  expect read_pairs("$\t%{rest}").title() == "% by $"
  expect read_pairs("2019\t2020{rest}").dots.size == 4
}

// The ways in which a spreadsheet may dress up the number #.
const dressings = "#|$#|-$#|$-#|($#)|$ (#)|US$#|R$ #|£#|−£ #|# €|#\u{a0}€|¥#|₹#|#%|# %|%#|#％"

test "each row of numbers becomes one dot or is refused, wherever it is and however it's dressed" (
  whole: u32,
) {
  (thousands_mark, fraction) = each(
    ("", ""),
    ("", ",5"),
    (",", ".25"),
    (".", ""),
    (".", ",25"),
    (" ", ""),
    ("\u{202f}", ",5"),
    ("'", ""),
    ("’", ".25"),
  )
  number = Int(whole).with_commas().replace(",", thousands_mark) + fraction
  for dressing in dressings.split('|') {
    cell = dressing.replace("#", number)
    for at in [0, 3] {
      var lines: List<Text> = ["80\t30", "95\t41", "60\t22"]
      lines.insert(at, "{cell}\t{cell}")
      dataset = read_pairs(lines.join("\n")) catch _ { continue }
      expect dataset.dots.size == 4
    }
  }
}
