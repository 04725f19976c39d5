expect decimal_text(5426, 2) == "54.26"
expect decimal_text(-64, 3) == "-0.064"
expect decimal_text(0, 2) == "0.00"
expect decimal_text(-1200, 0) == "-1200"
expect coordinate_text(5_426_310, Scale { places: 2, step: 1_000 }, 5) == "54.26310"

test "a number keeps its trailing zeros, and has no needless point or minus" {
  scale = Scale { places: 2, step: 1_000 }
  expect [0, 1, 4, 5].map(decimals => coordinate_text(-300_000, scale, decimals))
    == ["-3", "-3.0", "-3.0000", "-3.00000"]
  expect [0, 2].map(decimals => coordinate_text(0, scale, decimals)) == ["0", "0.00"]
  expect coordinate_text(-1_000, scale, 2) == "-0.01"
}

test "each figure is written with its own axis's decimals, and reads back as itself" (
  digits: [Coordinate; 5],
  scales: Scales,
) {
  [mean_x, mean_y, spread_x, spread_y, correlation] = digits
  figures = Figures { mean_x, mean_y, spread_x, spread_y, correlation }
  (x, y) = (scales.x.places, scales.y.places)
  places: [Int; 5] = [x, y, x, y, 3]
  for i, text in named_figures(figures, scales).map(figure => figure.text) {
    decimals = text.cut('.').1 else ""
    expect text.replace(".", "").to_int() == digits[i] and decimals.size == places[i]
  }
}
