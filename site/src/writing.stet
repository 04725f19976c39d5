// Writes figures and dots out, for the screen and for the files that are downloaded.
import csv
import ./dots { Coordinate, Dot, Scale, Scales }
import ./figures { Figures }
import ./file_decimals { FileDecimals, last_digit }

// Writes a count of hundredths, or of any other decimal place, as a number.
pub fn decimal_text(units: Int, places: Int) -> Text {
  if places == 0 { return "{units}" }
  digits = units.abs().zero_pad(places + 1)
  point = digits.size - places
  "{if units < 0 { "-" } else { "" }}{digits[..point]}.{digits[point..]}"
}

pub data NamedFigure { key name: Text, text: Text }

// The five figures, in the order in which they're displayed.
pub fn named_figures(figures: Figures, scales: Scales) -> List<NamedFigure> {
  [
    NamedFigure { name: "Mean of x", text: decimal_text(figures.mean_x, scales.x.places) },
    NamedFigure { name: "Mean of y", text: decimal_text(figures.mean_y, scales.y.places) },
    NamedFigure { name: "Spread of x", text: decimal_text(figures.spread_x, scales.x.places) },
    NamedFigure { name: "Spread of y", text: decimal_text(figures.spread_y, scales.y.places) },
    NamedFigure { name: "Correlation", text: decimal_text(figures.correlation, 3) },
  ]
}

// Writes a dot that has no more than these decimals with just that many.
pub fn dot_texts(dot: Dot, scales: Scales, decimals: FileDecimals) -> (Text, Text) {
  (coordinate_text(dot.x, scales.x, decimals.x), coordinate_text(dot.y, scales.y, decimals.y))
}

fn coordinate_text(number: Coordinate, scale: Scale, decimals: Int) -> Text {
  decimal_text(number / last_digit(scale, decimals), decimals)
}

// A CSV file that has a row for each dot.
pub type DotsFile { heading: Text, body: csv.Writer }

// Only the names need guarding, in case a spreadsheet would run one as a formula.
pub fn DotsFile.new(names: [Text]) -> DotsFile {
  var heading = csv.Writer.for_people(',')
  heading.write_row(names)
  DotsFile { heading: heading.take_text(), body: csv.Writer.for_programs(',') }
}

// If there's a `letter`, each row begins with it.
pub fn DotsFile.add(
  edit self,
  dots: [Dot],
  scales: Scales,
  decimals: FileDecimals,
  letter: Str? = none,
) {
  for dot in dots {
    (x, y) = dot_texts(dot, scales, decimals)
    if letter is some(first) { @body.write_row(["{first}", x, y]) } else { @body.write_row([x, y]) }
  }
}

pub fn DotsFile.text(take self) -> Text { @heading + @body.take_text() }
