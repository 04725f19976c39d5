import ./dataset { Dataset }
import ./file_decimals { FileDecimals }
import ./paste_problem { Problem }
import ./pasting { read_pairs }
import ./writing { dot_texts }

// The dots that a paste gives, each as Numbers lists it.
pub fn pairs(text: Str) -> List<Text> fails Problem {
  dataset = read_pairs(text)
  dataset.dots.map(dot => {
    (x, y) = dot_texts(dot, dataset.scales, FileDecimals.of_grid(dataset.scales))
    "{x} {y}"
  })
}

pub fn numbers_in(dataset: Dataset) -> List<(F64, F64)> {
  dataset.dots.map(dot => (dataset.scales.x.value(dot.x), dataset.scales.y.value(dot.y)))
}

// How a spreadsheet writes its rows in one part of the world.
pub data Style { separator: Str, decimal_mark: Str, thousands_mark: Str = "" }

pub const styles = [
  Style { separator: "\t", decimal_mark: "." },
  Style { separator: "\t", decimal_mark: ".", thousands_mark: "," },
  Style { separator: "\t", decimal_mark: "," },
  Style { separator: "\t", decimal_mark: ",", thousands_mark: "." },
  Style { separator: ";", decimal_mark: "," },
  Style { separator: ";", decimal_mark: ",", thousands_mark: "." },
  Style { separator: ",", decimal_mark: "." },
  Style { separator: " ", decimal_mark: "." },
]

pub fn Style.cell(self, thousandths: Int) -> Text {
  sign = if thousandths < 0 { "-" } else { "" }
  whole = (thousandths.abs() / 1000).with_commas().replace(",", @thousands_mark)
  if thousandths % 1000 == 0 { return sign + whole }
  "{sign}{whole}{@decimal_mark}{(thousandths.abs() % 1000).zero_pad(3)}"
}

pub fn Style.line(self, x: Int, y: Int) -> Text { "{@cell(x)}{@separator}{@cell(y)}" }
