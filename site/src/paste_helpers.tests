import ./dataset { Dataset }
import ./pasting { Problem, read_pairs }

// The dots that a paste gives, each as Numbers lists it.
pub fn pairs(text: Str) -> List<Text> fails Problem {
  dataset = read_pairs(text)
  dataset.dots.map(dot => {
    "{dataset.scales.x.coordinate_text(dot.x)} {dataset.scales.y.coordinate_text(dot.y)}"
  })
}

pub fn numbers_in(dataset: Dataset) -> List<(F64, F64)> {
  dataset.dots.map(dot => (dataset.scales.x.value(dot.x), dataset.scales.y.value(dot.y)))
}
