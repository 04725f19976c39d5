import json { Json }
import ./cloud { Cloud }
import ./dots { Dot, Scales, max_dots, min_dots }
import ./figures { Figures, are_figures_of }
import ./titles { unused_title }

// Pairs of numbers as they were given, before any coaxing.
pub data Dataset is Json { x_name: Text, y_name: Text, scales: Scales, dots: List<Dot> }

pub fn Dataset.title(self) -> Text { "{@y_name} by {@x_name}" }

// What the list of data calls each set.
pub fn entries_for(datasets: [Dataset]) -> List<Text> {
  claim result.size == datasets.size
  claim every later in 0..result.size {
    every earlier in 0..later { result[earlier] != result[later] }
  }

  var entries = List<Text>()
  for dataset in datasets {
    // A browser shows a run of spaces as one, so titles can't be told apart by those.
    shown = dataset.title().words().list().join(" ")
    count = " ({dataset.dots.size})"
    entries.push(unused_title(shown, title => entries.has(title + count)) + count)
  }

  entries
}

// Returns none unless the dots can be plotted, which takes a spread that shows on each axis.
pub fn Dataset.cloud(self) -> Cloud? {
  claim if result is some(cloud) { cloud.dots == @dots and cloud.scales == @scales }

  // Unless each step is a power of ten, the figures aren't those of the dots as they're written.
  spec is_decimal = @scales.x.is_decimal() and @scales.y.is_decimal()
  claim if result is not none { is_decimal }

  // The plot divides by the spreads.
  claim if result is some(cloud) { cloud.figures.spread_x > 0 and cloud.figures.spread_y > 0 }

  // Nothing else is turned away.
  claim every figures: Figures {
    can_be_plotted = is_decimal
      and min_dots <= @dots.size <= max_dots
      and figures.spread_x > 0
      and figures.spread_y > 0
    if can_be_plotted and are_figures_of(figures, @dots, @scales) { result?.figures == figures }
  }

  if not (@scales.x.is_decimal() and @scales.y.is_decimal()) { return none }
  cloud = try Cloud.of(@dots, @scales)
  if cloud.figures.spread_x > 0 and cloud.figures.spread_y > 0 { cloud } else { none }
}
