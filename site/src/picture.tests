import ./helpers { sample_cloud }

test "a saved picture only counts if its dots still have the original's figures" {
  original = sample_cloud(3)
  var picture = Picture {
    id: "1",
    title: "Reversed",
    made_at: Moment.epoch(),
    scales: original.scales,
    dots: original.dots.reversed(),
    doodle: Doodle {},
    fit: Fit { dot_count: 11, dots_on_lines: 0, percent_covered: 0 },
    ending: :leaning,
  }

  expect picture.cloud(original)?.dots == picture.dots
  expect picture.cloud(sample_cloud(0)) is none
  picture.dots[0].x += 100_000
  expect picture.cloud(original) is none
}
