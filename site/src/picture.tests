import ./helpers { cloud_of, sample_cloud }

fn picture_of(cloud: Cloud) -> Picture {
  Picture {
    id: "1",
    title: "Reversed",
    made_at: Moment.epoch(),
    scales: cloud.scales,
    dots: cloud.dots.reversed(),
    doodle: Doodle {},
    fit: Fit { dot_count: 11, dots_on_lines: 0, percent_covered: 0 },
    ending: :leaning,
  }
}

test "a saved picture only counts if its dots still have the original's figures" {
  original = sample_cloud(3)
  var picture = picture_of(original)
  expect picture.cloud(original)?.dots == picture.dots
  expect picture.cloud(sample_cloud(0)) is none
  picture.dots[0].x += 100_000
  expect picture.cloud(original) is none
}

test "a picture of data in other units doesn't count, though it has the same digits" {
  original = cloud_of("1,5\n2,1\n4,3")
  tenfold_smaller = cloud_of(each("0.1,5\n0.2,1\n0.4,3", "1,0.5\n2,0.1\n4,0.3"))
  expect tenfold_smaller.dots == original.dots and tenfold_smaller.figures == original.figures
  expect picture_of(tenfold_smaller).cloud(original) is none
}
