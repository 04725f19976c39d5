import vectors { vec2 }
import ./helpers { cloud_of, coax_to_the_end, each_large_sample, sample_cloud }
import ./stencils { Stencil }

test "every stencil is a good fit for every large sample" {
  var stage = Stage(each_large_sample())
  for stencil in Stencil.all {
    expect coax_to_the_end(edit stage, stencil.doodle()).fit.verdict() == :good
  }
}

test "eighty dots are enough for a dolphin" {
  var stage = Stage(cloud_of(List.filled_by(80, i => "{i % 10},{i / 10}").join("\n")))
  expect coax_to_the_end(edit stage, Stencil.dolphin.doodle()).fit.percent_covered >= 98
}

test "a spreadsheet's random fractions become a dolphin" {
  fractions = List.filled_by(300, i => "{F64(i * 37 % 101) / 101.0},{F64(i * i % 89) / 89.0}")
  var stage = Stage(cloud_of(fractions.join("\n")))
  expect coax_to_the_end(edit stage, Stencil.dolphin.doodle()).fit.verdict() == :good
}

test "an upright target can't have a strong correlation, and its fit says so" {
  var stage = Stage(sample_cloud(:ice_cream))
  fit = coax_to_the_end(edit stage, Stencil.target.doodle(), may_lean: false).fit
  expect fit.verdict() == :poor and fit.has_strays()
}

test "dots that have to stay in a line aren't said to fit any stencil" (stencil: Stencil) {
  var stage = Stage(cloud_of(List.filled_by(150, i => "{i},{2 * i}").join("\n")))
  expect coax_to_the_end(edit stage, stencil.doodle()).fit.verdict() == :poor
}

test "the doodle moves first, and the dots wait for it" {
  var stage = Stage(sample_cloud(:sleep))
  drawn = Stencil.star.doodle()
  stage.coax(drawn, true)
  expect stage.doodle() == drawn
  _ = stage.advance(1.0)
  expect stage.doodle() != drawn and stage.cloud == stage.original
}

test "a morph keeps the figures in every frame, and ends on its target without a jump" {
  var stage = Stage(sample_cloud(each(:sleep, :anscombe)))
  _ = coax_to_the_end(edit stage, Stencil.star.doodle())
  original = copy stage.original
  stage.morph_to(original)
  var last_points = points_of(stage.cloud)
  while stage.activity is not :resting {
    last_points = points_of(stage.cloud)
    expect stage.advance(1.0 / 60.0) is none
    expect original.rearranged(stage.cloud.dots) is not none
  }

  expect stage.cloud == original
  expect points_of(original).all(end => last_points.any(last => (end - last).length() < 0.02))
}

test "a thin cloud of a few dots, most of them in one place, doesn't take too long" {
  var stage = Stage(cloud_of("0,0\n1,0\n1,1\n2,-5\n2,-4\n" + "2,-5\n".repeat(6)))
  wedge = Doodle { strokes: [[vec2(1.24, 1.14), vec2(-2.06, -0.7), vec2(-0.6, 1.84)]] }

  // The wedge rises and the data falls steeply, which is more than leaning is allowed to make up.
  expect coax_to_the_end(edit stage, wedge).fit.has_strays()
}

test "dots that are nearly in a line don't creep for ever" {
  var stage = Stage(cloud_of("0,0\n1,0\n1,1\n-10,-9"))
  sliver = Doodle { strokes: [[vec2(0.0, -0.02), vec2(0.02, 0.06), vec2(0.0, 0.0)]] }
  expect coax_to_the_end(edit stage, sliver).fit.verdict() == :poor
}

// Lets the dots creep or morph until they rest, and returns how long that took.
fn seconds_to_rest(edit stage: Stage) -> F64 {
  for frames in 0..1_000 {
    if stage.activity is :resting { return F64(frames) / 60.0 }
    _ = stage.advance(1.0 / 60.0)
  }

  panic("the dots never came to rest")
}

test "dots stop at once if they've arrived, and in ten seconds anyway" {
  sliver = Doodle { strokes: [[vec2(0.0, -0.02), vec2(0.02, 0.06), vec2(0.0, 0.0)]] }
  var stage = Stage(cloud_of("0,0\n1,0\n1,1\n-10,-9"))
  stage.morph_to(copy stage.original)
  expect seconds_to_rest(edit stage) < 0.02
  stage.coax(sliver, true)
  _ = stage.advance(1.2)
  expect seconds_to_rest(edit stage).is_near(10.0, 0.05)
}

test "any scribble over any data comes to rest" (
  pairs: List<(i8, i8)>,
  corners: List<(i8, i8)>,
  may_lean: Bool,
) {
  var stage = Stage(cloud_of("0,0\n1,0\n1,1\n" + pairs.map(((x, y)) => "{x},{y}").join("\n")))
  scribble = Doodle { strokes: [corners.map(((x, y)) => vec2(F64(x), F64(y)) / 50.0)] }
  if scribble.length() == 0.0 { return }
  _ = coax_to_the_end(edit stage, scribble, may_lean)
  expect stage.original.rearranged(stage.cloud.dots) is not none
}
