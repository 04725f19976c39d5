import random
import ./cloud { Cloud }
import ./doodle { Doodle }
import ./pasting { read_pairs }
import ./picture { Ending, Exhibit, Picture }
import ./samples { samples }
import ./stage { Stage }
import ./stencils { Stencil }
import ./writing { decimal_text }

// These are in the order of the list of data, and the page opens on the first.
pub type Sample = sleep | cars | ice_cream | anscombe

pub fn sample_cloud(sample: Sample) -> Cloud {
  samples[Int(sample)].cloud() else panic("a sample has figures")
}

// The test is run once with each sample but Anscombe's eleven dots.
pub fn each_large_sample() -> Cloud { sample_cloud(each(Sample.sleep, :cars, :ice_cream)) }

pub fn cloud_of(text: Str) -> Cloud {
  dataset = read_pairs(text) catch _ { panic("a test's pairs can be read") }
  dataset.cloud() else panic("what was read has figures")
}

// Makes each row from two whole numbers below about a thousand, which look random and never change.
pub fn pairs_made_by(count: Int, row: fn(Int, Int) -> Text) -> Text {
  List.filled_by(count, i => row(37 * (i + 1) * (i + 1) % 1009, 389 * (i + 1) % 997)).join("\n")
}

pub fn test_pairs(count: Int = 150) -> Text {
  pairs_made_by(count, (a, b) => "{decimal_text(a * 103, 4)},{decimal_text(b * 507, 4)}")
}

// An oval of whole numbers, with roughly these spreads.
pub fn whole_pairs(count: Int, spread_x: F64, spread_y: F64, seed: Int = 0) -> Text {
  var rng = random.new(seed)
  List
    .filled_by(count, _ => {
      across = rng.normal()
      up = 0.5 * across + 0.87 * rng.normal()
      "{(50.0 + spread_x * across).round()},{(spread_y * up).round()}"
    })
    .join("\n")
}

// A picture of these dots just as they are, with no doodle.
pub fn picture_of(cloud: Cloud, id: Str = "1", title: Str = "Untitled") -> Picture {
  Picture {
    id,
    title,
    made_at: Moment.epoch(),
    scales: cloud.scales,
    dots: cloud.dots,
    doodle: Doodle {},
    ending: :leaning,
  }
}

pub fn coax_to_the_end(edit stage: Stage, drawn: Doodle, may_lean: Bool = true) -> Exhibit {
  stage.coax(drawn, may_lean)
  for _ in 0..300 {
    doodle = stage.advance(0.05) else continue
    ending: Ending = if may_lean { :leaning } else { :upright }
    return Picture { ..picture_of(stage.cloud), doodle, ending }.exhibit(stage.original)
      else panic("coaxing keeps the figures")
  }

  panic("coaxing takes under 15 seconds")
}

pub fn coaxed(original: Cloud, stencil: Stencil) -> Exhibit {
  var stage = Stage(original)
  coax_to_the_end(edit stage, stencil.doodle())
}
