import random
import ./cloud { Cloud }
import ./dots { decimal_text }
import ./pasting { read_pairs }
import ./picture { Picture }
import ./samples { samples }
import ./stage { Stage }
import ./stencils { Stencil }

pub fn sample_cloud(index: Int) -> Cloud {
  samples[index].cloud() else panic("a sample has figures")
}

pub fn cloud_of(text: Str) -> Cloud {
  dataset = read_pairs(text) catch _ { panic("a test's pairs can be read") }
  dataset.cloud() else panic("what was read has figures")
}

// The ticket's test pairs are made from two whole numbers for each row.
pub fn pairs_made_by(count: Int, row: fn(Int, Int) -> Text) -> Text {
  List.filled_by(count, i => row(37 * (i + 1) * (i + 1) % 1009, 389 * (i + 1) % 997)).join("\n")
}

pub fn test_pairs(count: Int = 150) -> Text {
  pairs_made_by(count, (a, b) => "{decimal_text(a * 103, 4)},{decimal_text(b * 507, 4)}")
}

// An oval of whole numbers, with roughly these spreads.
pub fn whole_pairs(count: Int, spread_x: F64, spread_y: F64, seed: Int = 0) -> Text {
  var rng = random.new(seed)
  List
    .filled_by(count, _ => {
      across = rng.normal()
      up = 0.5 * across + 0.87 * rng.normal()
      "{(50.0 + spread_x * across).round()},{(spread_y * up).round()}"
    })
    .join("\n")
}

pub fn coaxed_picture(original: Cloud, stencil: Stencil) -> Picture {
  var stage = Stage(original)
  stage.coax(stencil.doodle(), true)
  loop {
    doodle = stage.advance(0.05) else continue
    return Picture {
      id: stencil.name,
      title: stencil.title,
      made_at: Moment.from_ms(Int(stencil)),
      scales: original.scales,
      dots: stage.cloud.dots,
      doodle,
      ending: :leaning,
    }
  }
}
