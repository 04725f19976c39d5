import ./cloud { Cloud }
import ./dots { decimal_text }
import ./pasting { read_pairs }
import ./samples { samples }

pub fn sample_cloud(index: Int) -> Cloud {
  samples[index].cloud() else panic("a sample has figures")
}

pub fn cloud_of(text: Str) -> Cloud {
  dataset = read_pairs(text) catch _ { panic("a test's pairs can be read") }
  dataset.cloud() else panic("what was read has figures")
}

// The whole numbers from which the ticket's test pairs are made.
pub fn test_seeds(count: Int = 150) -> List<(Int, Int)> {
  List.filled_by(count, i => (37 * (i + 1) * (i + 1) % 1009, 389 * (i + 1) % 997))
}

pub fn test_pairs(count: Int = 150) -> Text {
  test_seeds(count)
    .map(((a, b)) => "{decimal_text(a * 103, 4)},{decimal_text(b * 507, 4)}")
    .join("\n")
}
