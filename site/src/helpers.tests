import ./cloud { Cloud }
import ./pasting { read_pairs }
import ./samples { samples }

pub fn sample_cloud(index: Int) -> Cloud {
  samples[index].cloud() else panic("a sample has figures")
}

pub fn cloud_of(text: Str) -> Cloud {
  dataset = read_pairs(text) catch _ { panic("a test's pairs can be read") }
  dataset.cloud() else panic("what was read has figures")
}
