// The result of coaxing, and an account of how it went.
import json { Json }
import ./cloud { Cloud, holds_still }
import ./doodle { Doodle }
import ./dots { Dot, Scales }
import ./figures { are_figures_of }
import ./fit { Fit }
import ./plane { Plane, points_of }

pub type Ending is Json = leaning | upright | stopped_early

pub data Picture {
  key id: Text,
  title: Text,
  made_at: Moment,
  scales: Scales,
  dots: List<Dot>,
  // This is the doodle after it was shifted and stretched.
  doodle: Doodle,
  ending: Ending,
}

pub Picture is Json { removed = ["fit"] }

// A picture that's ready to be shown. Its fit isn't saved, since then it could disagree with it.
pub type Exhibit { pub readonly picture: Picture, pub readonly cloud: Cloud, pub readonly fit: Fit }
  claim @cloud.dots == @picture.dots and @cloud.scales == @picture.scales
  claim @fit == Fit.of(points_of(@cloud), @picture.doodle)
  claim @fit.dot_count == @picture.dots.size

// Returns none if the picture doesn't belong in the gallery of `original`.
pub fn Picture.exhibit(self, original: Cloud) -> Exhibit? {
  claim (result is none) == (@cloud(original) is none)
  claim if result is some(exhibit) {
    identical(exhibit.picture, self) and holds_still(original, exhibit.cloud)
  }

  cloud = try @cloud(original)
  Exhibit { picture: self, cloud, fit: Fit.of(points_of(cloud), @doodle) }
}

// Why the fit isn't good, or none if it is.
pub fn Exhibit.excuse(self) -> Str? {
  claim (result is none) == (@fit.verdict() == :good)

  if @fit.verdict() == :good { return none }
  if @picture.ending == :stopped_early { return "The dots were stopped before they had settled." }
  doodle = @picture.doodle
  has_strays = @fit.has_strays()
  if not has_strays and are_too_few(@fit.dot_count, doodle) {
    return "There aren’t enough dots for so much line."
  }

  plane = Plane.of(@cloud)
  if plane.is_coarse() or doodle.strokes.flatten().any(point => plane.dot(point) is none) {
    return "The dots would need more digits. Paste shorter numbers."
  }

  blame_figures(has_strays, @picture.ending == :leaning)
}

// Whether this many dots would leave too much of the doodle bare, even with no figures to keep.
fn are_too_few(dot_count: Size, doodle: Doodle) -> Bool {
  Fit.of(doodle.even_spots(dot_count), doodle).verdict() != :good
}

table blame_figures(has_strays: Bool, did_lean: Bool) -> Str {
  true  | true  => "The red dots found no way onto the lines that kept the figures."
  true  | false => "The figures held the red dots back. Letting the doodle lean may help."
  false | true  => "The figures kept the dots away from part of the doodle."
  false | false => "The figures kept the dots away from part of the doodle. Letting it lean may help."
}

// The picture as a rearrangement of `original`, or none if it's of other data or has been damaged.
pub fn Picture.cloud(self, original: Cloud) -> Cloud? {
  claim if result is some(cloud) { cloud.dots == @dots and holds_still(original, cloud) }

  // The same dots on another grid are other numbers.
  claim (result is not none)
    == (@scales == original.scales
      and @dots.size == original.dots.size
      and are_figures_of(original.figures, @dots, @scales))

  if @scales == original.scales { original.rearranged(@dots) } else { none }
}
