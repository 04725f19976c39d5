// Keeps count of a fit's two measures while a search moves one dot at a time, and tells it how far
// they are from standing for the saved picture's.
import ./doodle { Doodle }
import ./fit {
  Fit, covering_distance, good_percent, kept_percent, on_line_distance, rough_percent,
  spots_per_percent, spots_to_cover,
}
import ./plane { Point }

// What a dot adds to a fit. `spots` numbers the doodle's spots that it covers.
pub data Footprint { is_on_line: Bool, spots: List<Size> }

pub fn footprints(points: [Point], doodle: Doodle) -> List<Footprint> {
  are_on_lines = doodle.touches(points, on_line_distance)

  // Each point only looks at the spots above or below it.
  across = spots_to_cover(doodle).sorted_by(spot => spot.x)
  List.filled_by(points.size, i => {
    var spots = List<Size>()
    for number in across.partition_point(
      spot => spot.x < points[i].x - covering_distance
    )..across.size {
      if across[number].x > points[i].x + covering_distance { break }
      if (points[i] - across[number]).length() <= covering_distance { spots.push(number) }
    }

    Footprint { is_on_line: are_on_lines[i], spots }
  })
}

pub type Tally { dots_on_lines: Int, pub readonly spots_covered: Int, dots_near_spot: List<Int> }

pub fn Tally.new() -> Tally {
  Tally {
    dots_on_lines: 0,
    spots_covered: 0,
    dots_near_spot: List.filled(100 * spots_per_percent, 0),
  }
}

pub fn Tally.add(edit self, footprint: Footprint) {
  if footprint.is_on_line { @dots_on_lines += 1 }
  for spot in footprint.spots {
    if @dots_near_spot[spot] == 0 { @spots_covered += 1 }
    @dots_near_spot[spot] += 1
  }
}

pub fn Tally.swap(edit self, gone: Footprint, added: Footprint) {
  @add(added)
  if gone.is_on_line { @dots_on_lines -= 1 }
  for spot in gone.spots {
    @dots_near_spot[spot] -= 1
    if @dots_near_spot[spot] == 0 { @spots_covered -= 1 }
  }
}

// A tally has to reach both of the least counts. If it reached both of the kinder ones, it would
// have a kinder verdict than the picture.
pub type Goal { least_dots: Int, least_spots: Int, kinder_dots: Int, kinder_spots: Int }

// No verdict is kinder than a good one, so that takes more than any tally can have.
const unreachable_percent = 101

pub fn Goal.of(saved: Fit) -> Goal {
  (least_percent, kinder_percent) = match saved.verdict() {
    :good => (good_percent, unreachable_percent)
    :rough => (rough_percent, good_percent)
    :poor => (0, rough_percent)
  }

  Goal {
    least_dots: max(least_percent * saved.dot_count, kept_percent * saved.dots_on_lines)
      .ceil_div(100),
    least_spots: max(least_percent, (kept_percent * saved.percent_covered).ceil_div(100))
      * spots_per_percent,
    kinder_dots: (kinder_percent * saved.dot_count).ceil_div(100),
    kinder_spots: kinder_percent * spots_per_percent,
  }
}

// How far a tally is from the goal, in dots. A spot counts as half of one.
pub fn Goal.miss(self, tally: Tally) -> F64 {
  (dots, spots) = (tally.dots_on_lines, tally.spots_covered)
  too_few = 2 * max(@least_dots - dots, 0) + max(@least_spots - spots, 0)
  too_many = min(2 * max(dots + 1 - @kinder_dots, 0), max(spots + 1 - @kinder_spots, 0))
  F64(too_few + too_many) / 2.0
}

pub fn Goal.has_enough(self, dots_on_lines: Int, spots_covered: Int) -> Bool {
  dots_on_lines >= @least_dots and spots_covered >= @least_spots
}
