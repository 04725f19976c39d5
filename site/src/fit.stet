// Judges how well dots fit a doodle. It goes only by where they are, and not by where they were
// meant to go.
import ./doodle { Doodle }
import ./plane { Point }

// In spreads, how near to a line a dot has to be to count as on it, and how far from itself it
// covers one.
pub const on_line_distance = 0.06
pub const covering_distance = 0.12

type Percent = Int where 0 <= it <= 100

// Both measures are needed. A few dots can all be on the lines and show nothing, and a blob can
// cover every line and show nothing either.
// Other files can only get one by measuring.
pub type Fit {
  pub readonly dot_count: Size,
  pub readonly dots_on_lines: Size,
  pub readonly percent_covered: Percent,
}
  claim @dot_count >= 1 and @dots_on_lines <= @dot_count

pub table Verdict | title: Str {
  good            | "Good fit"
  rough           | "Rough fit"
  poor            | "Poor fit"
}

pub fn Fit.of(points: [Point], doodle: Doodle) -> Fit {
  require points.size >= 1
  claim result.dot_count == points.size

  // A whole gallery is measured as it opens, so each spot only looks at the dots above or below it.
  across = points.sorted_by(point => point.x)
  covered = spots_to_cover(doodle).count(spot => {
    from = across.partition_point(point => point.x < spot.x - covering_distance)
    to = across.partition_point(point => point.x <= spot.x + covering_distance)
    across[from..to].any(point => (point - spot).length() <= covering_distance)
  })

  Fit {
    dot_count: points.size,
    dots_on_lines: doodle.touches(points, on_line_distance).count(is_on => is_on),
    percent_covered: covered / spots_per_percent,
  }
}

pub const spots_per_percent = 4

// A saved doodle may have been damaged, and have no lines.
pub fn spots_to_cover(doodle: Doodle) -> List<Point> {
  if doodle.length() > 0.0 { doodle.even_spots(100 * spots_per_percent) } else { [] }
}

pub const good_percent = 90
pub const rough_percent = 70

pub fn Fit.verdict(self) -> Verdict {
  claim (result == :good) == (10 * @dots_on_lines >= 9 * @dot_count and @percent_covered >= 90)
  claim (result == :poor) == (10 * @dots_on_lines < 7 * @dot_count or @percent_covered < 70)

  // Nobody is told that a picture has come out when most of its dots are astray.
  claim if 2 * @dots_on_lines <= @dot_count { result == :poor }

  if @reaches(good_percent) { :good } else if @reaches(rough_percent) { :rough } else { :poor }
}

// Taking dots off the lines, or leaving more of the lines bare, never earns a kinder verdict.
pub proof fn worse_is_never_praised(fit: Fit, worse: Fit) {
  require worse.dot_count == fit.dot_count
  require worse.dots_on_lines <= fit.dots_on_lines, worse.percent_covered <= fit.percent_covered
  claim Int(worse.verdict()) >= Int(fit.verdict())
}

// How much of each measure a picture has to keep when its dots are rounded.
pub const kept_percent = 90

// The verdict alone wouldn't do, since a poor one can't get worse.
pub fn Fit.can_stand_for(self, saved: Fit) -> Bool {
  @verdict() == saved.verdict()
    and 100 * @dots_on_lines >= kept_percent * saved.dots_on_lines
    and 100 * @percent_covered >= kept_percent * saved.percent_covered
}

fn Fit.reaches(self, percent: Percent) -> Bool {
  @has_on_lines(percent) and @percent_covered >= percent
}

fn Fit.has_on_lines(self, percent: Percent) -> Bool { 100 * @dots_on_lines >= percent * @dot_count }

// Whether too many dots are off the lines for the fit to be good.
pub fn Fit.has_strays(self) -> Bool {
  claim result == (10 * @dots_on_lines < 9 * @dot_count)

  not @has_on_lines(good_percent)
}
