// Lines that someone has drawn, in the plot's coordinates.
import json { Json }
import math { tau }
import vectors { vec2 }
import ./plane { Point }

pub type Stroke = List<Point>
pub data Doodle is Json { strokes: List<Stroke> = [] }

pub fn ring(center: Point, radius: F64) -> Stroke {
  List.filled_by(49, i => {
    angle = tau * F64(i) / 48.0
    center + vec2(angle.cos(), angle.sin()) * radius
  })
}

pub fn Doodle.is_empty(self) -> Bool { @strokes.is_empty() }

pub fn Doodle.map(self, change: fn(Point) -> Point) -> Doodle {
  Doodle { strokes: @strokes.map(stroke => stroke.map(point => change(point))) }
}

// The doodle that's a `share` of the way to a reshaped copy of this one.
pub fn Doodle.mix(self, reshaped: Doodle, share: F64) -> Doodle {
  strokes = List.filled_by(@strokes.size, i => {
    List.filled_by(@strokes[i].size, j => @strokes[i][j].mix(reshaped.strokes[i][j], share))
  })

  Doodle { strokes }
}

type Segment { from: Point, to: Point }

fn Segment.length(self) -> F64 { (@to - @from).length() }
fn Segment.at(self, share: F64) -> Point { @from.mix(@to, share) }

fn Segment.distance_to(self, point: Point) -> F64 {
  along = @to - @from
  share = (point - @from).dot(along) / along.length_squared()
  (point - @at(share.clamp(0.0, 1.0))).length()
}

fn Doodle.segments(self) -> List<Segment> {
  var segments = List<Segment>()
  for stroke in @strokes {
    for i in 1..stroke.size {
      segment = Segment { from: stroke[i - 1], to: stroke[i] }
      if segment.length() > 0.0 { segments.push(segment) }
    }
  }

  segments
}

pub fn Doodle.length(self) -> F64 { @segments().sum(segment => segment.length()) }

// For each point, whether it's within `distance` of a line.
pub fn Doodle.touches(self, points: [Point], distance: F64) -> List<Bool> {
  // Each segment only looks at the points that are above or below it.
  order = List.filled_by(points.size, i => i).sorted_by(i => points[i].x)
  var are_touching = List.filled(points.size, false)
  for segment in @segments() {
    left = min(segment.from.x, segment.to.x) - distance
    right = max(segment.from.x, segment.to.x) + distance
    for i in order[order.partition_point(i => points[i].x < left)..] {
      if points[i].x > right { break }
      if segment.distance_to(points[i]) <= distance { are_touching[i] = true }
    }
  }

  are_touching
}

pub fn Doodle.even_spots(self, count: Size) -> List<Point> { @spots(count, _ => 1.0) }

// Spreads `count` spots along the lines, closer together where `density` is higher.
pub fn Doodle.spots(self, count: Size, density: fn(Point) -> F64) -> List<Point> {
  require @length() > 0.0

  // Long segments are cut up, so that the density can vary along them.
  longest = @length() / 200.0
  pieces = @segments().flat_map(segment => segment.cut_up(longest))
  weights = pieces.map(piece => piece.length() * density(piece.at(0.5)))
  spacing = weights.sum() / F64(count)

  var spots = List<Point>(), index = 0, passed = 0.0
  for i in 0..count {
    wanted = (F64(i) + 0.5) * spacing
    while passed + weights[index] < wanted {
      passed += weights[index]
      index += 1
    }

    spots.push(pieces[index].at((wanted - passed) / weights[index]))
  }

  spots
}

fn Segment.cut_up(self, longest: F64) -> List<Segment> {
  count = (@length() / longest).ceil().to_int_clamped(1, 200)
  List.filled_by(count, i => Segment {
    from: @at(F64(i) / F64(count)),
    to: @at(F64(i + 1) / F64(count)),
  })
}
