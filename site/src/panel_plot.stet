// A panel's scatterplot. It's SVG, so that it's sharp on paper and takes the page's colors.
import vectors { vec2 }
import ./cloud { Cloud }
import ./panel { Contents }
import ./plane { Plane, Point, Tick, points_of }

// What the panels of a sheet have in common. `reach` is how far the plot extends from the means.
pub data Axes { x_name: Text, y_name: Text, plane: Plane, reach: F64 }

// The plot is a square of this side, and the other lengths here are in the same units.
const side = 100.0
const font_size = 6.0
const margin = 2.0

fn Axes.spot(self, point: Point) -> Point {
  vec2(@reach + point.x, @reach - point.y) * (side / (2.0 * @reach))
}

// No digit is wider than about two thirds of its font's size.
fn label_width(ticks: [Tick]) -> F64 {
  F64(ticks.map(tick => tick.label.size).max() else 0) * font_size * 0.65
}

// The ticks along the bottom that have room for their numbers.
fn Axes.numbered(self, ticks: [Tick]) -> List<Tick> {
  room = (label_width(ticks) + margin) * 2.0 * @reach / side
  var kept = List<Tick>()
  for tick in ticks {
    if kept.all(earlier => tick.position - earlier.position >= room) { kept.push(tick) }
  }

  kept
}

// Each dot is a very short line with round ends, so that thousands of them make one element.
fn Axes.path_of(self, cloud: Cloud) -> Text {
  spots = points_of(cloud).map(point => @spot(point))
  spots.map(spot => "M{spot.x.to_fixed(2)} {spot.y.to_fixed(2)}h.01").join("")
}

fn dot_width(count: Size) -> F64 { (30.0 / F64(count).sqrt()).clamp(1.1, 3.2) }

// With no `contents`, the axes are empty.
pub view PanelPlot(axes: Axes, contents: Contents?) {
  (across, up) = (axes.plane.x.ticks(axes.reach), axes.plane.y.ticks(axes.reach))
  overhang = max(label_width(across) / 2.0 - 0.08 * side, 0.0) + margin
  left = max(label_width(up) + margin, overhang)
  kind = if contents is none { "Empty axes" } else { "A scatterplot" }

  <div class="chart" role="img" aria-label="{kind} of {axes.y_name} by {axes.x_name}">
    <div class="y-title">"↑ {axes.y_name}"</div>
    <svg
      viewBox="{-left} -1 {left + side + overhang} {side + font_size + 2.0 * margin}"
      font-size={font_size}
    >
      for tick in across {
        x = axes.spot(vec2(tick.position, 0.0)).x
        <line x1={x} x2={x} y1="0" y2={side}/>
      }
      for tick in axes.numbered(across) {
        <text class="x-number" x={axes.spot(vec2(tick.position, 0.0)).x} y={side + font_size + 1.0}>
          {tick.label}
        </text>
      }
      for tick in up {
        y = axes.spot(vec2(0.0, tick.position)).y
        <line x1="0" x2={side} y1={y} y2={y}/>
        <text class="y-number" x={-margin} y={y}>{tick.label}</text>
      }
      <rect width={side} height={side}/>
      if contents is some(shown) {
        <path
          class="dots"
          d={axes.path_of(shown.cloud)}
          stroke-width={dot_width(shown.cloud.dots.size)}
        />
      }
    </svg>
    <div class="x-title">"{axes.x_name} →"</div>
  </div>
}
