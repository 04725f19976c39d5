// The scatterplot, with the five figures above it.
import browser
import vectors { vec2 }
import ./doodle { Doodle }
import ./fit { on_line_distance }
import ./painter { Painter }
import ./plane { Plane, Point, points_of, reach_for, usual_reach }
import ./sketchpad
import ./studio
import ./writing { named_figures }

live plane = Plane.of(studio.cloud)
live points = points_of(studio.cloud)

// The lines that are shown with the dots.
type Overlay = nothing | sketch(Doodle) | goal(Doodle) | result(Doodle)

live overlay: Overlay = match (studio.stage.doodle(), studio.subject) {
  (some(doodle), _) => :goal(doodle)
  (none, :sketch) => :sketch(studio.laid_over_dots(sketchpad.lines))
  (none, :picture(shown)) if not studio.is_moving => :result(shown.picture.doodle)
  else => :nothing
}

// A sketch is sized to suit the dots, so it doesn't widen the plot.
live reach = match @overlay {
  :goal(doodle) | :result(doodle) => reach_for(@points + doodle.strokes.flatten())
  :nothing | :sketch(_) => reach_for(@points)
}

fn paint(canvas: HTMLCanvasElement) {
  painter = Painter.wiping(canvas, @reach) else return
  painter.grid(@plane)
  painter.summary(@plane.correlation)
  match @overlay {
    :nothing => painter.dots(@points, _ => false)
    :sketch(doodle) => {
      painter.dots(@points, _ => false)
      painter.doodle(doodle, 1.0)
    }
    :goal(doodle) => {
      painter.doodle(doodle, 0.85)
      painter.dots(@points, _ => false)
    }
    :result(doodle) => {
      are_on_lines = doodle.touches(@points, on_line_distance)
      painter.doodle(doodle, 0.35)
      painter.dots(@points, index => not are_on_lines[index])
    }
  }
}

// Where the pointer is on the sketchpad. A stroke that leaves the plot runs along its edge.
fn point_under(event: PointerEvent) -> Point {
  from_center = vec2(2.0 * event.x / event.width - 1.0, 1.0 - 2.0 * event.y / event.height)
  from_center.map(share => share.clamp(-1.0, 1.0)) * usual_reach
}

// How far along the plot a position is, from its left or its bottom.
fn percent_along(position: F64) -> F64 { 50.0 + 50.0 * position / @reach }

pub view Plot() {
  task repaint {
    restart on @points, @overlay

    await next_draw()
    paint(document.element("canvas#plot"))
  }

  <section id="stage" class="plot" aria-label="Plot">
    <dl class="figures">
      for figure in named_figures(studio.cloud.figures, studio.cloud.scales) {
        <div><dt>{figure.name}</dt><dd>{figure.text}</dd></div>
      }
    </dl>
    <div class="sea">
      <canvas
        id="plot"
        width="1200"
        height="1200"
        role="img"
        aria-label="A scatterplot of {@points.size} dots"
        on.pointerdown={if event.button == 0 { studio.begin_stroke(event.id, point_under(event)) }}
        on.pointermove={sketchpad.move_pen(event.id, point_under(event))}
        on.pointerup={studio.end_stroke(event.id)}
        on.pointercancel={sketchpad.cancel_stroke(event.id)}
      ></canvas>
      <AxisLabels/>
    </div>
  </section>
}

view AxisLabels() {
  <div class="labels" aria-hidden="true">
    for tick in @plane.x.ticks(@reach) {
      <span class="x-tick" style.left="{percent_along(tick.position)}%">{tick.label}</span>
    }
    for tick in @plane.y.ticks(@reach) {
      <span class="y-tick" style.bottom="{percent_along(tick.position)}%">{tick.label}</span>
    }
    <span class="x-name">"{studio.dataset.x_name} →"</span>
    <span class="y-name">"↑ {studio.dataset.y_name}"</span>
    if @overlay is :sketch(lines) and lines.is_empty() {
      <span class="invitation">"Draw here"</span>
    }
    <span class="dot-count">"{@points.size.with_commas()} dots"</span>
  </div>
}
