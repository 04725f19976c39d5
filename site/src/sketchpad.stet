// The doodle as it was drawn, and the stroke that's being drawn now. The pad lies over the plot,
// and extends `usual_reach` each way however wide the plot is, so a doodle stays put on the screen.
import json { Json }
import storage
import extra/undo
import ./doodle { Doodle, Stroke, ring }
import ./plane { Point, usual_reach }
import ./stencils { Stencil }

// A stroke that stays this near to its start is a tap, and leaves a ring of this size, for an eye.
const tap_radius = 0.06

// Smaller movements than this are a hand's tremor.
const least_movement = 0.025

// Only a ready-made sketch has a title.
pub data Sketch is Json { doodle: Doodle = Doodle {}, title: Text? = none }
  where is_on_pad(doodle) and (doodle.is_empty() or doodle.length() > 0.0)

// A tap at the edge leaves a ring that's partly beyond it.
fn is_on_pad(doodle: Doodle) -> Bool {
  doodle.strokes.flatten().all(point => point.max_abs_component() < usual_reach + 2.0 * tap_radius)
}

pub fn Sketch.of(stencil: Stencil) -> Sketch {
  Sketch { doodle: stencil.doodle(), title: stencil.title }
}

// `earlier` is what the stroke will be added to.
type Pen { pointer_id: Int, earlier: List<Stroke>, stroke: Stroke }

// Each open tab has its own sketch, and the one that was changed last is kept for the next visit.
live kept = storage.slot("sketch", Sketch.of(:dolphin))

pub var sketch = @kept.value
pub var history = undo.History<Sketch>.new(max_steps: 100)
var pen: Pen? = none

pub live lines = if @pen is some(pen) {
  Doodle { strokes: pen.earlier + [pen.stroke] }
} else {
  @sketch.doodle
}

task keep_sketch {
  restart on @sketch

  if @sketch != @kept.value { @kept.set(@sketch) }
}

pub fn replace_with(next: Sketch) {
  @pen = none
  @history.change(edit @sketch, it => it = copy next)
}

pub fn take_back() {
  @pen = none
  @history.undo(edit @sketch)
}

// A stroke replaces a ready-made sketch, and otherwise adds to what's there unless it
// `starts_afresh`. While one finger is drawing, the others are ignored.
pub fn put_pen_down(pointer_id: Int, point: Point, starts_afresh: Bool) {
  if @pen is some(pen) and pen.pointer_id != pointer_id { return }
  is_adding = not starts_afresh and @sketch.title is none
  @pen = Pen {
    pointer_id,
    earlier: if is_adding { @sketch.doodle.strokes } else { [] },
    stroke: [point],
  }
}

pub fn move_pen(pointer_id: Int, point: Point) {
  if edit @pen is some(pen) and pen.pointer_id == pointer_id {
    last = pen.stroke[pen.stroke.size - 1]
    if (point - last).length() >= least_movement { pen.stroke.push(point) }
  }
}

// Returns whether that finished a stroke.
pub fn lift_pen(pointer_id: Int) -> Bool {
  lifted = @pen else return false
  if lifted.pointer_id != pointer_id { return false }
  start = lifted.stroke[0]
  is_tap = lifted.stroke.all(point => (point - start).length() < tap_radius)
  stroke = if is_tap { ring(start, tap_radius) } else { lifted.stroke }
  replace_with(Sketch { doodle: Doodle { strokes: lifted.earlier + [stroke] } })
  true
}

pub fn cancel_stroke(pointer_id: Int) {
  if @pen?.pointer_id == pointer_id { @pen = none }
}
