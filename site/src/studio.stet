// What's on the plot, and all that can be done to it.
import page
import ./doodle { Doodle }
import ./fit { Fit }
import ./picture { Ending, Picture }
import ./plane { Point, points_of }
import ./samples { samples }
import ./sketchpad { Sketch }
import ./stage { Stage }

pub type Subject = sketch | picture(Picture)

pub var dataset = samples[0]
pub var stage = Stage(samples[0].cloud() else panic("a sample can be plotted"))
pub var subject = Subject.sketch
pub var may_lean = true

pub live cloud = @stage.cloud
pub live is_moving = @stage.activity is not :resting
pub live is_coaxing = @stage.activity is :tailoring(_, _, _) | :creeping(_, _)

task animate {
  run while @is_moving

  var last_frame = await Window.next_frame()
  loop {
    now = await Window.next_frame()

    // After a slow frame, or while the tab was hidden, the dots don't rush to catch up.
    seconds = min(now - last_frame, 50.0) / 1000.0
    last_frame = now
    if @stage.advance(seconds) is some(doodle) {
      finish(doodle, if @may_lean { :leaning } else { :upright })
    }
  }
}

pub fn coax() {
  if sketchpad.sketch.doodle.is_empty() { return }
  @subject = :sketch
  @stage.coax(sketchpad.sketch.doodle, @may_lean)
  Window.scroll_into_view("stage")
}

pub fn coax_into(sketch: Sketch) {
  sketchpad.replace_with(sketch)
  coax()
}

pub fn stop_early() {
  :creeping(doodle, _) = @stage.activity else return
  finish(doodle, :stopped_early)
  @stage.stop()
}

fn finish(doodle: Doodle, ending: Ending) {
  picture = Picture {
    id: page.uuid(),
    title: sketchpad.sketch.title else "My doodle",
    made_at: Clock.now(),
    scales: @cloud.scales,
    dots: @cloud.dots,
    doodle,
    fit: Fit.of(points_of(@cloud), doodle),
    ending,
  }

  @subject = :picture(picture)
}

// Stops the dots where they are, and lays the doodle over them as it was drawn.
pub fn show_sketch() {
  @stage.stop()
  @subject = :sketch
}

pub fn allow_leaning(is_allowed: Bool) {
  @may_lean = is_allowed
  if @is_coaxing { coax() } else { show_sketch() }
}

pub fn erase() {
  sketchpad.replace_with(Sketch {})
  show_sketch()
}

pub fn undo() {
  sketchpad.take_back()
  show_sketch()
}

// A stray touch mustn't throw away the coaxing that's under way.
pub fn begin_stroke(pointer_id: Int, point: Point) {
  if @is_coaxing { return }
  sketchpad.put_pen_down(pointer_id, point, starts_afresh: @subject is not :sketch)
  show_sketch()
}

pub fn end_stroke(pointer_id: Int) {
  if sketchpad.lift_pen(pointer_id) { show_sketch() }
}
