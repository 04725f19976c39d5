// What's on the plot, and all that can be done to it.
import page
import widgets/toasts
import ./album
import ./dataset { Dataset }
import ./doodle { Doodle }
import ./library
import ./picture { Ending, Exhibit, Picture }
import ./plane { Point, points_of, reach_for, usual_reach }
import ./sketchpad { Sketch }
import ./stage { Stage }
import ./titles { unused_title }

pub type Subject = sketch | original | picture(Exhibit)

pub var dataset = library.last_chosen()
pub live original = @dataset.cloud() else panic("the library has only data that can be plotted")
pub live pictures = album.pictures_of(@original)

pub var stage = Stage(@original)
var picked = Subject.sketch
pub var may_lean = true
pub var is_touring = false

// A picture may have been renamed since it was picked, here or in another tab.
pub live subject: Subject = if @picked is :picture(shown)
    and @pictures.first_where(picture => picture.id == shown.picture.id) is some(saved)
    and saved != shown.picture {
  subject_for(saved)
} else {
  @picked
}

pub live cloud = @stage.cloud
pub live shown_id: Text? = if @subject is :picture(shown) { shown.picture.id } else { none }
pub live is_moving = @stage.activity is not :resting
pub live is_coaxing = @stage.activity is :tailoring(_, _, _) | :creeping(_, _)

// The dots on the plot are of the data that's chosen, and a report is about those very dots.
tested claim @stage.original == @original
tested claim if @subject is :picture(shown) and not @is_moving { @cloud == shown.cloud }

// The picture that's shown is the one in the gallery, and not a copy that's out of date.
tested claim if @subject is :picture(shown) {
  @pictures.all(saved => saved.id != shown.picture.id or saved == shown.picture)
}

task animate {
  run while @is_moving

  var last_frame = await Window.next_frame()
  loop {
    now = await Window.next_frame()

    // After a slow frame, or while the tab was hidden, the dots don't rush to catch up.
    seconds = min(now - last_frame, 50.0) / 1000.0
    last_frame = now
    if @stage.advance(seconds) is some(doodle) {
      finish(doodle, if @may_lean { :leaning } else { :upright })
    }
  }
}

pub fn open(next: Dataset) {
  library.choose(next)
  @dataset = next
  @stage = Stage(@original)
  show_sketch()
}

pub fn forget(unwanted: Dataset) {
  library.forget(unwanted)
  if unwanted == @dataset { open(library.datasets[0]) }
}

// Where a doodle on the sketchpad lies in the plot's coordinates.
pub fn laid_over_dots(doodle: Doodle) -> Doodle {
  zoom = reach_for(points_of(@cloud)) / usual_reach
  doodle.map(point => point * zoom)
}

pub fn coax() {
  if sketchpad.sketch.doodle.is_empty() { return }
  show_sketch()
  @stage.coax(laid_over_dots(sketchpad.sketch.doodle), @may_lean)
  Window.scroll_into_view("stage")
}

pub fn coax_into(sketch: Sketch) {
  sketchpad.replace_with(sketch)
  coax()
}

pub fn stop_early() {
  :creeping(doodle, _) = @stage.activity else return
  finish(doodle, :stopped_early)
  @stage.stop()
}

fn finish(doodle: Doodle, ending: Ending) {
  picture = Picture {
    id: page.uuid(),
    title: unused_title(
      sketchpad.sketch.title else "My doodle",
      title => @pictures.any(other => other.title == title),
    ),
    made_at: Clock.now(),
    scales: @cloud.scales,
    dots: @cloud.dots,
    doodle,
    ending,
  }

  save(picture, @dataset)
  @picked = subject_for(picture)
}

fn save(picture: Picture, source: Dataset) {
  library.keep(source)
  album.save(picture)
}

fn subject_for(picture: Picture) -> Subject {
  :picture(
    picture.exhibit(@original) else panic("it was made from this data, or is in its gallery")
  )
}

// Stops the dots where they are, and lays the doodle over them as it was drawn.
pub fn show_sketch() {
  @is_touring = false
  @stage.stop()
  @picked = :sketch
}

pub fn allow_leaning(is_allowed: Bool) {
  @may_lean = is_allowed
  if @is_coaxing { coax() } else { show_sketch() }
}

pub fn erase() {
  sketchpad.replace_with(Sketch {})
  show_sketch()
}

pub fn undo() {
  sketchpad.take_back()
  show_sketch()
}

// A stray touch mustn't throw away the coaxing that's under way.
pub fn begin_stroke(pointer_id: Int, point: Point) {
  if @is_coaxing { return }
  sketchpad.put_pen_down(pointer_id, point, starts_afresh: @subject is not :sketch)
  show_sketch()
}

pub fn end_stroke(pointer_id: Int) {
  if sketchpad.lift_pen(pointer_id) { show_sketch() }
}

pub fn visit(destination: Subject) {
  @is_touring = false
  morph_to(destination)
  Window.scroll_into_view("stage")
}

fn morph_to(destination: Subject) {
  @picked = destination
  @stage.morph_to(if destination is :picture(exhibit) { exhibit.cloud } else { @original })
}

pub fn toggle_tour() {
  @is_touring = not @is_touring
  if @is_touring { Window.scroll_into_view("stage") }
}

task tour {
  run while @is_touring

  while not @pictures.is_empty() {
    position = @pictures.find_where(picture => picture.id == @shown_id)
    next = if position is some(index) { index + 1 } else { 0 }
    morph_to(if @pictures.get(next) is some(picture) { subject_for(picture) } else { :original })
    await until not @is_moving
    await sleep(1.2s)
  }

  @is_touring = false
}

pub fn rename(picture: Picture, title: Str) { save(Picture { ..picture, title }, @dataset) }

pub action delete(picture: Picture) {
  overlap if running

  source = copy @dataset
  album.remove(picture)
  visit(:original)
  if await toasts.show_with_button("Deleted “{picture.title}”", "Undo") { save(picture, source) }
}
