// The chosen data's class sheet, and all that can be done to it.
import browser
import random
import ./binder
import ./handout { Handout }
import ./lineup { Entry, Lineup }
import ./panel { Panel, csv_of, panels_of, pictures_on, shared_reach }
import ./panel_plot { Axes }
import ./picture { Picture }
import ./plane { Plane }
import ./studio

pub var is_open = false

live key = binder.key_of(studio.dataset)
pub live lineup: Lineup? = if @is_open { binder.lineup_at(@key) } else { none }

live gallery: List<Entry> =
  [Entry.original] + studio.pictures.map(picture => Entry.picture(picture.id))

// Rounding is slow, so it's kept apart from the letters and from what's hidden.
live pictures: List<Picture> = if @lineup is some(lineup) {
  pictures_on(lineup, studio.pictures)
} else {
  []
}

live handout = Handout.of(studio.original, @pictures)

pub live panels: List<Panel> = if @lineup is some(lineup) {
  panels_of(lineup, @handout)
} else {
  []
}

pub live decimal_notes = @handout.notes(studio.dataset.x_name, studio.dataset.y_name)

pub live axes = Axes {
  x_name: studio.dataset.x_name,
  y_name: studio.dataset.y_name,
  plane: Plane.of(studio.original),
  reach: shared_reach(@panels),
}

pub live has_enough_panels = @panels.size >= 2
pub live is_guessing = @panels.any(panel => panel.contents is none)

// The first lineup is saved at once, so that a picture that's made later doesn't join it.
pub fn open() {
  if binder.lineup_at(@key) is none {
    binder.save(@key, Lineup.first(studio.pictures.map(picture => picture.id)))
  }

  @is_open = true
}

pub fn close() { @is_open = false }

task close_if_forgotten {
  run while @is_open and @lineup is none

  close()
}

fn change<R: Owned>(make_change: fn(edit Lineup) -> R) -> R {
  var next = @lineup else panic("only an open sheet has controls")
  answer = make_change(edit next)
  binder.save(@key, next)
  answer
}

// Returns false if the sheet is full.
pub fn tick(entry: Entry) -> Bool { change(it => it.tick(entry, @gallery)) }

pub fn untick(entry: Entry) { change(it => it.untick(entry, @gallery)) }

pub fn shuffle() {
  var rng = random.new(Random.bytes(8).load_le64(0))
  change(it => it.shuffle(@gallery, edit rng))
}

pub fn set_all_hidden(is_hidden: Bool) { change(it => it.set_all_hidden(is_hidden)) }
pub fn reveal_panel(panel: Panel) { change(it => it.reveal_at(panel.index)) }

pub fn download() {
  text = csv_of(@panels, studio.dataset.x_name, studio.dataset.y_name)
  Files.download(File([text], "{studio.dataset.title()}.csv"))
}
