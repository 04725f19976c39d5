// Which of the gallery's entries are on a class sheet, under which letters, and which are hidden.
import json { Json }
import random { Rng }

pub const max_panels = 12

pub type Entry is Json = original | picture(id: Text)
pub data Place is Json { entry: Entry, is_hidden: Bool }

// The first place is A, the second B, and so on. A deleted picture keeps its place, though it has
// no panel, until the letters are given afresh. So no other letter changes, and Undo returns it.
pub type Lineup { pub readonly places: List<Place> }
  claim @places.size <= max_panels
  // allow(slow-guard): there are at most twelve.
  claim every later in 0..@places.size {
    every earlier in 0..later { @places[earlier].entry != @places[later].entry }
  }

pub Lineup is Json

// What a sheet begins with. `picture_ids` are those of the gallery, oldest first.
pub fn Lineup.first(picture_ids: [Text]) -> Lineup {
  require every later in 0..picture_ids.size {
    every earlier in 0..later { picture_ids[earlier] != picture_ids[later] }
  }

  claim result.places.size == 1 + min(picture_ids.size, 11)
  claim result.places[0].entry == :original
  claim every back in 1..result.places.size {
    result.places[result.places.size - back].entry == :picture(picture_ids[picture_ids.size - back])
  }

  claim every place in result.places { not place.is_hidden }

  newest = picture_ids[max(picture_ids.size - (max_panels - 1), 0)..]
  var places: List<Place> = [Place { entry: :original, is_hidden: false }]
  places.extend(newest.map(id => Place { entry: :picture(id), is_hidden: false }))
  Lineup { places }
}

pub fn Lineup.has(self, entry: Entry) -> Bool { @places.any(place => place.entry == entry) }

// The places that have a panel.
pub fn Lineup.present(self, gallery: [Entry]) -> List<Place> {
  @places.filter(place => gallery.has(place.entry))
}

// Returns false if the sheet is full.
pub fn Lineup.tick(edit self, entry: Entry, gallery: [Entry]) -> Bool {
  spec before = old @present(gallery)
  claim result == (old @has(entry) or before.size < 12)
  claim if old @has(entry) or not result {
    identical(self, old self)
  } else {
    @places == before + [Place { entry, is_hidden: false }]
  }

  if @has(entry) { return true }
  var places = @present(gallery)
  if places.size >= max_panels { return false }
  places.push(Place { entry, is_hidden: false })
  @places = places
  true
}

pub fn Lineup.untick(edit self, entry: Entry, gallery: [Entry]) {
  claim @places == (old @places).filter(place => gallery.has(place.entry) and place.entry != entry)

  @places.retain(place => gallery.has(place.entry) and place.entry != entry)
}

pub fn Lineup.shuffle(edit self, gallery: [Entry], edit rng: Rng) {
  require @present(gallery).size >= 2
  claim is_permutation(@places, old @present(gallery))
  claim @places != old @present(gallery)

  before = @present(gallery)
  var places = before
  while places == before { rng.shuffle(edit places) }

  @places = places
}

pub fn Lineup.set_all_hidden(edit self, is_hidden: Bool) {
  claim @places == (old @places).map(place => Place { entry: place.entry, is_hidden })

  @places = @places.map(place => Place { ..place, is_hidden })
}

pub fn Lineup.reveal_at(edit self, index: Size) {
  require index < @places.size
  claim @places.size == old @places.size
  claim every i, place in old @places {
    @places[i] == Place { entry: place.entry, is_hidden: place.is_hidden and i != index }
  }

  @places[index].is_hidden = false
}
