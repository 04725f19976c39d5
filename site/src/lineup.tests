import random

fn ids(count: Int) -> List<Text> { List.filled_by(count, i => "{i + 1}") }

fn gallery_of(picture_ids: [Text]) -> List<Entry> {
  var gallery: List<Entry> = [:original]
  for id in picture_ids { gallery.push(:picture(id)) }

  gallery
}

fn order(lineup: Lineup) -> Text {
  lineup.places.map(place => if place.entry is :picture(id) { "{id}" } else { "O" }).join(" ")
}

test "a sheet begins with the original and the newest eleven pictures" {
  expect order(Lineup.first(ids(1))) == "O 1"
  expect order(Lineup.first(ids(11))) == "O 1 2 3 4 5 6 7 8 9 10 11"
  expect order(Lineup.first(ids(13))) == "O 3 4 5 6 7 8 9 10 11 12 13"
}

test "a thirteenth entry is refused, but a deleted picture takes up no room" {
  var lineup = Lineup.first(ids(12))
  expect not lineup.tick(:picture("1"), gallery_of(ids(12)))
  expect lineup == Lineup.first(ids(12))
  expect lineup.tick(:picture("1"), gallery_of(ids(12).filter(id => id != "5")))
  expect order(lineup) == "O 2 3 4 6 7 8 9 10 11 12 1"
}

test "an entry that's ticked again goes last, and only once" {
  gallery = gallery_of(ids(3))
  var lineup = Lineup.first(ids(3))
  lineup.untick(:picture("1"), gallery)
  expect order(lineup) == "O 2 3"
  for _ in 0..2 { expect lineup.tick(:picture("1"), gallery) }
  expect order(lineup) == "O 2 3 1"
}

test "Shuffle can give any order but the one that's showing" {
  // The second picture has been deleted, so closing its gap isn't a different order.
  gallery = gallery_of(["1", "3"])
  var rng = random.new(1), seen = Map<Text, Int>()
  for _ in 0..1_000 {
    var lineup = Lineup.first(ids(3))
    lineup.shuffle(gallery, edit rng)
    seen.get_or_insert(order(lineup), 0) += 1
  }

  expect seen.keys().sorted() == ["1 3 O", "1 O 3", "3 1 O", "3 O 1", "O 3 1"]
  expect seen.all((_, times) => 150 <= times <= 250)
}

test "a panel stays hidden or revealed through a shuffle" (seed: Int) {
  var lineup = Lineup.first(ids(3)), rng = random.new(seed)
  lineup.set_all_hidden(true)
  lineup.reveal_at(2)
  lineup.shuffle(gallery_of(ids(3)), edit rng)
  expect lineup.places.all(place => place.is_hidden == (place.entry != :picture("2")))
}
