import csv
import ./helpers { cloud_of, picture_of }

// These have the same five figures, and other quartiles.
const original_pairs = "0,0\n0,3\n3,0\n1,1"
const mirrored_pairs = "2,2\n2,-1\n-1,2\n1,1"

fn numbered_picture(id: Str, pairs: Str) -> Picture {
  picture_of(cloud_of(pairs), id: id, title: "Picture {id}")
}

fn panels_for(lineup: Lineup, original: Cloud, gallery: [Picture]) -> List<Panel> {
  panels_of(lineup, Handout.of(original, pictures_on(lineup, gallery)))
}

fn summary(panel: Panel) -> Text {
  contents = panel.contents else return "{panel.letter()} is hidden"
  "{panel.letter()} {contents.title}, {contents.verdict?.title else "no verdict"}, {contents.x.median}"
}

test "each panel has its own title, verdict and quartiles, and a deleted picture leaves a gap" {
  panels = panels_for(Lineup.first(["1", "2"]), cloud_of(original_pairs), [
    numbered_picture("2", mirrored_pairs),
    numbered_picture("3", original_pairs),
  ])
  expect panels.map(summary) == ["A Original, no verdict, 50", "C Picture 2, Poor fit, 150"]
}

test "a hidden panel keeps just its letter, its number of dots and its figures" {
  original = cloud_of(original_pairs)
  var lineup = Lineup.first(["1"])
  lineup.set_all_hidden(true)
  lineup.reveal_at(1)
  panels = panels_for(lineup, original, [numbered_picture("1", mirrored_pairs)])
  expect panels.map(summary) == ["A is hidden", "B Picture 1, Poor fit, 150"]
  expect panels.all(panel => panel.dot_count == 4 and panel.figures == original.figures)
}

test "the axes reach an outlier in any panel, hidden or not" {
  // One column is a lone 9 among zeros, and the other has the same figures with no outlier.
  spiked = List.filled_by(9, i => "{i},{if i == 4 { 9 } else { 0 }}").join("\n")
  even = "0,4\n1,4\n2,-2\n3,-2\n4,1\n5,-2\n6,-2\n7,4\n8,4"
  var lineup = Lineup.first(["1"])
  lineup.set_all_hidden(each(false, true))
  expect shared_reach(panels_for(lineup, cloud_of(even), [])) == 2.5
  expect shared_reach(panels_for(lineup, cloud_of(even), [numbered_picture("1", spiked)]))
    > 8.0 / 3.0
}

test "the file has hidden dots too, and a name in it can't run as a formula" {
  var lineup = Lineup.first(["1", "2"])
  lineup.set_all_hidden(true)
  panels = panels_for(lineup, cloud_of(original_pairs), [numbered_picture("2", mirrored_pairs)])
  rows = csv.rows(csv_of(panels, "=1+1", "Pay, gross"), ',')
  expect rows.map(row => row.join("|")) == [
    "set|'=1+1|Pay, gross",
    "A|0|0",
    "A|0|3",
    "A|3|0",
    "A|1|1",
    "C|2|2",
    "C|2|-1",
    "C|-1|2",
    "C|1|1",
  ]
}
