// What a class sheet has under each letter. The dots of a hidden panel are private to this file, so
// the page can't draw what it mustn't show.
import ./cloud { Cloud, holds_still }
import ./figures { Figures, are_figures_of }
import ./file_decimals { FileDecimals, are_exact }
import ./fit { Fit, Verdict }
import ./handout { Handout }
import ./lineup { Entry, Lineup, Place }
import ./picture { Picture }
import ./plane { points_of, reach_for, usual_reach }
import ./quartiles { Quartiles, are_quartiles_of }
import ./writing { DotsFile }

// All that tells one panel from another. The original has no verdict.
pub data Contents { title: Text, verdict: Verdict?, cloud: Cloud, x: Quartiles, y: Quartiles }

// `index` is that of its place in the lineup, and `contents` is none while it's hidden.
pub type Panel {
  pub readonly index: Size,
  pub readonly dot_count: Size,
  pub readonly figures: Figures,
  pub readonly contents: Contents?,
  cloud: Cloud,
  decimals: FileDecimals,
}
  // The file leaves off nothing but zeros.
  claim are_exact(@cloud.dots, @cloud.scales, @decimals)
  // Every number is that of the panel's own dots.
  claim @dot_count == @cloud.dots.size and are_figures_of(@figures, @cloud.dots, @cloud.scales)
  claim if @contents is some(contents) {
    contents.cloud == @cloud
      and are_quartiles_of(contents.x, @cloud.dots.map(dot => dot.x), @cloud.scales.x.step)
      and are_quartiles_of(contents.y, @cloud.dots.map(dot => dot.y), @cloud.scales.y.step)
  }

pub fn Panel.letter(self) -> Text { "{Char('A' + u8(@index))}" }

// The pictures that have a panel. They stay in the gallery's order, so Shuffle changes nothing
// here.
pub fn pictures_on(lineup: Lineup, gallery: [Picture]) -> List<Picture> {
  claim every picture in result {
    gallery.any(saved => identical(saved, picture)) and lineup.has(:picture(picture.id))
  }

  claim every place in lineup.places {
    is_in_gallery(place.entry, result) == is_in_gallery(place.entry, gallery)
  }

  gallery.filter(picture => lineup.has(:picture(picture.id)))
}

// The panels in order of letter. `handout` has the pictures that are on the sheet.
pub fn panels_of(lineup: Lineup, handout: Handout) -> List<Panel> {
  claim every panel in result {
    panel.index < lineup.places.size and is_faithful(panel, lineup.places[panel.index], handout)
  }

  claim every i in 1..result.size { result[i - 1].index < result[i].index }

  // Only a picture that has left the gallery has no panel.
  claim every index, place in lineup.places {
    if is_handed_out(place.entry, handout) { result.any(panel => panel.index == index) }
  }

  var panels = List<Panel>()
  for index, place in lineup.places {
    if panel_at(index, place, handout) is some(panel) { panels.push(panel) }
  }

  panels
}

spec fn is_in_gallery(entry: Entry, pictures: [Picture]) -> Bool {
  if entry is :picture(id) { pictures.any(picture => picture.id == id) } else { true }
}

spec fn is_handed_out(entry: Entry, handout: Handout) -> Bool {
  is_in_gallery(entry, handout.renderings.map(rendering => rendering.picture))
}

// Whether a panel has the data's figures, the sheet's decimals and its own entry's dots, and shows
// them unless it's hidden.
spec fn is_faithful(panel: Panel, place: Place, handout: Handout) -> Bool {
  original = handout.original
  is_of_entry = match place.entry {
    :original => panel.cloud == original
      and (if panel.contents is some(shown) { shown.title == "Original" and shown.verdict is none })
    :picture(id) => any rendering in handout.renderings {
      picture = rendering.picture
      picture.id == id
        and panel.cloud == rendering.cloud
        and (if panel.contents is some(shown) {
          shown.title == picture.title
            and shown.verdict == Fit.of(points_of(panel.cloud), picture.doodle).verdict()
        })
    }
  }

  is_of_entry
    and holds_still(original, panel.cloud)
    and panel.dot_count == original.dots.size
    and panel.figures == original.figures
    and panel.decimals == handout.decimals
    and (panel.contents is none) == place.is_hidden
}

fn panel_at(index: Size, place: Place, handout: Handout) -> Panel? {
  claim (result is not none) == is_handed_out(place.entry, handout)
  claim if result is some(panel) { panel.index == index and is_faithful(panel, place, handout) }

  (is_hidden, decimals) = (place.is_hidden, handout.decimals)
  :picture(id) =
    place.entry else return Panel(index, is_hidden, "Original", none, handout.original, decimals)
  rendering = try handout.renderings.first_where(rendering => rendering.picture.id == id)
  Panel(index, is_hidden, rendering.picture.title, rendering.verdict, rendering.cloud, decimals)
}

fn Panel.new(
  index: Size,
  is_hidden: Bool,
  title: Str,
  verdict: Verdict?,
  cloud: Cloud,
  decimals: FileDecimals,
) -> Panel {
  proved require are_exact(cloud.dots, cloud.scales, decimals)

  contents: Contents? = if is_hidden {
    none
  } else {
    Contents {
      title,
      verdict,
      cloud,
      x: Quartiles.of(cloud.dots.map(dot => dot.x), cloud.scales.x.step),
      y: Quartiles.of(cloud.dots.map(dot => dot.y), cloud.scales.y.step),
    }
  }

  Panel { index, dot_count: cloud.dots.size, figures: cloud.figures, contents, cloud, decimals }
}

// How far the axes that the panels share extend. Hidden dots count too, so revealing moves nothing.
pub fn shared_reach(panels: [Panel]) -> F64 {
  panels.map(panel => reach_for(points_of(panel.cloud))).max() else usual_reach
}

// The dots of every panel, hidden or not.
pub fn csv_of(panels: [Panel], x_name: Str, y_name: Str) -> Text {
  var file = DotsFile(["set", x_name, y_name])
  for panel in panels {
    file.add(panel.cloud.dots, panel.cloud.scales, panel.decimals, letter: panel.letter())
  }

  file.text()
}
