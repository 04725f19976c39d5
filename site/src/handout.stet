// The dots that a class sheet hands out, with as few decimals as its pictures allow. The searches
// in rounding.stet and refitting.stet only propose, and what's kept of a picture is decided here.
import ./cloud { Cloud, are_alike, holds_still }
import ./dots { Dot }
import ./file_decimals { FileDecimals, are_exact, last_digit, more_are_exact, own_decimals }
import ./fit { Fit, Verdict }
import ./picture { Exhibit, Picture }
import ./plane { points_of }
import ./refitting { refitted }
import ./rounding { rounded }

// A saved picture, and its dots as the sheet has them.
pub data Rendering { picture: Picture, cloud: Cloud, verdict: Verdict }

pub type Handout {
  pub readonly original: Cloud,
  pub readonly decimals: FileDecimals,
  pub readonly renderings: List<Rendering>,
}
  claim are_exact(@original.dots, @original.scales, @decimals)
  claim every rendering in @renderings { is_fair(rendering, @original, @decimals) }

// Whether a picture has been rounded to these decimals, and has kept its figures, its verdict and
// its shape.
pub spec fn is_fair(rendering: Rendering, original: Cloud, decimals: FileDecimals) -> Bool {
  (picture, cloud) = (rendering.picture, rendering.cloud)
  holds_still(original, cloud)
    and is_rounding(cloud, picture.dots, decimals)
    and rendering.verdict == Fit.of(points_of(cloud), picture.doodle).verdict()
    and picture.cloud(original) is some(saved)
    and rendering.verdict == Fit.of(points_of(saved), picture.doodle).verdict()
    and keeps_shape(
      Fit.of(points_of(saved), picture.doodle),
      Fit.of(points_of(cloud), picture.doodle),
    )
}

// Whether at least nine tenths is left of each measure that the report gives.
spec fn keeps_shape(saved: Fit, kept: Fit) -> Bool {
  10 * kept.dots_on_lines >= 9 * saved.dots_on_lines
    and 10 * kept.percent_covered >= 9 * saved.percent_covered
}

// Whether each number has these decimals, and is less than the last of them from the saved one.
spec fn is_rounding(cloud: Cloud, saved: [Dot], decimals: FileDecimals) -> Bool {
  cloud.dots.size == saved.size
    and are_exact(cloud.dots, cloud.scales, decimals)
    and every i, dot in cloud.dots {
      (dot.x - saved[i].x).abs() < 10.power(cloud.scales.x.grid_decimals() - decimals.x)
        and (dot.y - saved[i].y).abs() < 10.power(cloud.scales.y.grid_decimals() - decimals.y)
    }
}

// `pictures` are from the gallery of `original`. Their order makes no difference to their dots.
pub fn Handout.of(original: Cloud, pictures: [Picture]) -> Handout {
  claim result.original == original
  claim result.renderings.size == pictures.size
  claim every i, picture in pictures { identical(result.renderings[i].picture, picture) }

  exhibits = pictures.map(picture => {
    picture.exhibit(original) else panic("it's in the gallery of this data")
  })

  // A picture that couldn't be rounded is the likeliest to fail again, so it's tried first.
  var stubborn: Size? = none
  for decimals in by_preference(original) {
    if stubborn is some(index) and render(exhibits[index], decimals) is none { continue }
    var renderings = List<Rendering>()
    for index, exhibit in exhibits {
      rendering = render(exhibit, decimals) else {
        stubborn = index
        break
      }

      renderings.push(rendering)
    }

    if renderings.size == exhibits.size { return Handout { original, decimals, renderings } }
  }

  panic("with all of the grid's decimals, a picture needs no rounding")
}

// A sentence for each column that has more than its own decimals.
pub fn Handout.notes(self, x_name: Str, y_name: Str) -> List<Text> {
  own = own_decimals(@original)
  [note(x_name, @decimals.x, own.x), note(y_name, @decimals.y, own.y)].filter_map(it => it)
}

fn note(name: Str, decimals: Int, own: Int) -> Text? {
  if decimals == own { return none }
  given = decimals.with_noun("decimal", "decimals")
  "In the file, {name} has {given}, where the data has {if own == 0 { "none" } else { "{own}" }}."
}

// From the data's own decimals to all of the grid's. One column keeps its own if it can, and apart
// from that, the fewer the better.
fn by_preference(original: Cloud) -> List<FileDecimals> {
  claim every decimals in result { are_exact(original.dots, original.scales, decimals) }

  own = own_decimals(original)
  var all = List<FileDecimals>()
  for x in own.x..=original.scales.x.grid_decimals() {
    for y in own.y..=original.scales.y.grid_decimals() {
      proof more_are_exact(original.dots, original.scales, own, FileDecimals { x, y })
      all.push(FileDecimals { x, y })
    }
  }

  all.sorted_by(it => (it.x > own.x and it.y > own.y, it.x + it.y))
}

fn render(exhibit: Exhibit, decimals: FileDecimals) -> Rendering? {
  claim if result is some(rendering) {
    identical(rendering.picture, exhibit.picture)
      and rendering.verdict == exhibit.fit.verdict()
      and rendering.verdict == Fit.of(points_of(rendering.cloud), exhibit.picture.doodle).verdict()
      and keeps_shape(exhibit.fit, Fit.of(points_of(rendering.cloud), exhibit.picture.doodle))
      and holds_still(exhibit.cloud, rendering.cloud)
      and is_rounding(rendering.cloud, exhibit.picture.dots, decimals)
  }

  var cloud = try rounded(exhibit.cloud, decimals)
  if not can_hand_out(cloud, exhibit, decimals) {
    cloud = try refitted(cloud, exhibit, decimals)
    if not can_hand_out(cloud, exhibit, decimals) { return none }
  }

  Rendering { picture: exhibit.picture, cloud, verdict: exhibit.fit.verdict() }
}

fn can_hand_out(cloud: Cloud, exhibit: Exhibit, decimals: FileDecimals) -> Bool {
  is_near(cloud, exhibit.cloud, decimals)
    and Fit.of(points_of(cloud), exhibit.picture.doodle).can_stand_for(exhibit.fit)
}

fn is_near(cloud: Cloud, saved: Cloud, decimals: FileDecimals) -> Bool {
  claim if result {
    holds_still(saved, cloud) and is_rounding(cloud, saved.dots, decimals)
  }

  if not are_alike(cloud, saved) { return false }
  digit_x = last_digit(cloud.scales.x, decimals.x)
  digit_y = last_digit(cloud.scales.y, decimals.y)
  for i, dot in cloud.dots {
    if dot.x % digit_x != 0 or (dot.x - saved.dots[i].x).abs() >= digit_x { return false }
    if dot.y % digit_y != 0 or (dot.y - saved.dots[i].y).abs() >= digit_y { return false }
  }

  true
}
