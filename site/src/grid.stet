// Chooses the grid for a column of numbers that has been read, and puts them on it.
import ./dots { Coordinate, Places, Scale, fine_grid, max_coordinate }
import ./places { places_for }

// A coordinate has twelve digits, and all of them may be decimals.
const max_decimals = 12

// The dots can move finely if the grid has this many decimals beyond the figures' places.
const spare_decimals = 3

// The grid keeps every decimal that was given, and has spare ones. It has fewer only if twelve
// digits wouldn't hold the largest number, or wouldn't leave the dots room to move outward.
pub fn scale_for(numbers: [F64]) -> Scale {
  most = most_decimals_for(numbers)
  places = places_for(numbers.map(number => on_grid(number, most)), most)
  var decimals = min(places + spare_decimals, most)
  while decimals < most and not keeps_all(numbers, decimals) { decimals += 1 }

  decimals = leaving_room(numbers, places, decimals)
  Scale { places, step: 10.pow(decimals - places) }
}

fn most_decimals_for(numbers: [F64]) -> Places {
  largest = numbers.map(number => number.abs()).max() else 0.0
  var decimals = max_decimals
  while not fits(largest, decimals) { decimals -= 1 }

  decimals
}

// Gives up some of the `wanted` decimals if a dot could otherwise reach the grid's edge, but none
// that the figures or the dots' moves need.
fn leaving_room(numbers: [F64], places: Places, wanted: Int) -> Int {
  // While the figures hold still, no dot can get more than √n spreads from the mean.
  count = F64(numbers.size)
  mean = numbers.sum() / count
  spread = (numbers.sum(number => (number - mean).powi(2)) / (count - 1.0)).sqrt()
  farthest = mean.abs() + count.sqrt() * spread

  var decimals = wanted
  while decimals > places and not fits(farthest, decimals) {
    could_change_figures =
      decimals <= places + spare_decimals and not keeps_all(numbers, decimals - 1)
    if could_change_figures or shifted(spread, decimals - 1) < F64(fine_grid) { break }
    decimals -= 1
  }

  decimals
}

fn fits(number: F64, decimals: Int) -> Bool { shifted(number, decimals) <= F64(max_coordinate) }

fn keeps_all(numbers: [F64], decimals: Int) -> Bool {
  numbers.all(number => number.round_to(decimals) == number)
}

fn shifted(number: F64, decimals: Int) -> F64 { (number * 10.0.powi(decimals)).round() }

pub fn on_grid(number: F64, decimals: Int) -> Coordinate {
  shifted(number, decimals).to_int() else panic("the scale was chosen to fit")
}
