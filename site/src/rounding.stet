// Looks for a way to round a cloud to fewer decimals that keeps its five figures.
//
// Taking each number to its nearer side often does. If it doesn't, this wanders among the other
// ways, changing one number's side at a time, and prefers the changes that bring the figures back.
import random
import ./cloud { Cloud }
import ./dots { Coordinate, Dot }
import ./file_decimals { FileDecimals }
import ./search { Search, rearranged_with_no_new_half }
import ./sides { Gaps, share_of_gap }

// There may be no way, and there are too many to try them all.
const most_steps = 100_000

// The search begins with the numbers that are nearest to halfway, since changing their side blurs
// a picture least, and it takes in another after so many steps.
const first_choices = 8
const steps_per_choice = 16

// The setback that a step may usually make, in nudges (see Gauge). It was tuned against trying
// every way on small clouds.
const usual_setback = 0.7

// A number that can go either way. `other` is the side that it isn't on at present.
type Choice { index: Size, is_x: Bool, other: Coordinate, from_halfway: F64 }

// Returns none if no way was found. The same arguments always give the same dots.
pub fn rounded(saved: Cloud, decimals: FileDecimals) -> Cloud? {
  gaps = Gaps.of(saved.scales, decimals)
  nearest = saved.dots.map(dot => gaps.nearer_sides(dot))
  if rearranged_with_no_new_half(saved, nearest) is some(kept) { return kept }
  choices = choices_for(nearest, saved.dots, gaps)
  wander(Search(saved, gaps, nearest), choices)
}

// Those that are nearest to halfway come first.
fn choices_for(nearest: [Dot], saved: [Dot], gaps: Gaps) -> List<Choice> {
  var choices = List<Choice>()
  for index, dot in nearest {
    other = gaps.other_sides(dot, saved[index])
    if other.x != dot.x {
      from_halfway = (share_of_gap(saved[index].x, gaps.x) - 0.5).abs()
      choices.push(Choice { index, is_x: true, other: other.x, from_halfway })
    }

    if other.y != dot.y {
      from_halfway = (share_of_gap(saved[index].y, gaps.y) - 0.5).abs()
      choices.push(Choice { index, is_x: false, other: other.y, from_halfway })
    }
  }

  choices.sort_by(choice => choice.from_halfway)
  choices
}

fn wander(take search: Search, take choices: List<Choice>) -> Cloud? {
  var points = search.dots.map(dot => search.point(dot)), rng = random.new(0)
  while search.steps < most_steps and not choices.is_empty() {
    search.count_step()
    at = rng.below(min(first_choices + search.steps / steps_per_choice, choices.size))
    Choice { index, is_x, other, .. } = choices[at]
    dot = copy search.dots[index]
    moved = if is_x { Dot { x: other, y: dot.y } } else { Dot { x: dot.x, y: other } }
    point = search.point(moved)
    gain = search.try_move(points[index], point)
    if not rng.chance((gain / usual_setback).exp()) { continue }

    choices[at].other = if is_x { dot.x } else { dot.y }
    points[index] = point
    search.make_move(index, moved)
    if search.answer() is some(kept) { return kept }
  }

  none
}
