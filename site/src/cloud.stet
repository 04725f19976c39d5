// A cloud is a set of dots whose number and figures can't change. Its fields can only be written
// here, so every move that the page makes has to get past `try_move`.
import ./dots { Dot, Scales, max_dots, min_dots }
import ./figures { Figures, Totals, are_figures_of, sums_of }

pub type Cloud {
  pub readonly dots: List<Dot>,
  pub readonly scales: Scales,
  pub readonly figures: Figures,
  totals: Totals,
}
  claim min_dots <= @dots.size <= max_dots
  // The figures are those of the dots where they are now.
  claim @totals.sums() == sums_of(@dots)
  claim are_figures_of(@figures, @dots, @scales)
  claim every method { holds_still(old self, self) }

// What the claims mean by "nothing has changed but where the dots are". The code asks `are_alike`
// instead, so that one slip can't weaken both the check and the rule.
pub spec fn holds_still(before: Cloud, after: Cloud) -> Bool {
  after.dots.size == before.dots.size
    and after.scales == before.scales
    and after.figures == before.figures
}

// Whether two clouds have as many dots, and display the same five figures.
pub fn are_alike(one: Cloud, other: Cloud) -> Bool {
  claim result == holds_still(one, other)

  one.dots.size == other.dots.size and one.scales == other.scales and one.figures == other.figures
}

// Returns none if there are too few dots or too many, or they have no correlation.
pub fn Cloud.of(dots: [Dot], scales: Scales) -> Cloud? {
  claim if result is some(cloud) { cloud.dots == dots and cloud.scales == scales }
  claim every figures: Figures {
    if min_dots <= dots.size <= max_dots and are_figures_of(figures, dots, scales) {
      result?.figures == figures
    }
  }

  if not (min_dots <= dots.size <= max_dots) { return none }
  totals = Totals.of(dots)
  Cloud { dots, scales, figures: try totals.figures(scales), totals }
}

// Makes a cloud of other dots, if there are as many of them and they have the same figures.
pub fn Cloud.rearranged(self, dots: [Dot]) -> Cloud? {
  claim if result is some(cloud) { cloud.dots == dots and holds_still(self, cloud) }
  claim (result is not none)
    == (dots.size == @dots.size and are_figures_of(@figures, dots, @scales))

  other = try Cloud.of(dots, @scales)
  if are_alike(other, self) { other } else { none }
}

pub data Shift { index: Size, to: Dot }

// Three dots move together, so that each can make up for the others.
pub data Move { first: Shift, second: Shift, third: Shift }
  where first.index != second.index and second.index != third.index and first.index != third.index

spec fn after_move(dots: [Dot], move: Move) -> [Dot] {
  require max(move.first.index, max(move.second.index, move.third.index)) < dots.size

  dots
    .with_item_at(move.first.index, move.first.to)
    .with_item_at(move.second.index, move.second.to)
    .with_item_at(move.third.index, move.third.to)
}

// Makes the move just when all five figures would still match to the displayed digits.
pub fn Cloud.try_move(edit self, move: Move) -> Bool {
  require max(move.first.index, max(move.second.index, move.third.index)) < @dots.size
  claim result == are_figures_of(@figures, after_move(old @dots, move), @scales)
  claim if result { @dots == after_move(old @dots, move) } else { identical(self, old self) }

  var totals = @totals
  totals.swap(@dots[move.first.index], move.first.to)
  totals.swap(@dots[move.second.index], move.second.to)
  totals.swap(@dots[move.third.index], move.third.to)

  // Swapping three dots' terms comes to the same as summing every dot afresh.
  prove totals.sums() == sums_of(after_move(@dots, move))

  if totals.figures(@scales) != @figures { return false }

  @dots[move.first.index] = move.first.to
  @dots[move.second.index] = move.second.to
  @dots[move.third.index] = move.third.to
  @totals = totals
  true
}
