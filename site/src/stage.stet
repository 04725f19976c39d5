// The dots on the plot, and what they're in the middle of doing.
import ./cloud { Cloud, are_alike, holds_still }
import ./doodle { Doodle }
import ./figures { are_figures_of }
import ./herd { Herd }
import ./plane { Plane, points_of }
import ./tailor { Pattern, tailor }

const tailoring_seconds = 1.2
const rounds_a_second = 60.0

pub type Activity =
  | resting
  // The doodle glides from where it was drawn, as `progress` goes from 0 to 1.
  | tailoring(drawn: Doodle, pattern: Pattern, progress: F64)
  | creeping(doodle: Doodle, herd: Herd)
  | morphing(target: Cloud, herd: Herd)

pub type Stage {
  pub readonly original: Cloud,
  pub readonly cloud: Cloud,
  pub readonly activity: Activity = :resting,
  rounds_due: F64 = 0.0,
}
  // In every frame, there are as many dots as were given, and they have the same five figures.
  claim holds_still(@original, @cloud)
  claim if @activity is :morphing(target, _) { holds_still(@original, target) }
  // So a student who checks the dots of any frame gets the figures that the data began with.
  claim are_figures_of(@original.figures, @cloud.dots, @original.scales)
  claim every method { @original == old @original }

pub fn Stage.new(original: Cloud) -> Stage {
  claim result.original == original and result.cloud == original

  Stage { original, cloud: original }
}

pub fn Stage.coax(edit self, drawn: Doodle, may_lean: Bool) {
  pattern = tailor(drawn, @cloud.dots.size, Plane.of(@cloud).correlation, may_lean)
  @activity = :tailoring(drawn, pattern, 0.0)
}

// A morph is made of the same moves as coaxing is. Sliding each dot straight to its place would
// shrink the spreads on the way.
pub fn Stage.morph_to(edit self, target: Cloud) {
  require are_alike(target, @original)
  claim @activity is :morphing(goal, _) and goal == target

  @activity = :morphing(target, Herd(@cloud, points_of(target)))
}

// Leaves the dots where they are.
pub fn Stage.stop(edit self) {
  claim @activity is :resting and @cloud == old @cloud

  @activity = :resting
}

// The doodle that the dots are being coaxed toward, where it is now.
pub fn Stage.doodle(self) -> Doodle? {
  match @activity {
    :tailoring(drawn, pattern, progress) =>
      drawn.mix(pattern.doodle, progress * progress * (3.0 - 2.0 * progress))
    :creeping(doodle, _) => doodle
    :resting | :morphing(_, _) => none
  }
}

// Lets some time pass. If that finishes the coaxing, it returns the tailored doodle.
pub fn Stage.advance(edit self, seconds: F64) -> Doodle? {
  // A morph keeps its target, and ends on those very dots.
  claim if old @activity is :morphing(target, _) {
    if @activity is :morphing(goal, _) {
      goal == target
    } else {
      @activity is :resting and @cloud == target
    }
  }

  // Only coaxing gives a result to save, and only as it ends.
  claim (result is not none) == (old @activity is :creeping(_, _) and @activity is :resting)

  // The fit is judged against the doodle that the dots were heading for.
  claim if old @activity is :creeping(goal, _) {
    if @activity is :creeping(doodle, _) {
      identical(doodle, goal)
    } else {
      identical(result, some(goal))
    }
  }

  claim if old @activity is :resting { identical(self, old self) }

  if edit @activity is :tailoring(_, pattern, progress) {
    progress += seconds / tailoring_seconds
    if progress >= 1.0 {
      @activity = :creeping(pattern.doodle, Herd(@cloud, pattern.spots))
    }

    return none
  }

  @play_rounds(seconds)
  match @activity {
    :creeping(_, herd) if herd.is_settled() => {
      doodle = @doodle()
      @stop()
      doodle
    }
    :morphing(target, herd) if herd.is_settled() => {
      @cloud = target
      @stop()
      none
    }
    else => none
  }
}

fn Stage.play_rounds(edit self, seconds: F64) {
  if edit @activity is :creeping(_, herd) | :morphing(_, herd) {
    @rounds_due += seconds * rounds_a_second
    while @rounds_due >= 0.5 {
      herd.play_round(edit @cloud)
      @rounds_due -= 1.0
    }
  }
}
