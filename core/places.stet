// Chooses where in the recording a grain is taken from.

import random
import ./recording { max_frames, min_frames }

// The frames of the recording from `from` up to, but not including, `to`.
pub data Stretch { from: Int, to: Int } where 0 <= from and from + min_frames <= to <= max_frames

pub fn Stretch.size(self) -> Int { @to - @from }

pub fn Stretch.contains(self, other: Stretch) -> Bool { @from <= other.from and other.to <= @to }

// The stretches that grains may read, in order.
pub type Places { pub readonly stretches: List<Stretch>, longest: Int }
  claim @stretches.any(stretch => stretch.size() == @longest)
  claim @stretches.all(stretch => stretch.size() <= @longest)

// Returns none if there are no stretches.
pub fn Places.of(take stretches: List<Stretch>) -> Places? {
  claim if result is some(places) {
    places.stretches == old stretches
  } else {
    (old stretches).is_empty()
  }

  longest = (try stretches.max_by(stretch => stretch.size())).size()
  Places { stretches, longest }
}

// The frames from `low` to `high`, including both. It's empty if `high` is the lower.
data Window { low: Offset, high: Offset }

type Offset = Int where -2 * max_frames <= it <= 2 * max_frames

fn Window.around(middle: Int, reach: Int) -> Window {
  require 0 <= middle <= max_frames, 0 <= reach <= max_frames

  Window { low: middle - reach, high: middle + reach }
}

fn Window.size(self) -> Int { max(@high - @low + 1, 0) }

fn Window.overlap(self, other: Window) -> Window {
  Window { low: max(@low, other.low), high: min(@high, other.high) }
}

// Returns `size` frames for a grain to read, whose middle is within `reach` of `target`. Every such
// place is equally likely. If there's none, the target moves to the nearest place that there is.
//
// If no stretch is long enough, it returns fewer frames.
pub fn Places.choose(self, size: Int, target: Int, reach: Int, edit rng: random.Rng) -> Stretch {
  require min_frames <= size, 0 <= target <= max_frames, 0 <= reach <= max_frames

  claim @stretches.any(stretch => stretch.contains(result))
  claim result.size() <= size
  claim if @stretches.any(stretch => stretch.size() >= size) { result.size() == size }

  var window = Window.around(target, reach), count = @count_in(window, size)
  if count == 0 {
    window = Window.around(@nearest(target, size), reach)
    count = @count_in(window, size)
  }

  if count == 0 { panic("the nearest place is in its own window") }
  var pick = rng.below(count)
  for stretch in @stretches {
    choices = (@middles(stretch, size) else continue).overlap(window)
    if pick < choices.size() {
      taken = min(size, stretch.size())
      from = choices.low + pick - taken / 2
      return Stretch { from, to: from + taken }
    }

    pick -= choices.size()
  }

  panic("the pick is one of the places that were counted")
}

// Returns where the middle of a grain may be in a stretch, or none if the stretch is too short.
//
// A grain that fits nowhere may fill any stretch that's at least half as long as the longest. If
// only the longest would do, every such grain would play the same sound.
fn Places.middles(self, stretch: Stretch, size: Int) -> Window? {
  require min_frames <= size

  needed = if size <= @longest { size } else { @longest / 2 }
  if stretch.size() < needed { return none }
  taken = min(size, stretch.size())
  Window { low: stretch.from + taken / 2, high: stretch.to - taken + taken / 2 }
}

fn Places.count_in(self, window: Window, size: Int) -> Size {
  require min_frames <= size

  var count: Size = 0
  for stretch in @stretches {
    choices = (@middles(stretch, size) else continue).overlap(window)
    count = Size.of(count + choices.size()) else panic("stretches don't overlap")
  }

  count
}

// Returns the nearest frame to `target` that the middle of a grain may be at.
fn Places.nearest(self, target: Int, size: Int) -> Int {
  require min_frames <= size, 0 <= target <= max_frames

  claim 0 <= result <= max_frames

  var best: Int? = none
  for stretch in @stretches {
    middles = @middles(stretch, size) else continue
    closest = target.clamp(middles.low, middles.high)
    if best is some(middle) and (middle - target).abs() <= (closest - target).abs() { continue }
    best = closest
  }

  best else panic("the longest stretch is never too short")
}
