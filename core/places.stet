// Chooses where in the recording a grain is taken from.

import random
import ./recording { max_frames, min_frames }

// The frames of the recording from `from` up to, but not including, `to`.
pub data Stretch { from: Int, to: Int } where 0 <= from and from + min_frames <= to <= max_frames

pub fn Stretch.size(self) -> Int { @to - @from }

pub spec fn Stretch.middle(self) -> Int { @from + @size() / 2 }

pub fn Stretch.contains(self, other: Stretch) -> Bool { @from <= other.from and other.to <= @to }

// The stretches that grains may read, in order.
pub type Places { pub readonly stretches: List<Stretch>, longest: Int }
  claim @stretches.any(stretch => stretch.size() == @longest)
  claim @stretches.all(stretch => stretch.size() <= @longest)
  claim are_in_order(@stretches)

pub spec fn are_in_order(stretches: [Stretch]) -> Bool {
  every i in 1..stretches.size { stretches[i - 1].to <= stretches[i].from }
}

// Returns none if there are no stretches.
pub fn Places.of(take stretches: List<Stretch>) -> Places? {
  proved require are_in_order(stretches)

  claim if result is some(places) {
    places.stretches == old stretches
  } else {
    (old stretches).is_empty()
  }

  longest = (try stretches.max_by(stretch => stretch.size())).size()
  Places { stretches, longest }
}

// The frames from `low` to `high`, including both. It's empty if `high` is the lower.
data Window { low: Bound, high: Bound }

// One end of a window, which may reach outside the recording.
type Bound = Int where -2 * max_frames <= it <= 3 * max_frames

fn Window.around(middle: Int, reach: Int) -> Window {
  require 0 <= middle <= max_frames, 0 <= reach <= 2 * max_frames

  Window { low: middle - reach, high: middle + reach }
}

fn Window.size(self) -> Int { max(@high - @low + 1, 0) }

spec fn Window.has(self, frame: Int) -> Bool { @low <= frame <= @high }

fn Window.overlap(self, other: Window) -> Window {
  Window { low: max(@low, other.low), high: min(@high, other.high) }
}

// Returns `size` frames for a grain to read, whose middle is at most `reach` further from `target`
// than that of the nearest place that there is. Every such place is equally likely.
//
// If no stretch is long enough, it returns fewer frames.
pub fn Places.choose(self, size: Int, target: Int, reach: Int, edit rng: random.Rng) -> Stretch {
  require min_frames <= size, 0 <= target <= max_frames, 0 <= reach <= max_frames

  claim @holds(result.from, result.to)
  claim result.size() <= size
  claim if @stretches.any(stretch => stretch.size() >= size) { result.size() == size }
  claim never panics

  // No place that fits is nearer to the target by more than the reach.
  claim every place: Stretch {
    if @fits(place, size) {
      (result.middle() - target).abs() <= (place.middle() - target).abs() + reach
    }
  }

  window = @window_for(size, target, reach)
  count = @count_in(window, size)
  if count == 0 { panic("the nearest place is in the window") }
  var pick = rng.below(count)
  for at, stretch in @stretches {
    invariant 0
      <= pick
      < count - @stretches[..at].sum(earlier => @choices_in(earlier, window, size))

    choices = (@middles(stretch, size) else continue).overlap(window)
    if pick < choices.size() {
      taken = min(size, stretch.size())
      from = choices.low + pick - taken / 2
      return Stretch { from, to: from + taken }
    }

    pick -= choices.size()
  }

  panic("the pick is one of the places that were counted")
}

// Chooses the frames for a grain's left side as `choose` does, among those that leave its right
// side `size` clear frames `offset` further on. If there are none, it chooses as if the offset were
// 0, so an offset never costs a grain any of its length.
pub fn Places.choose_left(
  self,
  size: Int,
  offset: Int,
  target: Int,
  reach: Int,
  edit rng: random.Rng,
) -> Stretch {
  require min_frames <= size, 0 <= offset <= max_frames
  require 0 <= target <= max_frames, 0 <= reach <= max_frames

  claim @holds(result.from, result.to) and result.size() <= size
  claim if @stretches.any(stretch => stretch.size() >= size) { result.size() == size }
  claim every run: Stretch {
    if run.size() >= size and @holds_both(run, offset) { @holds_both(result, offset) }
  }

  // No place where both sides fit is nearer to the target by more than the reach.
  claim every place: Stretch {
    if place.size() == size and @holds_both(place, offset) {
      (result.middle() - target).abs() <= (place.middle() - target).abs() + reach
    }
  }

  claim never panics

  if offset > 0 and @paired(offset) is some(paired) and paired.longest >= size {
    paired.choose(size, target, reach, edit rng)
  } else {
    @choose(size, target, reach, edit rng)
  }
}

// Returns the stretches that may be read both where they are and `offset` frames further on, or
// none if there are none. What lies between the two doesn't matter, since neither side reads it.
fn Places.paired(self, offset: Int) -> Places? {
  require 0 <= offset <= max_frames

  claim every run: Stretch {
    @holds_both(run, offset) == (result is some(paired) and paired.holds(run.from, run.to))
  }

  claim never panics

  proof are_all_in_order(@stretches)
  var shared = List<Stretch>(), left: Size = 0, right: Size = 0
  while left < @stretches.size and right < @stretches.size {
    invariant are_in_order(shared) and shared.all(stretch => @holds_both(stretch, offset))
    invariant if left < @stretches.size and right < @stretches.size {
      shared.all(
        stretch => stretch.to <= max(@stretches[left].from, @stretches[right].from - offset)
      )
    }

    // No pair of stretches that has been passed had a run that isn't in `shared`.
    invariant every run: Stretch {
      if @holds_both(run, offset) and not shared.any(stretch => stretch.contains(run)) {
        left < @stretches.size
          and right < @stretches.size
          and @stretches[left].from <= run.from
          and @stretches[right].from <= run.from + offset
      }
    }

    (near, far) = (@stretches[left], @stretches[right])
    from = max(near.from, far.from - offset)
    to = min(near.to, far.to - offset)
    if to - from >= min_frames { shared.push(Stretch { from, to }) }
    if near.to <= far.to - offset { left += 1 } else { right += 1 }
  }

  Places.of(shared)
}

// Returns the greatest distance, up to `limit`, at which the frames ahead of `left` may be read
// too.
pub fn Places.furthest_ahead(self, left: Stretch, limit: Int) -> Int {
  require 0 <= limit <= max_frames
  proved require @holds(left.from, left.to)

  claim 0 <= result <= limit and @holds_both(left, result)
  claim every further in result + 1..=limit { not @holds_both(left, further) }
  claim never panics

  proof are_all_in_order(@stretches)
  reached = @stretches.partition_point(stretch => stretch.from <= left.from + limit)
  last = @stretches[..reached].last_where(stretch => stretch.size() >= left.size())
    else panic("the left side's own stretch is long enough")
  min(last.to - left.to, limit)
}

// Whether the frames from `from` up to, but not including, `to` are all in one stretch.
pub spec fn Places.holds(self, from: Int, to: Int) -> Bool {
  @stretches.any(stretch => stretch.from <= from and to <= stretch.to)
}

pub spec fn Places.holds_both(self, left: Stretch, offset: Int) -> Bool {
  @holds(left.from, left.to) and @holds(left.from + offset, left.to + offset)
}

spec fn Places.fits(self, place: Stretch, size: Int) -> Bool {
  place.size() == size and @holds(place.from, place.to)
}

// Returns the frames among which the middle of a grain is drawn.
fn Places.window_for(self, size: Int, target: Int, reach: Int) -> Window {
  require min_frames <= size, 0 <= target <= max_frames, 0 <= reach <= max_frames

  // A place that fits is left out only if another is nearer by more than the reach.
  claim every place: Stretch {
    if @fits(place, size) and not result.has(place.middle()) {
      any other: Stretch {
        @fits(other, size)
          and (other.middle() - target).abs() + reach < (place.middle() - target).abs()
      }
    }
  }

  middle = @nearest(target, size)
  prove if size <= @longest {
    @fits(Stretch { from: middle - size / 2, to: middle - size / 2 + size }, size)
  }

  Window.around(target, (middle - target).abs() + reach)
}

// Widening the reach never takes away a place, even from a grain that has to be shortened.
pub proof fn widening_keeps_places(places: Places, size: Int, target: Int, narrow: Int, wide: Int) {
  require min_frames <= size, 0 <= target <= max_frames, 0 <= narrow <= wide <= max_frames

  claim every frame: Int {
    if places.window_for(size, target, narrow).has(frame) {
      places.window_for(size, target, wide).has(frame)
    }
  }
}

// Returns where the middle of a grain may be in a stretch, or none if the stretch is too short.
//
// A grain that fits nowhere may fill any stretch that's at least half as long as the longest. If
// only the longest would do, every such grain would play the same sound.
fn Places.middles(self, stretch: Stretch, size: Int) -> Window? {
  require min_frames <= size

  needed = if size <= @longest { size } else { @longest / 2 }
  if stretch.size() < needed { return none }
  taken = min(size, stretch.size())
  Window { low: stretch.from + taken / 2, high: stretch.to - taken + taken / 2 }
}

fn Places.count_in(self, window: Window, size: Int) -> Size {
  require min_frames <= size

  claim result == @stretches.sum(stretch => @choices_in(stretch, window, size))
  claim (result > 0) == @stretches.any(stretch => @choices_in(stretch, window, size) > 0)
  claim never panics

  var count: Size = 0
  for at, stretch in @stretches {
    invariant count <= if at == 0 { 0 } else { @stretches[at - 1].to }

    choices = (@middles(stretch, size) else continue).overlap(window)
    count = Size.of(count + choices.size()) else panic("stretches don't overlap")
  }

  count
}

spec fn Places.choices_in(self, stretch: Stretch, window: Window, size: Int) -> Int {
  if size >= min_frames and @middles(stretch, size) is some(middles) {
    middles.overlap(window).size()
  } else {
    0
  }
}

// Returns the nearest frame to `target` that the middle of a grain may be at.
fn Places.nearest(self, target: Int, size: Int) -> Int {
  require min_frames <= size, 0 <= target <= max_frames

  claim 0 <= result <= max_frames
  claim @is_nearest(result, target, size)
  claim never panics

  proof are_all_in_order(@stretches)

  // Only the closest stretch that's long enough on each side of the target can have it.
  split = @stretches.partition_point(stretch => stretch.from + stretch.to <= 2 * target)
  before = @stretches[..split].last_where(stretch => @middles(stretch, size) is not none)
  after = @stretches[split..].first_where(stretch => @middles(stretch, size) is not none)
  earlier = before.map(stretch => @nearest_in(stretch, target, size))
  later = after.map(stretch => @nearest_in(stretch, target, size))
  if earlier is some(a) and later is some(b) and b - target < target - a { return b }
  earlier else later else panic("the longest stretch is never too short")
}

fn Places.nearest_in(self, stretch: Stretch, target: Int, size: Int) -> Int {
  require min_frames <= size

  middles = @middles(stretch, size) else panic("the stretch is long enough")
  target.clamp(middles.low, middles.high)
}

// Whether a grain's middle may be at `middle` in some stretch, and nowhere nearer.
spec fn Places.is_nearest(self, middle: Int, target: Int, size: Int) -> Bool {
  size >= min_frames
    and (any stretch in @stretches {
      @middles(stretch, size) is some(middles) and middles.low <= middle <= middles.high
    })
    and every stretch in @stretches {
      if @middles(stretch, size) is some(middles) {
        (middle - target).abs() <= max(max(middles.low - target, target - middles.high), 0)
      }
    }
}

proof fn are_all_in_order(stretches: [Stretch]) {
  require are_in_order(stretches)

  claim every j in 0..stretches.size {
    every i in 0..j { stretches[i].to <= stretches[j].from }
  }

  if stretches.size > 0 { are_all_in_order(stretches[..stretches.size - 1]) }
}
