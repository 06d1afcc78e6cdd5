fn places(ranges: [(Int, Int)]) -> Places {
  Places.of(ranges.map(((from, to)) => Stretch { from, to })) else panic("no stretches")
}

// Returns each different choice that comes up in many tries, in order.
fn choices(from: Places, size: Int, target: Int, reach: Int) -> List<(Int, Int)> {
  var rng = random.new(1), seen = Set<(Int, Int)>()
  for _ in 0..300 {
    chosen = from.choose(size, target, reach, edit rng)
    seen.add((chosen.from, chosen.to))
  }

  seen.keys().sorted()
}

test "a grain is centered within reach of its target" {
  whole = places([(0, 100)])
  expect choices(whole, 10, target: 50, reach: 0) == [(45, 55)]
  expect choices(whole, 10, target: 50, reach: 1) == [(44, 54), (45, 55), (46, 56)]
}

test "a grain near an end moves inward, and keeps its spread" {
  whole = places([(0, 100)])
  expect choices(whole, 10, target: 0, reach: 2) == [(0, 10), (1, 11), (2, 12)]
  expect choices(whole, 10, target: 100, reach: 0) == [(90, 100)]
}

test "a grain goes to the nearest stretch that it fits in, and to either one in a tie" {
  gaps = places([(0, 20), (48, 54), (80, 100)])
  expect choices(gaps, 10, target: 49, reach: 0) == [(10, 20)]
  expect choices(gaps, 10, target: 50, reach: 0) == [(10, 20), (80, 90)]
  expect choices(gaps, 10, target: 51, reach: 0) == [(80, 90)]
}

test "a grain that fits nowhere fills one of the longer stretches" {
  gaps = places([(0, 20), (30, 35), (40, 50)])
  expect choices(gaps, 500, target: 25, reach: 25) == [(0, 20), (40, 50)]
}

test "half of the longest stretch is rounded down" {
  gaps = places([(0, 21), (30, 39), (40, 50)])
  expect choices(gaps, 500, target: 25, reach: 25) == [(0, 21), (40, 50)]
}

test "grains don't pile up at the edges of stretches" {
  gaps = places([(0, 6), (50, 54)])
  var rng = random.new(2), counts = Map<Int, Int>()
  for _ in 0..4000 { counts.increment(gaps.choose(4, 30, 100, edit rng).from) }
  expect counts.keys().sorted() == [0, 1, 2, 50]
  expect counts.all((_, count) => 900 < count < 1100)
}

test "a choice is always found" (layout: List<(u8, u8)>, size: u8, target: u16, reach: u8) {
  var ranges: List<(Int, Int)> = [(0, 4)], end = 4
  for (gap, extra) in layout {
    ranges.push((end + gap, end + gap + extra + 4))
    end += Int(gap) + extra + 4
  }

  var rng = random.new(3)
  chosen = places(ranges).choose(Int(size) + 4, target, reach, edit rng)
  expect ranges.any(((from, to)) => from <= chosen.from and chosen.to <= to)
}

fn pairs_of(from: Places, offset: Int) -> List<(Int, Int)> {
  paired = from.paired(offset) else return []
  paired.stretches.map(stretch => (stretch.from, stretch.to))
}

test "the two sides may be in one stretch, or in different ones" {
  gaps = places([(0, 30), (40, 50), (60, 100)])
  expect pairs_of(gaps, 0) == [(0, 30), (40, 50), (60, 100)]
  expect pairs_of(gaps, 25) == [(0, 5), (15, 25), (40, 50), (60, 75)]
  expect pairs_of(gaps, 96) == [(0, 4)]
  expect pairs_of(gaps, 97).is_empty()
}

test "a left side keeps room for the right, unless there's too little everywhere" {
  (offset, from, to) = each((0, 90, 100), (20, 70, 80), (90, 0, 10), (93, 90, 100), (97, 90, 100))
  var rng = random.new(1)
  expect places([(0, 100)]).choose_left(10, offset, target: 100, reach: 0, edit rng)
    == Stretch { from, to }
}

test "a right side goes as far ahead as it can, over stretches that are too short" {
  gaps = places([(0, 30), (40, 45), (60, 80)])
  left = Stretch { from: 10, to: 20 }
  expect [0, 7, 10, 11, 32, 49, 50, 55, 500].map(limit => gaps.furthest_ahead(left, limit))
    == [0, 7, 10, 10, 10, 10, 50, 55, 60]
}

expect Places.of([]) is none
