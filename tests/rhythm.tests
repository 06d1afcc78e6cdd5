// Tests clouds whose curves have rests and jumps, at times that a float can't hold exactly.

import grains { Cloud, Curve, Grain, Recording, Settings }
import random

fn grains_of(settings: Settings) -> List<Grain> {
  var cloud = Cloud(Recording.mono([0.5; 1000], 1000), settings)
  cloud.next_grains(1 << 55)
}

fn starts_of(settings: Settings) -> List<Int> { grains_of(settings).map(grain => grain.start) }

fn even(density: Curve) -> Settings {
  Settings { seed: 1, density, irregularity: Curve.constant(0.0), voice_limit: Int.max_value() }
}

test "two bursts of three grains each begin on time, and leave their rests empty" {
  first = [(0.1, 0.0), (0.1, 10.0), (0.4, 10.0), (0.4, 0.0)]
  second = [(1.0, 0.0), (1.0, 10.0), (1.3, 10.0), (1.3, 0.0)]
  expect starts_of(even(Curve.through(first[..] + second[..]))) == [100, 200, 300, 1000, 1100, 1200]
}

// Its times are in milliseconds, which are frames. It holds `halves` halves of a grain.
data Burst { from: Int, to: Int, halves: Int, dies_away: Bool }

fn density_of(bursts: [Burst]) -> Curve {
  Curve.through(bursts.flat_map(burst => {
    (from, to) = (F64(burst.from) / 1000.0, F64(burst.to) / 1000.0)
    mean = 500.0 * F64(burst.halves) / F64(burst.to - burst.from)
    (first, last) = if burst.dies_away { (2.0 * mean, 0.0) } else { (mean, mean) }
    [(from, 0.0), (from, first), (to, last), (to, 0.0)]
  }))
}

test "every burst has its own grains and no more, however late it comes" (seed: Int) {
  var rng = random.new(seed), bursts = List<Burst>()
  var now = [0, 3_600_000, 86_400_000][rng.below(3)]
  for _ in 0..40 {
    (from, halves) = (now + 1 + rng.below(1000), 1 + rng.below(12))
    now = from + halves * (2 + rng.below(100))
    bursts.push(Burst { from, to: now, halves, dies_away: rng.chance(0.3) })
  }

  starts = starts_of(even(density_of(bursts)))
  var halves = 0
  for burst in bursts {
    within = starts.filter(start => burst.from <= start < burst.to)
    expect within.size == (halves + burst.halves).ceil_div(2) - halves.ceil_div(2)

    // It begins with a grain, unless half of a gap is left over from the burst before.
    expect within.has(burst.from) == (halves % 2 == 0)
    halves += burst.halves
  }

  expect starts.size == halves.ceil_div(2)
}

test "a burst that holds just over three grains has a fourth" {
  expect starts_of(even(Curve.through([(0.300001, 10.0), (0.300001, 0.0)]))) == [0, 100, 200, 300]
}

test "a scale with one grain for each step plays every note" {
  (beat, sample_rate) = each((0.1, 48_000), (60.0 / 110.0, 44_100))
  steps = List
    .filled_by(8, i => F64(i))
    .flat_map(note => [(note * beat, note), ((note + 1.0) * beat, note)])
  listed = grains_of(Settings {
    ..even(Curve.constant(1.0 / beat)),
    pitch: Curve.through(steps),
    duration: 7.5 * beat,
    sample_rate,
  })

  notes = listed.map(grain => (12.0 * (grain.speed() * F64(sample_rate) / 1000.0).log2()).round())
  expect notes == [0.0, 1.0, 2.0, 3.0, 4.0, 5.0, 6.0, 7.0]
}

test "a cloud that's even by the time that its density begins has a grain right then" {
  expect starts_of(Settings {
    seed: 1,
    density: Curve.through([(2.0, 0.0), (2.0, 4.0)]),
    irregularity: Curve.through([(0.0, 1.0), (1.0, 0.0)]),
    duration: 3.0,
  }) == [2000, 2250, 2500, 2750]
}

// The density is 10 for the first `open` of each second.
fn gated(seconds: Int, open: F64) -> Curve {
  Curve.through(List.filled_by(seconds, i => F64(i)).flat_map(time => {
    [(time, 0.0), (time, 10.0), (time + open, 10.0), (time + open, 0.0)]
  }))
}

test "an even cloud that's gated once a second comes in on every beat" {
  expect starts_of(even(gated(3, 0.25))) == [0, 100, 200, 1000, 1100, 1200, 2000, 2100, 2200]
}

test "a gate that's shorter than a gap has a grain every time" {
  expect starts_of(even(gated(6, 0.05))) == [0, 1000, 2000, 3000, 4000, 5000]
}

test "rain through a short gate keeps its density" {
  expect 420 <= grains_of(Settings { seed: each(1..6), density: gated(1000, 0.05) }).size <= 580
}

test "an even burst that follows rain begins on time" {
  starts = starts_of(Settings {
    seed: each(1..20),
    density: Curve.through([(1.0, 40.0), (1.0, 0.0), (2.0, 0.0), (2.0, 4.0)]),
    irregularity: Curve.through([(1.5, 1.0), (1.5, 0.0)]),
    duration: 3.0,
  })

  expect starts.filter(start => start > 1000) == [2000, 2250, 2500, 2750]
}

test "a density that only touches zero leaves the gap under way to go on" {
  density = Curve.through([(0.0, 5.0), (1.0, 0.0), (2.0, 5.0)])
  expect starts_of(Settings { ..even(density), duration: 1.9 }) == [0, 225, 553, 1447, 1775]
}

test "a burst that swells from a rest has a grain as soon as it begins to" {
  density = Curve.through([(0.0, 5.0), (1.0, 0.0), (1.5, 0.0), (2.5, 5.0)])
  expect starts_of(Settings { ..even(density), duration: 2.45 }) == [0, 225, 553, 1500, 2132, 2394]
}
