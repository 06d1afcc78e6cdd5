// Tests when grains are due: bursts, rests and irregular gaps, often at times that a float can't
// hold exactly.

import grains { Cloud, Curve, Settings }
import random
import ./helpers { all_time, even_along, even_until, grains_of, level, pick }

fn starts_of(settings: Settings) -> List<Int> { grains_of(settings).map(grain => grain.start) }

test "two bursts of three grains each begin on time, and leave their rests empty" {
  first = [(0.1, 0.0), (0.1, 10.0), (0.4, 10.0), (0.4, 0.0)]
  second = [(1.0, 0.0), (1.0, 10.0), (1.3, 10.0), (1.3, 0.0)]
  expect starts_of(even_along(Curve.through(first[..] + second[..])))
    == [100, 200, 300, 1000, 1100, 1200]
}

// Its times are in milliseconds, which are frames. It holds `halves` halves of a grain.
data Burst { from: Int, to: Int, halves: Int, dies_away: Bool }

fn density_of(bursts: [Burst]) -> Curve {
  Curve.through(bursts.flat_map(burst => {
    (from, to) = (F64(burst.from) / 1000.0, F64(burst.to) / 1000.0)
    mean = 500.0 * F64(burst.halves) / F64(burst.to - burst.from)
    (first, last) = if burst.dies_away { (2.0 * mean, 0.0) } else { (mean, mean) }
    [(from, 0.0), (from, first), (to, last), (to, 0.0)]
  }))
}

test "every burst has its own grains and no more, however late it comes" (seed: Int) {
  var rng = random.new(seed), bursts = List<Burst>()
  var now = pick([0, 3_600_000, 86_400_000], edit rng)
  for _ in 0..40 {
    (from, halves) = (now + 1 + rng.below(1000), 1 + rng.below(12))
    now = from + halves * (2 + rng.below(100))
    bursts.push(Burst { from, to: now, halves, dies_away: rng.chance(0.3) })
  }

  starts = starts_of(even_along(density_of(bursts)))
  for burst in bursts {
    within = starts.filter(start => burst.from <= start < burst.to)
    expect within.size == burst.halves.ceil_div(2) and within[0] == burst.from
  }

  expect starts.size == bursts.sum(burst => burst.halves.ceil_div(2))
}

test "a burst that holds just over three grains has a fourth" {
  expect starts_of(even_along(Curve.through([(0.300001, 10.0), (0.300001, 0.0)])))
    == [0, 100, 200, 300]
}

test "a grain that's due in the last half frame of a burst plays, and one just after it doesn't" {
  density = 1000.0 / 99.7
  expect starts_of(even_along(Curve.through([(0.1, density), (0.1, 0.0)]))) == [0, 100]
  expect starts_of(even_along(Curve.through([(0.0996, density), (0.0996, 0.0)]))) == [0]
}

test "a cloud that's even by the time that its density begins has a grain right then" {
  expect starts_of(Settings {
    seed: 1,
    density: Curve.through([(2.0, 0.0), (2.0, 4.0)]),
    irregularity: Curve.through([(0.0, 1.0), (1.0, 0.0)]),
    duration: 3.0,
  }) == [2000, 2250, 2500, 2750]
}

// The density is 10 for the first `open` of each second.
fn gated(seconds: Int, open: F64) -> Curve {
  Curve.through(List.filled_by(seconds, i => F64(i)).flat_map(time => {
    [(time, 0.0), (time, 10.0), (time + open, 10.0), (time + open, 0.0)]
  }))
}

test "an even cloud that's gated once a second comes in on every beat" {
  expect starts_of(even_along(gated(3, 0.25))) == [0, 100, 200, 1000, 1100, 1200, 2000, 2100, 2200]
}

test "a gate that's shorter than a gap has a grain every time" {
  expect starts_of(even_along(gated(6, 0.05))) == [0, 1000, 2000, 3000, 4000, 5000]
}

test "rain through a short gate keeps its density" {
  expect 420 <= grains_of(Settings { seed: each(1..6), density: gated(1000, 0.05) }).size <= 580
}

test "an even burst that follows rain begins on time" {
  starts = starts_of(Settings {
    seed: each(1..20),
    density: Curve.through([(1.0, 40.0), (1.0, 0.0), (2.0, 0.0), (2.0, 4.0)]),
    irregularity: Curve.through([(1.5, 1.0), (1.5, 0.0)]),
    duration: 3.0,
  })

  expect starts.filter(start => start > 1000) == [2000, 2250, 2500, 2750]
}

test "a density that only touches zero leaves the gap under way to go on" {
  density = Curve.through([(0.0, 5.0), (1.0, 0.0), (2.0, 5.0)])
  expect starts_of(Settings { ..even_along(density), duration: 1.9 }) == [0, 225, 553, 1447, 1775]
}

test "a burst that swells from a rest has a grain as soon as it begins to" {
  density = Curve.through([(0.0, 5.0), (1.0, 0.0), (1.5, 0.0), (2.5, 5.0)])
  expect starts_of(Settings { ..even_along(density), duration: 2.45 })
    == [0, 225, 553, 1500, 2132, 2394]
}

// Draws jumps and slopes that begin and end at zero, and are above it from the start.
fn draw_burst(from: F64, edit rng: random.Rng) -> List<(F64, F64)> {
  var pairs: List<(F64, F64)> = [(from, 0.0)], now = from
  for _ in 0..=rng.below(3) {
    density = pick([5e-324, 1e-200, 10.0, 0.1 + 50.0 * rng.float()], edit rng)
    if rng.chance(0.5) { pairs.push((now, density)) }
    now += pick([1e-5, 0.25, 0.001 + rng.float()], edit rng)
    pairs.push((now, density))
  }

  pairs + [(now + pick([0.0, rng.float()], edit rng), 0.0)]
}

test "an even burst begins with a grain and plays as it would alone, whatever came before" (
  seed: Int,
) {
  var rng = random.new(seed), before = List<(F64, F64)>()
  var now = pick([0.0, 3600.1, 1e7], edit rng)
  for _ in 0..=rng.below(4) {
    before.append(draw_burst(now, edit rng))
    now = (before.last() else never).0

    // Neither a point in a rest nor a spike that takes no time ends it.
    half = pick([0.6e-6, 0.0002, 0.001 + rng.float()], edit rng)
    if rng.chance(0.5) { before.push((now + half, 0.0)) }
    if rng.chance(0.3) {
      before.extend([0.0, 30.0, 0.0].map(density => (now + half, density)))
    }

    now += 2.0 * half
  }

  burst = draw_burst(now, edit rng)
  irregularity = Curve.through([(now, pick([0.0, 1.0, rng.float()], edit rng)), (now, 0.0)])
  [earlier, alone, both] = [before[..], burst[..], before + burst].map(pairs => {
    starts_of(Settings { ..even_along(Curve.through(pairs)), seed, irregularity })
  }) else never

  expect F64(alone[0]) == (1000.0 * now).round()
  expect both == earlier + alone
}

test "a spike in a rest doesn't move the faint burst after it" {
  spike = [(0.5, 0.0), (0.5, 30.0), (0.5, 0.0)]
  burst = [(0.8384995, 0.0), (0.8384995, 1e-200)]
  expect starts_of(even_along(Curve.through(spike[..] + burst[..]))) == [838]
}

test "a rest is more than a microsecond, whenever it comes" (seed: Int) {
  var rng = random.new(seed)
  from = pick([0, 3_600_000, 86_400_000], edit rng) + rng.below(5000)
  (nanoseconds, is_rest) = each((0, false), (900, false), (1000, false), (1100, true))
  (begins, stops) = (F64(from) / 1000.0, F64(from + 250) / 1000.0)
  (resumes, ends) = (F64(1_000_000 * (from + 250) + nanoseconds) / 1e9, F64(from + 440) / 1000.0)
  first = [(begins, 0.0), (begins, 10.0), (stops, 10.0), (stops, 0.0)]
  second = [(resumes, 0.0), (resumes, 10.0), (ends, 10.0), (ends, 0.0)]
  expect starts_of(even_along(Curve.through(first[..] + second[..]))).map(start => start - from)
    == if is_rest { [0, 100, 200, 250, 350] } else { [0, 100, 200, 300, 400] }
}

test "after a rest, an irregular cloud waits a new gap, by the irregularity where it rises" {
  (rough, mean) = each((1.0, 100), (0.25, 25))
  density = Curve.through([(0.25, 10.0), (0.25, 0.0), (1.0, 0.0), (1.0, 10.0)])
  irregularity = Curve.through([(1.0, 0.0), (1.0, rough)])
  waits = List.filled_by(400, seed => {
    starts_of(Settings { ..even_along(density), seed, irregularity, duration: 3.0 })[3] - 1000
  })

  // Among independent events, 1/e of the gaps are longer than the mean.
  expect (F64(waits.sum()) / F64(400 * mean)).is_near(1.0, 0.15)
  expect (F64(waits.count(wait => wait > mean)) / 400.0).is_near(0.368, 0.07)
}

test "grains play on through a rest, and a burst still needs a voice and time to begin" {
  var cloud = Cloud(level(frames: 2000), Settings {
    ..even_along(gated(6, 0.05)),
    length: Curve.constant(1.5),
    voice_limit: 1,
    duration: 4.0,
  })

  var lister = copy cloud
  expect lister.next_grains(6000).map(grain => grain.start) == [0, 2000]
  expect lister.skipped() == 2 and lister.is_finished()
  expect cloud.next_block(1499)[2..].all(sample => sample > 0.0)
}

test "a sparse cloud is listed years ahead, without going through the frames between" {
  settings = Settings { seed: 0, density: Curve.constant(1e-8), irregularity: Curve.constant(0.0) }
  var cloud = Cloud(level(frames: 100, rate: 48_000), settings)
  starts = cloud.next_grains(all_time).map(grain => grain.start)
  expect starts == List.filled_by(10, n => n * 100_000_000 * 48_000)
  expect cloud.is_finished()
}

test "a density that begins very faintly doesn't end the cloud" {
  var cloud = Cloud(level(frames: 100), Settings {
    seed: 0,
    density: Curve.through([(0.0, 0.0), (1.0, 1e-200), (1.0, 10.0)]),
    irregularity: Curve.constant(1e-250),
  })

  expect cloud.next_grains(2000).size == 10
}

test "a spike of density decades into a cloud takes no grain from the burst after it" {
  late = 1e9 - 1.0
  spike = [(late, 0.0), (late, 1e6), (late, 0.0)]
  burst = [(late, 10.0), (late + 0.25, 10.0), (late + 0.25, 0.0)]
  var cloud = Cloud(level(frames: 100), Settings {
    seed: 0,
    density: Curve.through(spike[..] + burst[..]),
    irregularity: Curve.constant(0.0),
  })

  expect cloud.next_grains(all_time).size == 3
}

test "an even burst begins with a grain, even if it's too faint for a float to hold its area" {
  after = each([(2.0, 5e-324), (2.0, 0.0)], [(2.0, 5e-324), (2.05, 10.0)])
  var cloud = Cloud(level(frames: 100), Settings {
    seed: 0,
    density: Curve.through([(0.25, 10.0), (0.25, 0.0), (1.0, 0.0)][..] + after[..]),
    irregularity: Curve.constant(0.0),
  })

  expect cloud.next_grains(2100).map(grain => grain.start) == [0, 100, 200, 1000]
}

test "no grain begins after 10^9 seconds, and one may just before" {
  density = Curve.through([(1e9 - 1.0, 0.0), (1e9 - 1.0, 2.0)])
  expect grains_of(even_along(density)).map(grain => grain.start)
    == [999_999_999_000, 999_999_999_500]
}

fn gaps_of(settings: Settings) -> List<Int> {
  listed = grains_of(settings)
  List.filled_by(listed.size - 1, i => listed[i + 1].start - listed[i].start)
}

test "irregularity is read as a grain begins, and sets the gap after it" {
  gaps = gaps_of(Settings {
    ..even_until(2.0, density: 10.0),
    irregularity: Curve.through([(0.5, 0.0), (0.5, 1.0)]),
  })

  expect gaps[..5] == [100; 5] and gaps[5] != 100
}

test "a partly irregular cloud keeps its density, and that much of each gap is random" {
  gaps =
    gaps_of(Settings { ..even_until(300.0, density: 10.0), irregularity: Curve.constant(0.25) })
  expect 2950 < gaps.size < 3050 and gaps.min() == 75
}

test "an irregular cloud begins after a random gap" {
  starts = List.filled_by(300, seed => grains_of(Settings { seed, duration: 1.0 })[0].start)
  expect 42 * 300 < starts.sum() < 58 * 300
}
