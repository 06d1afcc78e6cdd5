// Tests how the starts and lengths of grains are rounded to whole frames.

import grains { Cloud, Curve, Recording, Settings }
import random
import ./helpers { even, even_until, grains_of, level, pick }

fn one_second(rate: Size) -> Recording { level(frames: rate, rate: rate) }

test "a grain that's due halfway between two frames begins on the later one" {
  var cloud = Cloud(one_second(44_100), even(40.0, length: 0.05, voice_limit: 2))
  expect cloud.next_grains(8000).map(grain => grain.start)
    == [0, 1103, 2205, 3308, 4410, 5513, 6615, 7718]
}

test "a grain that's due just before halfway begins on the earlier frame" {
  var cloud = Cloud(level(), even(1000.0 / (100.5 - 1e-10), length: 0.05, voice_limit: 1))
  expect cloud.next_grains(200).map(grain => grain.start) == [0, 100]
}

test "an even cloud with just enough voices plays every grain" {
  (rate, density, length, voice_limit, frames) = each(
    (44_100, 40, 0.05, 2, 2205),
    (44_100, 640, 0.1, 64, 4410),
    (48_000, 1280, 0.05, 64, 2400),
    (44_100, 16, 0.125, 2, 5512),
    (48_000, 13, 2.0 / 13.0, 2, 7384),
  )

  var cloud = Cloud(one_second(rate), even(F64(density), length, voice_limit))
  expect cloud.next_grains(10 * rate).map(grain => Int(grain.length))
    == List.filled(10 * density, frames)
  expect cloud.skipped() == 0
}

test "a length is rounded down, unless it's whole apart from rounding, and is at least 3 frames" {
  (length, frames) = each((0.29, 13_920), (0.29 - 1e-12, 13_919), (0.00008, 3), (0.0, 3))
  var cloud = Cloud(one_second(48_000), even(1.0, length, voice_limit: 1))
  expect cloud.next_grains(1)[0].length == frames
}

test "a grain lasts at least 3 frames" {
  (seconds, frames) = each((0.0, 3), (0.002, 3), (0.004, 4))
  listed = grains_of(Settings { ..even_until(1.0, density: 1.0), length: Curve.constant(seconds) })
  expect listed[0].length == frames and not listed[0].is_shortened
}

fn draw_rate(edit rng: random.Rng) -> Int {
  pick([1000, 22_050, 44_100, 48_000, 768_000, 1000 + rng.below(767_000)], edit rng)
}

// Draws a frame that's at the start, or up to a second, an hour or a day in.
fn draw_frame(rate: Int, edit rng: random.Rng) -> Int {
  rng.below(1 + pick([0, 1, 3600, 86_400], edit rng) * rate)
}

// Returns a cloud that rests until a time.
fn beginning_at(time: F64, settings: Settings) -> Cloud {
  points = settings.density.points.map(point => (time + point.time, point.value))
  Cloud(level(), Settings { ..settings, density: Curve.through([(time, 0.0)][..] + points) })
}

// Finds the last time at which a burst can begin, and still have its first grain on this frame.
fn tipping_point(frame: Int, rate: Int, settings: Settings) -> F64 {
  var early = F64(frame) / F64(rate), late = F64(frame + 1) / F64(rate)
  for _ in 0..56 {
    middle = (early + late) / 2.0
    var cloud = beginning_at(middle, settings)
    if cloud.next_grains(frame + 1).is_empty() { late = middle } else { early = middle }
  }

  early
}

test "a steady even cloud skips no grain while density times length is within the voice limit" (
  seed: Int,
) {
  var rng = random.new(seed)
  (rate, limit) = (draw_rate(edit rng), pick([1, 2, 2, 4, 1 + rng.below(64)], edit rng))
  frames = F64(limit + 3 + rng.below(900)) + pick([0.0, 0.0, 0.5, rng.float()], edit rng)
  length =
    frames / F64(rate) * (1.0 - pick([0.0, 0.0, 10.0.pow(-6.0 - 10.0 * rng.float())], edit rng))
  var density = F64(limit) / length
  if density * length > F64(limit) { density = density.nextafter(0.0) }
  settings = Settings { ..even(density, length, limit), sample_rate: rate }

  // However a time is rounded, there's one at which the least error would tip it either way.
  first = draw_frame(rate, edit rng)
  var cloud = beginning_at(
    each(
      F64(first) / F64(rate),
      (F64(first) + 0.5) / F64(rate),
      tipping_point(first, rate, settings),
    ),
    settings,
  )

  // A fader that's held still keeps the density steady too.
  has_fader = rng.chance(0.5)
  _ = cloud.next_grains(first + 2)
  while cloud.started() + cloud.skipped() < 300 {
    if has_fader {
      cloud.glide(:density, to: density, seconds: 0.01 * rng.float())
    }

    _ = cloud.next_grains(1 + rng.below(3000 / limit))
  }

  expect cloud.skipped() == 0
}

// A slow model in whole numbers. `area` is the number of grains that are due so far, times the
// rate.
test "grains begin on the nearest frame, and the later of two, however the density jumps" (
  seed: Int,
) {
  var rng = random.new(seed)
  rate = draw_rate(edit rng)
  var cloud =
    Cloud(level(), Settings { ..even(0.0, length: 0.0, voice_limit: 1000), sample_rate: rate })
  _ = cloud.next_grains(draw_frame(rate, edit rng))

  var starts = List<Int>(), expected = List<(Int, Bool)>(), area = 0
  for _ in 0..20 {
    density = 2 * rate / pick([4, 5, 8, 25, 100, 2 + rng.below(200)], edit rng)
    size = 1 + rng.below(100)
    while expected.size * rate < area + size * density {
      halves = 2 * (expected.size * rate - area) + density

      // Late in a cloud, a thousandth of a frame and of a gap may be put down to rounding.
      short = 1.0 - F64(halves % (2 * density)) / F64(2 * density)
      may_tie = cloud.now > 60 * rate and short <= 0.001 * (1.0 + F64(rate) / F64(density))
      expected.push((cloud.now + halves / (2 * density), may_tie))
    }

    area += size * density
    cloud.glide(:density, to: F64(density), seconds: 0.0)
    starts.append(cloud.next_grains(size).map(grain => grain.start))
  }

  // The last grain may begin just after the last block, and then so may the one that follows it.
  starts.append(cloud.next_grains(1).map(grain => grain.start))
  expect expected.size <= starts.size
    and starts[expected.size..].all(start => start == cloud.now - 1)
  for at, (start, may_tie) in expected {
    expect starts[at] == start or (may_tie and starts[at] == start + 1)
  }
}

test "on a slope too, a grain begins on the later frame in a tie, and not if it's any earlier" (
  seed: Int,
) {
  var rng = random.new(seed)
  rate = draw_rate(edit rng)
  (first, wait) = (draw_frame(rate, edit rng), 20 + rng.below(400))
  (fraction, later) = each((0.5, 1), (0.499, 0))

  // The density rises or falls, so that the fourth grain is due after `due` seconds.
  due = (F64(wait) + fraction) / F64(rate)
  initial = pick([0.0, 4.0 * rng.float() / due], edit rng)
  density = Curve.through([(0.0, initial), (2.0 * due, 12.0 / due - 3.0 * initial)])
  var cloud = beginning_at(F64(first) / F64(rate), Settings {
    ..even(0.0, length: 0.0, voice_limit: 1000),
    density,
    sample_rate: rate,
  })

  expect cloud.next_grains(first + wait + 2)[3].start == first + wait + later
}

test "a length that glides is rounded down, and keeps each whole number that it passes" (
  seed: Int,
) {
  var rng = random.new(seed)
  rate = draw_rate(edit rng)
  (from, to, steps) = (3 + rng.below(900), 3 + rng.below(900), 1 + rng.below(12))
  var cloud = Cloud(level(), Settings {
    ..even(0.0, length: F64(from) / F64(rate), voice_limit: 1000),
    sample_rate: rate,
  })

  _ = cloud.next_grains(draw_frame(rate, edit rng))

  // A grain is due every 50 frames.
  cloud.glide(:density, to: F64(rate) / 50.0, seconds: 0.0)
  cloud.glide(:length, to: F64(to) / F64(rate), seconds: F64(50 * steps) / F64(rate))
  expect cloud.next_grains(50 * steps + 1).map(grain => Int(grain.length))
    == List.filled_by(steps + 1, step => (from * (steps - step) + to * step) / steps)
}
