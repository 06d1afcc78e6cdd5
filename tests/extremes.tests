// Tests settings that are allowed but unlikely.

import grains { Cloud, Curve, Recording, Settings }
import random
import ./helpers { all_time, level, odd_curve, odd_times, pick }

test "any allowed settings give finite samples, and grains that keep the rules" (seed: Int) {
  var rng = random.new(seed)
  rates = [1000, 44_100, 768_000]
  frames = pick([4, 5, 9, 500], edit rng)
  recording = Recording.mono(List.filled_by(frames, _ => F32(rng.float())), pick(rates, edit rng))
  voice_limit = 1 + rng.below(5)
  var cloud = Cloud(recording, Settings {
    seed,
    density: odd_curve(:density, edit rng),
    irregularity: odd_curve(:irregularity, edit rng),
    length: odd_curve(:length, edit rng),
    length_spread: odd_curve(:length_spread, edit rng),
    position: odd_curve(:position, edit rng),
    position_spread: odd_curve(:position_spread, edit rng),
    pitch: odd_curve(:pitch, edit rng),
    pitch_spread: odd_curve(:pitch_spread, edit rng),
    pan: odd_curve(:pan, edit rng),
    pan_spread: odd_curve(:pan_spread, edit rng),
    gain: odd_curve(:gain, edit rng),
    gain_spread: odd_curve(:gain_spread, edit rng),
    fade_in: odd_curve(:fade_in, edit rng),
    fade_out: odd_curve(:fade_out, edit rng),
    width: odd_curve(:width, edit rng),
    voice_limit,
    sample_rate: pick(rates, edit rng),
  })

  var lister = copy cloud
  listed = lister.next_grains(16)
  expect cloud.next_block(16).all(sample => sample.is_finite())
  for grain in listed {
    expect 0 <= grain.first_read() and grain.last_read() < frames
    expect listed.count(other => other.sounds_at(grain.start)) <= voice_limit
  }
}

test "odd curves can be listed to the end of time, and give the grains that they hold" (seed: Int) {
  var rng = random.new(seed), pairs: List<(F64, F64)> = [(0.0, 0.0)], area = 0.0
  late_times = odd_times[..] + [3600.1, 1e9 - 0.3, 1e9 - 1e-6]
  for time in List.filled_by(6, _ => pick(late_times, edit rng)).sorted() {
    // A rise and a fall hold a few grains between them, if the density's range allows that many.
    (from, _) = pairs.last() else never
    peak = min(pick([1e-300, 3.0, 9.0 * rng.float()], edit rng) / (time - from), 1e6)
    pairs.extend([(from + rng.float() * (time - from), peak), (time, 0.0)])
    area += peak * (time - from) / 2.0
  }

  rates = [1000, 44_100, 768_000]
  var cloud = Cloud(level(frames: 500, rate: pick(rates, edit rng)), Settings {
    seed,
    density: Curve.through(pairs),
    irregularity: Curve.constant(0.0),
    length: odd_curve(:length, edit rng),
    length_spread: odd_curve(:length_spread, edit rng),
    pitch: odd_curve(:pitch, edit rng),
    pitch_spread: odd_curve(:pitch_spread, edit rng),
    sample_rate: pick(rates, edit rng),
  })

  count = F64(cloud.next_grains(all_time).size)
  expect cloud.is_finished() and count.is_near(area, 1.001)
}

test "a sparse cloud is listed years ahead, without going through the frames between" {
  settings = Settings { seed: 0, density: Curve.constant(1e-8), irregularity: Curve.constant(0.0) }
  var cloud = Cloud(level(frames: 100, rate: 48_000), settings)
  starts = cloud.next_grains(all_time).map(grain => grain.start)
  expect starts == List.filled_by(10, n => n * 100_000_000 * 48_000)
  expect cloud.is_finished()
}

test "a density that begins very faintly doesn't end the cloud" {
  var cloud = Cloud(level(frames: 100), Settings {
    seed: 0,
    density: Curve.through([(0.0, 0.0), (1.0, 1e-200), (1.0, 10.0)]),
    irregularity: Curve.constant(1e-250),
  })

  expect cloud.next_grains(2000).size == 10
}

test "a spike of density decades into a cloud takes no grain from the burst after it" {
  late = 1e9 - 1.0
  spike = [(late, 0.0), (late, 1e6), (late, 0.0)]
  burst = [(late, 10.0), (late + 0.25, 10.0), (late + 0.25, 0.0)]
  var cloud = Cloud(level(frames: 100), Settings {
    seed: 0,
    density: Curve.through(spike[..] + burst[..]),
    irregularity: Curve.constant(0.0),
  })

  expect cloud.next_grains(all_time).size == 3
}

test "an even burst begins with a grain, even if it's too faint for a float to hold its area" {
  after = each([(2.0, 5e-324), (2.0, 0.0)], [(2.0, 5e-324), (2.05, 10.0)])
  var cloud = Cloud(level(frames: 100), Settings {
    seed: 0,
    density: Curve.through([(0.25, 10.0), (0.25, 0.0), (1.0, 0.0)][..] + after[..]),
    irregularity: Curve.constant(0.0),
  })

  expect cloud.next_grains(2100).map(grain => grain.start) == [0, 100, 200, 1000]
}

test "odd changes, however late, give finite samples and grains in their own blocks" (seed: Int) {
  var rng = random.new(seed)
  rate = pick([1000, 44_100, 768_000], edit rng)
  var cloud = Cloud(level(frames: 500, rate: rate), Settings { seed, density: Curve.constant(0.0) })
  _ = cloud.next_grains(pick([0, 3600 * rate, 1_000_000_000 * rate - 20], edit rng))
  for _ in 0..8 {
    cloud.change(Settings {
      seed,
      density: odd_curve(:density, edit rng),
      irregularity: odd_curve(:irregularity, edit rng),
      length: odd_curve(:length, edit rng),
      gain: odd_curve(:gain, edit rng),
      duration: if rng.chance(0.7) { none } else { pick(odd_times, edit rng) },
    })

    var lister = copy cloud
    (from, size) = (cloud.now, rng.below(8))
    expect lister.next_grains(size).all(grain => from <= grain.start < from + size)
    expect cloud.next_block(size).all(sample => sample.is_finite())
  }
}

test "an even burst that a change begins has its first grain, however faint it is" {
  var cloud = Cloud(level(frames: 100), Settings {
    seed: 0,
    density: Curve.constant(0.0),
    irregularity: Curve.constant(0.0),
  })

  _ = cloud.next_grains(130)
  cloud.glide(:density, to: each(5e-324, 1e-200, 1e-3), seconds: each(0.0, 5e-324, 1.0, 1e8))
  expect cloud.next_grains(100).map(grain => grain.start) == [130]
}
