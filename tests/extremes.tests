// Tests that the rules still hold at the ends of the settings' ranges, and at the end of time.

import grains { Cloud, Curve, Recording, Settings }
import random
import ./helpers { all_time, level, odd_curve, odd_times, pick }

test "any allowed settings give finite samples, and grains that keep the rules" (seed: Int) {
  var rng = random.new(seed)
  rates = [1000, 44_100, 768_000]
  frames = pick([4, 5, 9, 500], edit rng)
  recording = Recording.mono(List.filled_by(frames, _ => F32(rng.float())), pick(rates, edit rng))
  voice_limit = 1 + rng.below(5)
  var cloud = Cloud(recording, Settings {
    seed,
    density: odd_curve(:density, edit rng),
    irregularity: odd_curve(:irregularity, edit rng),
    length: odd_curve(:length, edit rng),
    length_spread: odd_curve(:length_spread, edit rng),
    position: odd_curve(:position, edit rng),
    position_spread: odd_curve(:position_spread, edit rng),
    pitch: odd_curve(:pitch, edit rng),
    pitch_spread: odd_curve(:pitch_spread, edit rng),
    pan: odd_curve(:pan, edit rng),
    pan_spread: odd_curve(:pan_spread, edit rng),
    gain: odd_curve(:gain, edit rng),
    gain_spread: odd_curve(:gain_spread, edit rng),
    fade_in: odd_curve(:fade_in, edit rng),
    fade_out: odd_curve(:fade_out, edit rng),
    width: odd_curve(:width, edit rng),
    voice_limit,
    sample_rate: pick(rates, edit rng),
  })

  var lister = copy cloud
  listed = lister.next_grains(16)
  expect cloud.next_block(16).all(sample => sample.is_finite())
  for grain in listed {
    expect 0 <= grain.first_read() and grain.last_read() < frames
    expect listed.count(other => other.sounds_at(grain.start)) <= voice_limit
  }
}

test "the ends of every range give finite samples" {
  loudest = List.filled_by(each(4, 5, 300), i => if i % 2 == 0 { F32(1e10) } else { -1e10 })
  (from_rate, to_rate) = each((1000, 768_000), (768_000, 1000))
  var cloud = Cloud(Recording.mono(loudest, from_rate), Settings {
    seed: Int.min_value(),
    density: Curve.constant(1e6),
    length: Curve.constant(each(0.0, 600.0)),
    length_spread: Curve.constant(1.0),
    position: Curve.constant(each(0.0, 1.0)),
    pitch: Curve.constant(each(-48.0, 48.0)),
    pitch_spread: Curve.constant(48.0),
    pan: Curve.constant(1.0),
    pan_spread: Curve.constant(2.0),
    gain: Curve.constant(1000.0),
    gain_spread: Curve.constant(1.0),
    sample_rate: to_rate,
  })

  expect cloud.next_block(8).all(sample => sample.is_finite()) and cloud.started() > 0
}

test "odd curves can be listed to the end of time, and give the grains that they hold" (seed: Int) {
  var rng = random.new(seed), pairs: List<(F64, F64)> = [(0.0, 0.0)], area = 0.0
  late_times = odd_times[..] + [3600.1, 1e9 - 0.3, 1e9 - 1e-6]
  for time in List.filled_by(6, _ => pick(late_times, edit rng)).sorted() {
    // A rise and a fall hold a few grains between them, if the density's range allows that many.
    (from, _) = pairs.last() else never
    peak = min(pick([1e-300, 3.0, 9.0 * rng.float()], edit rng) / (time - from), 1e6)
    pairs.extend([(from + rng.float() * (time - from), peak), (time, 0.0)])
    area += peak * (time - from) / 2.0
  }

  rates = [1000, 44_100, 768_000]
  var cloud = Cloud(level(frames: 500, rate: pick(rates, edit rng)), Settings {
    seed,
    density: Curve.through(pairs),
    irregularity: Curve.constant(0.0),
    length: odd_curve(:length, edit rng),
    length_spread: odd_curve(:length_spread, edit rng),
    pitch: odd_curve(:pitch, edit rng),
    pitch_spread: odd_curve(:pitch_spread, edit rng),
    sample_rate: pick(rates, edit rng),
  })

  count = F64(cloud.next_grains(all_time).size)
  expect cloud.is_finished() and count.is_near(area, 1.001)
}

test "odd changes, however late, give finite samples and grains in their own blocks" (seed: Int) {
  var rng = random.new(seed)
  rate = pick([1000, 44_100, 768_000], edit rng)
  var cloud = Cloud(level(frames: 500, rate: rate), Settings { seed, density: Curve.constant(0.0) })
  _ = cloud.next_grains(pick([0, 3600 * rate, 1_000_000_000 * rate - 20], edit rng))
  for _ in 0..8 {
    cloud.change(Settings {
      seed,
      density: odd_curve(:density, edit rng),
      irregularity: odd_curve(:irregularity, edit rng),
      length: odd_curve(:length, edit rng),
      gain: odd_curve(:gain, edit rng),
      duration: if rng.chance(0.7) { none } else { pick(odd_times, edit rng) },
    })

    var lister = copy cloud
    (from, size) = (cloud.now, rng.below(8))
    expect lister.next_grains(size).all(grain => from <= grain.start < from + size)
    expect cloud.next_block(size).all(sample => sample.is_finite())
  }
}
