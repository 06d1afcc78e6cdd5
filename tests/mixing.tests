// Tests the samples that a user of the package gets.

import grains { Cloud, Curve, Grain, Recording, Settings }
import math { pi, tau }
import random
import ./helpers { bits, even, level }

fn noise(size: Size) -> List<F32> {
  var rng = random.new(5)
  List.filled_by(size, _ => F32(2.0 * rng.float() - 1.0))
}

fn recording_of(samples: [F32], is_stereo: Bool) -> Recording {
  if is_stereo { Recording.stereo(samples, 1000) } else { Recording.mono(samples, 1000) }
}

// Everything varies, and for part of the time there are too few voices.
fn restless(seed: Int) -> Settings {
  Settings {
    seed,
    density: Curve.through([(0.0, 20.0), (0.2, 900.0), (0.3, 0.0), (0.35, 0.0), (0.35, 100.0)]),
    length: Curve.through([(0.0, 0.01), (0.4, 0.08)]),
    length_spread: Curve.constant(1.0),
    position: Curve.through([(0.0, 0.0), (0.4, 1.0)]),
    position_spread: Curve.constant(0.1),
    pitch_spread: Curve.constant(24.0),
    pan_spread: Curve.constant(1.0),
    gain_spread: Curve.constant(0.5),
    fade_in: Curve.constant(0.2),
    voice_limit: 6,
    duration: 0.45,
  }
}

// The width is 0 for a while, so narrow grains and wide ones sound together.
fn widening(seed: Int) -> Settings {
  Settings { ..restless(seed), width: Curve.through([(0.1, 0.0), (0.4, 0.1)]) }
}

test "the output is identical however it's divided into blocks" (
  seed: Int,
  is_stereo: Bool,
  sizes: List<u8>,
) {
  var whole = Cloud(recording_of(noise(400), is_stereo), each(restless(seed), widening(seed)))
  var divided = copy whole, samples = List<F32>()
  for size in sizes {
    if divided.now + size <= 700 { samples.append(divided.next_block(size)) }
  }

  while divided.now < 700 { samples.append(divided.next_block(1)) }
  expect bits(samples) == bits(whole.next_block(700))
  expect (divided.started(), divided.skipped()) == (whole.started(), whole.skipped())
  expect whole.skipped() > 0 and whole.is_finished() and divided.is_finished()
}

test "mixing goes on correctly after frames that were only listed" (seed: Int, passed: u8) {
  var mixed = Cloud(recording_of(noise(400), false), restless(seed))
  var listed = copy mixed
  _ = mixed.next_block(passed)
  _ = listed.next_grains(passed)
  expect bits(listed.next_block(100)) == bits(mixed.next_block(100))
}

// A plain version of one grain's sound in one channel, before it's panned.
fn plain_sample(channel: [F32], grain: Grain, source: Int, age: Int) -> F64 {
  position = F64(source) + F64(age) * grain.speed()
  whole = position.floor().to_int() else panic("not a number")
  var sum = 0.0
  for index in whole - 1..=whole + 2 {
    d = (position - F64(index)).abs()
    weight = if d <= 1.0 {
      1.5 * d * d * d - 2.5 * d * d + 1.0
    } else {
      -0.5 * d * d * d + 2.5 * d * d - 4.0 * d + 2.0
    }

    sum += weight * F64(channel[index])
  }

  fade =
    min(1.0, min(F64(age) / F64(grain.fade_in), F64(grain.length - 1 - age) / F64(grain.fade_out)))
  sum * grain.gain * (3.0 * fade * fade - 2.0 * fade * fade * fade)
}

test "the samples are the sum of the listed grains, each played in full" (
  seed: Int,
  is_stereo: Bool,
) {
  samples = noise(400)
  var cloud = Cloud(recording_of(samples, is_stereo), each(restless(seed), widening(seed)))
  var lister = copy cloud, expected = List.filled(1400, 0.0)
  sides = List.filled_by(2, side => {
    if is_stereo { List.filled_by(200, i => samples[2 * i + side]) } else { copy samples }
  })

  for grain in lister.next_grains(700) {
    for age in 0..grain.length {
      at = 2 * (grain.start + age)
      left = plain_sample(sides[0], grain, grain.source, age)
      right = plain_sample(sides[1], grain, grain.source + grain.offset, age)
      expected[at] += left * ((1.0 - grain.pan) / 2.0).sqrt()
      expected[at + 1] += right * ((1.0 + grain.pan) / 2.0).sqrt()
    }
  }

  for at, sample in cloud.next_block(700) { expect F64(sample).is_near(expected[at], 1e-5) }
}

test "a tone that's raised a fifth and panned left is just that" {
  tone = List.filled_by(4000, i => F32((tau * 100.0 * F64(i) / 8000.0).sin()))
  var cloud = Cloud(Recording.mono(tone, 8000), Settings {
    seed: 0,
    density: Curve.constant(1.0),
    irregularity: Curve.constant(0.0),
    pitch: Curve.constant(12.0 * 1.5.log2()),
    pan: Curve.constant(-1.0),
  })

  var lister = copy cloud
  phase = tau * 100.0 * F64(lister.next_grains(1)[0].source) / 8000.0
  block = cloud.next_block(800)
  for frame in 0..800 {
    raised_cosine = (pi * F64(frame) / 799.0).sin().powi(2)
    expect F64(block[2 * frame])
      .is_near(raised_cosine * (phase + tau * 150.0 * F64(frame) / 8000.0).sin(), 0.015)
    expect block[2 * frame + 1] == 0.0
  }

  expect block[0] == 0.0 and block[2 * 799] == 0.0
}

test "a grain that's shortened fades in and out by fractions of the length that it's left with" {
  var cloud = Cloud(level(frames: 104), Settings {
    ..even(1.0, length: 2.0, duration: 0.5),
    fade_in: Curve.constant(0.25),
    fade_out: Curve.constant(0.5),
  })

  var lister = copy cloud
  expect lister.next_grains(500).map(grain => (grain.length, grain.fade_in, grain.fade_out))
    == [(101, 25, 50)]

  block = cloud.next_block(500)
  for side in 0..2 {
    peak = List.filled_by(500, frame => block[2 * frame + side]).max() else never
    expect F64(peak).is_near(0.35355, 1e-5)
  }
}

test "a block's old contents are overwritten" {
  var cloud =
    Cloud(recording_of(noise(4), false), Settings { seed: 0, density: Curve.constant(0.0) })
  var block = [F32(9.0); 4]
  cloud.fill(edit block)
  expect block == [0.0; 4] and cloud.now == 2 and cloud.is_finished()
}

test "a grain adds nothing on its first and last frames, however loud it is and short its fades" {
  length = each(3, 8, 9, 17)
  var cloud = Cloud(recording_of([1e10; 200], each(false, true)), Settings {
    seed: 0,
    density: Curve.constant(1000.0 / F64(length)),
    irregularity: Curve.constant(0.0),
    length: Curve.constant(F64(length) / 1000.0),
    gain: Curve.constant(1000.0),
    fade_in: Curve.constant(0.001),
    fade_out: Curve.constant(0.001),
  })

  // Each grain begins as the one before it ends.
  for at, sample in cloud.next_block(4 * length) {
    age = at / 2 % length
    expect if age == 0 or age == length - 1 { sample.bits() == 0 } else { sample > 7e12 }
  }
}

test "a sample and a gain of 10^-15 still sound, and a far fainter gain is silent" {
  (gain, peak) = each((1e-15, 7.071e-31), (1e-19, 0.0))
  var cloud = Cloud(recording_of([1e-15; 200], false), Settings {
    seed: 0,
    density: Curve.constant(1.0),
    irregularity: Curve.constant(0.0),
    length: Curve.constant(0.101),
    gain: Curve.constant(gain),
  })

  expect F64(cloud.next_block(101).max() else never).is_near(peak, peak / 1000.0)
}

test "a gain that's too faint to mix is still listed as it is" {
  var cloud = Cloud(level(), Settings { ..even(), gain: Curve.constant(1e-19) })

  var lister = copy cloud
  expect lister.next_grains(1)[0].gain == 1e-19
  expect cloud.next_block(1000).all(sample => sample == 0.0)
}

test "a grain that's shortened to 1 or 2 frames is silent, and one of 3 sounds in its middle" {
  (frames, length) = each((4, 1), (5, 2), (6, 3))
  var cloud = Cloud(level(frames: frames), even())
  var lister = copy cloud
  grain = lister.next_grains(1)[0]
  expect grain.is_shortened and grain.length == length
  for at, sample in cloud.next_block(4) {
    is_middle = length == 3 and at / 2 == 1
    expect if is_middle { F64(sample).is_near(0.3536, 0.00005) } else { sample == 0.0 }
  }
}
