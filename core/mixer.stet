// Turns a grain into samples.
//
// Each sample is worked out from the grain's age alone, with nothing carried over from the frame
// before, so it's the same wherever a block begins.

import ./grain { Frame, Grain, fraction_bits, whole_frame }
import ./recording { Recording, is_in_range, max_frames }

// The number of frames that are worked out side by side.
const lanes = 8

// A lower gain than this counts as zero, or it would make floats that are slow to work with. It
// leaves room for a gain of 10^-15 to be panned.
const min_gain = 1e-18

// Adds the part of a grain that falls in a block, whose first frame is `now`.
pub simd fn add_grain(recording: Recording, grain: Grain, now: Frame, edit block: [F32]) {
  require block.size % 2 == 0
  proved require grain.last_read() < recording.frames

  claim every i in 0..block.size {
    identical(block[i], with_grain((old block)[i], recording, grain, 2 * now + i))
  }

  from = max(grain.start - now, 0)
  to = min(grain.end() - now, block.size / 2)
  if from >= to { return }

  // With slices of one size, the loop below runs about 7% fewer instructions.
  left = recording.channels[0].value[..recording.frames - grain.offset]
  right = recording.channels[recording.channels.size - 1].value[grain.offset..recording.frames]
  sides_differ = recording.channels.size == 2 or grain.offset > 0
  left_gain = side_gain(grain.gain, -grain.pan)
  right_gain = side_gain(grain.gain, grain.pan)

  var frame = from
  while frame + lanes <= to {
    invariant is_added_before(frame, block, old block, recording, grain, now)

    age = now + frame - grain.start
    lefts = samples_from(left, grain, age)
    rights = if sides_differ { samples_from(right, grain, age) } else { lefts }
    edit row = block[2 * frame..2 * (frame + lanes)]
    for k in 0..lanes {
      row[2 * k] += lefts[k] * left_gain
      row[2 * k + 1] += rights[k] * right_gain
    }

    frame += lanes
  }

  for last in frame..to {
    invariant is_added_before(last, block, old block, recording, grain, now)

    age = now + last - grain.start
    block[2 * last] += sample_at(left, grain, age) * left_gain
    block[2 * last + 1] += sample_at(right, grain, age) * right_gain
  }
}

// The two sides' power adds up to the same, wherever a grain is panned.
fn side_gain(gain: F64, toward: F64) -> F32 {
  claim if 0.0 <= gain <= 2000.0 and -1.0 <= toward <= 1.0 { result.abs() <= 2002.0 }

  // Multiplying a recording's faintest sample by it gives a normal float, and so isn't slow.
  claim if 0.0 <= gain <= 2000.0 and -1.0 <= toward <= 1.0 {
    result == 0.0 or result * 1e-15 >= F32.smallest_normal()
  }

  // A gain that has glided toward zero for long enough is slow to multiply even once.
  if gain < min_gain { return 0.0 }
  panned = gain * ((1.0 + toward) / 2.0).sqrt()
  if panned < min_gain { 0.0 } else { F32(panned) }
}

// Returns a grain's faded sample from one channel of the recording. The right side's is given from
// the grain's offset on, so that both sides read the same indexes.
inline fn sample_at(channel: [F32], grain: Grain, age: Int) -> F32 {
  require 0 <= age < grain.length
  proved require grain.left_end() <= channel.size <= max_frames

  travel = age * grain.step
  at = grain.first_read() + travel / whole_frame
  fraction = i32(travel % whole_frame)
  interpolate(channel[at], channel[at + 1], channel[at + 2], channel[at + 3], fraction)
    * grain.fade(age)
}

// Returns what `sample_at` does for a row of ages. It reads the recording first, so that the
// arithmetic can be done on vectors.
inline fn samples_from(channel: [F32], grain: Grain, age: Int) -> [F32; lanes] {
  require 0 <= age and age + lanes <= grain.length
  proved require grain.left_end() <= channel.size <= max_frames

  claim every k in 0..lanes { identical(result[k], sample_at(channel, grain, age + k)) }

  var a = [F32(0.0); lanes], b = [F32(0.0); lanes], c = [F32(0.0); lanes], d = [F32(0.0); lanes]
  travel = age * grain.step
  for k in 0..lanes {
    at = grain.first_read() + ((travel + k * grain.step) >> fraction_bits)
    taps = channel[at..at + 4]
    (a[k], b[k], c[k], d[k]) = (taps[0], taps[1], taps[2], taps[3])
  }

  first_fraction = i32(travel & (whole_frame - 1))
  step_fraction = i32(grain.step & (whole_frame - 1))
  var samples = [F32(0.0); lanes]
  for k in 0..lanes {
    fraction = (first_fraction + i32(k) * step_fraction) & (whole_frame - 1)
    samples[k] = interpolate(a[k], b[k], c[k], d[k], fraction) * grain.fade(age + k)
  }

  samples
}

// Returns a point between `b` and `c` on a Catmull-Rom spline. The fraction is fixed-point.
inline fn interpolate(a: F32, b: F32, c: F32, d: F32, fraction: i32) -> F32 {
  x = F32(fraction) / F32(whole_frame)
  linear = 0.5 * (c - a)
  square = a - 2.5 * b + 2.0 * c - 0.5 * d
  cube = 0.5 * (d - a) + 1.5 * (b - c)
  ((cube * x + square) * x + linear) * x + b
}

// Returns what a sample of the output becomes when a grain is added to it. `index` counts samples
// from the start of the output, and not of a block.
pub spec fn with_grain(sample: F32, recording: Recording, grain: Grain, index: Int) -> F32 {
  if not grain.sounds_at(index / 2) or grain.last_read() >= recording.frames { return sample }
  age = index / 2 - grain.start
  if index % 2 == 0 {
    sample + sample_at(recording.channels[0].value, grain, age) * side_gain(grain.gain, -grain.pan)
  } else {
    right = recording.channels[recording.channels.size - 1].value[grain.offset..]
    sample + sample_at(right, grain, age) * side_gain(grain.gain, grain.pan)
  }
}

// What a grain adds is the same whatever the recording holds outside the frames that it says it
// reads. So keeping those frames clear keeps silence and attacks out of the sound.
pub proof fn reads_nothing_else(sample: F32, a: Recording, b: Recording, grain: Grain, index: Int) {
  require index >= 0, a.channels.size == b.channels.size, grain.last_read() < a.frames == b.frames
  require every side in 0..a.channels.size {
    every frame in grain.first_read()..=grain.last_read() {
      if grain.reads(frame) {
        identical(a.channels[side].value[frame], b.channels[side].value[frame])
      }
    }
  }

  claim identical(with_grain(sample, a, grain, index), with_grain(sample, b, grain, index))
}

spec fn is_added_before(
  frame: Int,
  block: [F32],
  original: [F32],
  recording: Recording,
  grain: Grain,
  now: Int,
) -> Bool {
  block.size == original.size and every i in 0..block.size {
    identical(
      block[i],
      if i < 2 * frame {
        with_grain(original[i], recording, grain, 2 * now + i)
      } else {
        original[i]
      },
    )
  }
}

// Whether a sum of grains is finite, and is one that adding zero leaves alone, as -0.0 isn't. One
// grain is too small to round a sum past this bound, so it holds however many there are.
pub spec fn is_safe_sum(sample: F32) -> Bool {
  sample.abs() <= 1e30 and not identical(sample, -0.0)
}

// A fade of zero silences a grain only because what it multiplies is finite.
pub proof fn adds_safely(sample: F32, recording: Recording, grain: Grain, index: Int) {
  require is_safe_sum(sample), grain.has_safe_levels(), index >= 0

  claim is_safe_sum(with_grain(sample, recording, grain, index))
  claim if not grain.is_between_ends(index / 2) {
    identical(with_grain(sample, recording, grain, index), sample)
  }

  if grain.sounds_at(index / 2) and grain.last_read() < recording.frames {
    channel = if index % 2 == 0 {
      recording.channels[0].value[..]
    } else {
      recording.channels[recording.channels.size - 1].value[grain.offset..]
    }

    toward = if index % 2 == 0 { -grain.pan } else { grain.pan }
    age = index / 2 - grain.start
    sample_is_bounded(channel, grain, age)
    sum_stays_safe(sample, sample_at(channel, grain, age), side_gain(grain.gain, toward))
  }
}

proof fn sample_is_bounded(channel: [F32], grain: Grain, age: Int) {
  require 0 <= age < grain.length,
    grain.left_end() <= channel.size <= max_frames,
    is_in_range(channel)

  claim sample_at(channel, grain, age).abs() <= 1e12
  claim if age == 0 or age == grain.length - 1 { sample_at(channel, grain, age) == 0.0 }

  travel = age * grain.step
  at = grain.first_read() + travel / whole_frame
  interpolation_is_bounded(
    channel[at],
    channel[at + 1],
    channel[at + 2],
    channel[at + 3],
    i32(travel % whole_frame),
  )
}

proof fn interpolation_is_bounded(a: F32, b: F32, c: F32, d: F32, fraction: i32) {
  require a.abs() <= 1e10, b.abs() <= 1e10, c.abs() <= 1e10, d.abs() <= 1e10
  require 0 <= fraction < whole_frame

  claim interpolate(a, b, c, d, fraction).abs() <= 2e11
}

proof fn sum_stays_safe(sum: F32, sample: F32, gain: F32) {
  require is_safe_sum(sum), sample.abs() <= 1e12, gain.abs() <= 2002.0

  claim is_safe_sum(sum + sample * gain)
  claim if sample == 0.0 { identical(sum + sample * gain, sum) }
}
