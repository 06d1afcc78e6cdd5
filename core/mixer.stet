// Turns a grain into samples.
//
// Each sample is worked out from the grain's age alone, with nothing carried over from the frame
// before, so it's the same wherever a block begins.

import ./grain { Frame, Grain, fraction_bits, whole_frame }
import ./recording { Recording, max_frames }

// Adds the part of a grain that falls in a block, whose first frame is `now`.
pub fn add_grain(recording: Recording, grain: Grain, now: Frame, edit block: [F32]) {
  proved require grain.last_read() < recording.frames

  from = max(grain.start, now)
  to = min(grain.end(), now + block.size / 2)
  if from >= to { return }

  // The two sides' power adds up to the same, wherever the grain is panned.
  left = F32(grain.gain * ((1.0 - grain.pan) / 2.0).sqrt())
  right = F32(grain.gain * ((1.0 + grain.pan) / 2.0).sqrt())
  age = from - grain.start
  edit part = block[2 * (from - now)..2 * (to - now)]
  if recording.channels.size == 1 {
    add_channel(recording.channels[0].value, grain, age, left, right, edit part)
  } else {
    add_channel(recording.channels[0].value, grain, age, left, 0.0, edit part)
    add_channel(recording.channels[1].value, grain, age, 0.0, right, edit part)
  }
}

simd fn add_channel(
  channel: [F32],
  grain: Grain,
  first_age: Size,
  left: F32,
  right: F32,
  edit part: [F32],
) {
  require first_age + part.size / 2 <= grain.length
  proved require grain.last_read() < channel.size <= max_frames

  for frame in 0..part.size / 2 {
    sample = faded_sample(channel, grain, first_age + frame)
    part[2 * frame] += sample * left
    part[2 * frame + 1] += sample * right
  }
}

inline fn faded_sample(channel: [F32], grain: Grain, age: Int) -> F32 {
  require 0 <= age < grain.length
  proved require grain.last_read() < channel.size <= max_frames

  travel = age * grain.step
  at = grain.first_read() + (travel >> fraction_bits)
  fraction = F32(i32(travel & (whole_frame - 1))) / F32(whole_frame)
  interpolate(channel[at], channel[at + 1], channel[at + 2], channel[at + 3], fraction)
    * grain.fade(age)
}

// Returns the point `fraction` of the way from `b` to `c`, on a Catmull-Rom spline.
inline fn interpolate(a: F32, b: F32, c: F32, d: F32, fraction: F32) -> F32 {
  linear = 0.5 * (c - a)
  square = a - 2.5 * b + 2.0 * c - 0.5 * d
  cube = 0.5 * (d - a) + 1.5 * (b - c)
  ((cube * fraction + square) * fraction + linear) * fraction + b
}
