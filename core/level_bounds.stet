// Checks the definitions against what a listener would expect of the samples themselves, so that a
// slip in how they add or average can't go unnoticed.
//
// The prover can't follow `pow`, so these suppose that the limit is a number of a sensible size.

part of levels

// If every sample in 10 ms is under the limit by 0.1% of its power, no grain may read any of them.
pub proof fn quiet_is_avoided(recording: Recording, level: F64, attack: F64?, start: Int) {
  spec limit = from_decibels(level - 0.000002)
  spec end = start + ten_ms(recording)

  require 1e-25 <= limit <= 1e25, 0 <= start, end <= recording.frames
  require squares_are_between(recording, start, end, 0.0, 0.999 * limit)

  claim every frame in start..end { not is_clear(recording, level, attack, frame, frame + 1) }

  power_is_between(recording, start, 0.0, 0.999 * limit)
  prove frames_avoided(recording, level, attack, start) >= ten_ms(recording)
}

// If every sample is over the limit by as much, avoiding silence takes nothing away.
pub proof fn loud_is_kept(recording: Recording, level: F64) {
  spec limit = from_decibels(level - 0.000002)

  require 1e-25 <= limit <= 1e25
  require squares_are_between(recording, 0, recording.frames, 1.001 * limit, 1e30)

  claim is_clear(recording, level, none, 0, recording.frames)

  prove every start in 0..=recording.frames - ten_ms(recording) {
    not is_silence(recording, level, start)
  } by {
    power_is_between(recording, start, 1.001 * limit, 1e30)
  }
}

spec fn squares_are_between(recording: Recording, from: Int, to: Int, low: F64, high: F64) -> Bool {
  0 <= from and to <= recording.frames and every channel in recording.channels {
    every frame in from..to {
      low <= F64(channel.value[frame]) * F64(channel.value[frame]) <= high
    }
  }
}

// A mean square lies between the least and the greatest of its squares, apart from rounding.
proof fn power_is_between(recording: Recording, start: Int, low: F64, high: F64) {
  require are_bounds(low, high), high <= 1e30
  require squares_are_between(recording, start, start + ten_ms(recording), low, high)

  claim 0.9999 * low <= power_at(recording, start) <= 1.0001 * high

  window_size = ten_ms(recording)
  middle = start - start.floor_mod(window_size) + window_size
  (least, most) = if recording.channels.size == 1 { (low, high) } else { (low + low, high + high) }
  prove every frame in start..start + window_size {
    least <= frame_energy(recording, frame) <= most
  } by {
    frame_is_between(recording, frame, low, high)
  }

  sums_are_between(recording, start, middle, least, most)
  sums_are_between(recording, middle, start + window_size, least, most)
  first = sum_backward(recording, start, middle)
  second = sum_forward(recording, middle, start + window_size)
  add_sums(first, second, middle - start, window_size, least, most)
  if recording.channels.size == 1 {
    mono_mean(first + second, window_size, low, high)
  } else {
    stereo_mean(first + second, window_size, low, high)
  }
}

proof fn frame_is_between(recording: Recording, frame: Int, low: F64, high: F64) {
  require are_bounds(low, high), squares_are_between(recording, frame, frame + 1, low, high)

  claim low <= channels_energy(recording, 1, frame) <= high
  claim if recording.channels.size == 2 {
    low + low <= frame_energy(recording, frame) <= high + high
  }

  prove identical(channels_energy(recording, 0, frame), 0.0)
  prove low <= channels_energy(recording, 1, frame) <= high

  if recording.channels.size == 2 {
    right = F64(recording.channels[1].value[frame])
    prove low <= right * right <= high
    prove identical(
      frame_energy(recording, frame),
      channels_energy(recording, 1, frame) + right * right,
    )
  }
}

proof fn sums_are_between(recording: Recording, from: Int, to: Int, low: F64, high: F64) {
  require 0 <= to - from <= 7680, are_bounds(low, high)
  require every frame in from..to { low <= frame_energy(recording, frame) <= high }
  decreases to - from

  claim is_sum_of(sum_forward(recording, from, to), to - from, low, high)
  claim is_sum_of(sum_backward(recording, from, to), to - from, low, high)

  if from < to {
    sums_are_between(recording, from + 1, to, low, high)
    sums_are_between(recording, from, to - 1, low, high)
    add_one(
      sum_forward(recording, from, to - 1),
      frame_energy(recording, to - 1),
      to - from - 1,
      low,
      high,
    )
    add_one(
      sum_backward(recording, from + 1, to),
      frame_energy(recording, from),
      to - from - 1,
      low,
      high,
    )
  }
}

proof fn add_one(sum: F64, added: F64, count: Int, low: F64, high: F64) {
  require count < 7680,
    are_bounds(low, high),
    low <= added <= high,
    is_sum_of(sum, count, low, high)

  claim is_sum_of(sum + added, count + 1, low, high)
}

proof fn add_sums(first: F64, second: F64, split: Int, count: Int, low: F64, high: F64) {
  require 1 <= split <= count <= 7680, are_bounds(low, high)
  require is_sum_of(first, split, low, high), is_sum_of(second, count - split, low, high)

  claim F64(count) * 0.99999 * low <= first + second <= F64(count) * 1.00001 * high

  (a, b) = (F64(split), F64(count - split))
  add_parts(first, second, a, b, low, high)
}

proof fn add_parts(first: F64, second: F64, a: F64, b: F64, low: F64, high: F64) {
  require 1.0 <= a <= 7680.0, 0.0 <= b <= 7680.0, are_bounds(low, high)
  require a * 0.999999 * low <= first <= a * 1.000001 * high
  require b * 0.999999 * low <= second <= b * 1.000001 * high

  claim (a + b) * 0.99999 * low <= first + second
  claim first + second <= (a + b) * 1.00001 * high
}

proof fn mono_mean(sum: F64, count: Int, low: F64, high: F64) {
  require 1 <= count <= 7680, are_bounds(low, high)
  require F64(count) * 0.99999 * low <= sum <= F64(count) * 1.00001 * high

  claim 0.9999 * low <= sum / F64(count) <= 1.0001 * high
}

proof fn stereo_mean(sum: F64, count: Int, low: F64, high: F64) {
  require 1 <= count <= 7680, are_bounds(low, high)
  require F64(count) * 0.99999 * (low + low) <= sum <= F64(count) * 1.00001 * (high + high)

  claim 0.9999 * low <= sum / F64(count * 2) <= 1.0001 * high
}

// Whether this could be the rounded sum of `count` numbers from `low` to `high`. At the highest
// sample rate, 10 ms is 7,680 frames.
spec fn is_sum_of(sum: F64, count: Int, low: F64, high: F64) -> Bool {
  0 <= count <= 7680 and F64(count) * 0.999999 * low <= sum <= F64(count) * 1.000001 * high
}

spec fn are_bounds(low: F64, high: F64) -> Bool {
  (low == 0.0 or 1e-30 <= low <= 1e31) and 1e-30 <= high <= 1e31
}
