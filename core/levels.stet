// Defines which frames of a recording are to be avoided, for claims to compare steering with.
// Nothing here is ever run.
//
// It follows README.md, and shares no numbers or functions with the code that it judges.

part level_bounds

import ./recording { Recording }

// Whether none of the frames from `from` up to, but not including, `to` is to be avoided. The
// limits are in decibels, and whichever is none isn't avoided.
pub spec fn is_clear(
  recording: Recording,
  silence: F64?,
  attack: F64?,
  from: Int,
  to: Int,
) -> Bool {
  0 <= from and to <= recording.frames and every start in 0..=recording.frames - ten_ms(recording) {
    avoided = frames_avoided(recording, silence, attack, start)
    avoided == 0 or to <= start or start + avoided <= from
  }
}

// How many frames are avoided from `start` on, because of the 10 ms that begin there.
pub spec fn frames_avoided(recording: Recording, silence: F64?, attack: F64?, start: Int) -> Int {
  if is_attack(recording, attack, start) { return 2 * ten_ms(recording) }
  if is_silence(recording, silence, start) { ten_ms(recording) } else { 0 }
}

pub spec fn is_silence(recording: Recording, limit: F64?, start: Int) -> Bool {
  limit is some(level) and power_at(recording, start) < from_decibels(level - 0.000002)
}

pub spec fn is_attack(recording: Recording, limit: F64?, start: Int) -> Bool {
  power = power_at(recording, start)
  limit is some(rise)
    and power >= from_decibels(-60.0 - 0.000002)
    and power > power_before(recording, start) * from_decibels(rise + 0.000002)
}

pub spec fn from_decibels(decibels: F64) -> F64 { 10.0.pow(decibels / 10.0) }

// In frames. A shorter recording is judged whole.
pub spec fn ten_ms(recording: Recording) -> Int {
  min(recording.sample_rate / 100, recording.frames)
}

// The mean square of the samples in the 10 ms that begin at `start`.
pub spec fn power_at(recording: Recording, start: Int) -> F64 {
  energy_at(recording, start) / F64(ten_ms(recording) * recording.channels.size)
}

// The mean square of the 30 ms before `start`, or of as much as there is.
pub spec fn power_before(recording: Recording, start: Int) -> F64 {
  window_size = ten_ms(recording)
  energy = 0.0
    + energy_at(recording, start - 3 * window_size)
    + energy_at(recording, start - 2 * window_size)
    + energy_at(recording, start - window_size)
  if start <= 0 {
    energy
  } else {
    energy / F64(min(start, 3 * window_size) * recording.channels.size)
  }
}

// The sum of the squared samples in the 10 ms that begin at `start`.
//
// A sum of floats depends on their order, in its last few bits, so this has to name one. It works
// outward from the next multiple of 10 ms, and adds each frame once.
pub spec fn energy_at(recording: Recording, start: Int) -> F64 {
  window_size = ten_ms(recording)
  middle = start - start.floor_mod(window_size) + window_size
  sum_backward(recording, start, middle) + sum_forward(recording, middle, start + window_size)
}

pub spec fn sum_backward(recording: Recording, from: Int, to: Int) -> F64 {
  decreases to - from

  if from >= to {
    0.0
  } else {
    sum_backward(recording, from + 1, to) + frame_energy(recording, from)
  }
}

pub spec fn sum_forward(recording: Recording, from: Int, to: Int) -> F64 {
  decreases to - from

  if from >= to {
    0.0
  } else {
    sum_forward(recording, from, to - 1) + frame_energy(recording, to - 1)
  }
}

// The sum of one frame's squared samples. There's silence outside the recording.
pub spec fn frame_energy(recording: Recording, frame: Int) -> F64 {
  channels_energy(recording, recording.channels.size, frame)
}

pub spec fn channels_energy(recording: Recording, count: Int, frame: Int) -> F64 {
  decreases count

  if not (0 <= frame < recording.frames and 0 < count <= recording.channels.size) { return 0.0 }
  sample = F64(recording.channels[count - 1].value[frame])
  channels_energy(recording, count - 1, frame) + sample * sample
}

// Limits that are equal avoid the same frames, even if one is 0.0 and the other is -0.0.
pub proof fn equal_limits_agree(
  recording: Recording,
  silence: F64?,
  attack: F64?,
  same_silence: F64?,
  same_attack: F64?,
) {
  require silence == same_silence, attack == same_attack

  claim every from: Int {
    every to: Int {
      is_clear(recording, silence, attack, from, to)
        == is_clear(recording, same_silence, same_attack, from, to)
    }
  }

  if silence is some(a) and same_silence is some(b) { prove identical(a - 0.000002, b - 0.000002) }
  if attack is some(a) and same_attack is some(b) { prove identical(a + 0.000002, b + 0.000002) }
}

// Windows that end before the recording begins are silent.
pub proof fn nothing_before(recording: Recording) {
  claim every start in -3 * ten_ms(recording)..-ten_ms(recording) {
    identical(energy_at(recording, start), 0.0)
  }

  prove every start in -3 * ten_ms(recording)..-ten_ms(recording) {
    identical(energy_at(recording, start), 0.0)
  } by {
    middle = start - start.floor_mod(ten_ms(recording)) + ten_ms(recording)
    sums_are_zero(recording, start, middle)
    sums_are_zero(recording, middle, start + ten_ms(recording))
    zeros_add(
      sum_backward(recording, start, middle),
      sum_forward(recording, middle, start + ten_ms(recording)),
    )
  }
}

proof fn sums_are_zero(recording: Recording, from: Int, to: Int) {
  require to <= 0
  decreases to - from

  claim identical(sum_backward(recording, from, to), 0.0)
  claim identical(sum_forward(recording, from, to), 0.0)

  if from < to {
    sums_are_zero(recording, from + 1, to)
    sums_are_zero(recording, from, to - 1)
    zeros_add(sum_backward(recording, from + 1, to), frame_energy(recording, from))
  }
}

proof fn zeros_add(a: F64, b: F64) {
  require identical(a, 0.0), identical(b, 0.0)

  claim identical(a + b, 0.0)
}
