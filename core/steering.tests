import math { tau }
import random
import ../tests/helpers { steps }

// At the sample rate that `steps` gives, a window is 10 frames.
fn ranges(recording: Recording, silence: F64? = none, attack: F64? = none) -> List<(Int, Int)> {
  clear_stretches(recording, silence, attack).map(stretch => (stretch.from, stretch.to))
}

test "silence is left out only when asked" {
  recording = steps([(0.0, 20), (0.5, 30), (0.001, 20), (0.5, 25)])
  expect ranges(recording) == [(0, 95)]
  expect ranges(recording, silence: -59.0) == [(20, 50), (70, 95)]
  expect ranges(recording, silence: -61.0) == [(20, 95)]
  expect ranges(recording, silence: 0.0) == []
}

test "an attack is left out, with the 10 ms after it" {
  recording = steps([(0.0001, 50), (0.2, 100), (0.4, 50)])
  expect ranges(recording, attack: 9.0) == [(0, 41), (73, 200)]
  expect ranges(recording, attack: 5.0) == [(0, 41), (79, 148), (172, 200)]
  expect ranges(recording, silence: -50.0, attack: 9.0) == [(73, 200)]
}

test "a recording that begins loudly begins with an attack" {
  expect ranges(steps([(0.5, 100)]), attack: 9.0) == [(20, 100)]
}

test "a faint hiss after digital silence isn't an attack, and nor is a sudden drop" {
  expect ranges(steps([(0.0, 50), (0.0005, 50)]), attack: 9.0) == [(0, 100)]
  expect ranges(steps([(0.5, 50), (0.01, 50)]), attack: 9.0) == [(20, 100)]
}

test "an ending that's too short to read is left out" {
  expect ranges(steps([(0.5, 10), (0.0, 10), (0.5, 3)]), silence: -50.0) == [(0, 10)]
}

test "a sound on one side isn't silence" {
  samples = List.filled_by(40, i => if i % 2 == 0 { F32(0.0) } else { 0.5 })
  expect ranges(Recording.stereo(samples, 1000), silence: -50.0) == [(0, 20)]
}

test "a steady low note or noise has no attack after its start, and no silence" {
  (hertz, from) = each((0.0, 160), (30.0, 184), (41.0, 175), (55.0, 170), (440.0, 162))
  var rng = random.new(1)
  samples = List.filled_by(8000, i => {
    F32(if hertz == 0.0 { rng.float() - 0.5 } else { 0.5 * (tau * hertz * F64(i) / 8000.0).sin() })
  })

  expect ranges(Recording.mono(samples, 8000), silence: -30.0, attack: 9.0) == [(from, 8000)]
}

// The proofs take this on trust.
test "ten decibels is ten times the power, over the whole range of the limits" {
  for tens in -20..=20 {
    expect (power_of(F64(10 * tens) - level_tie) / 10.0.powi(tens)).is_near(1.0, 1e-6)
  }
}
