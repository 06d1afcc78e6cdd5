// Tests that grains keep away from what the user asked to avoid.

import grains { Cloud, Curve, Recording, Settings }
import math { tau }
import random
import ./helpers { even, pick, steps }

const hits = [203, 917, 1500]
const ring = 300

// Three hits, each of which rings on and then stops dead.
fn drum() -> Recording {
  samples = List.filled_by(2000, frame => {
    hit = hits.first_where(hit => hit <= frame < hit + ring) else return F32(0.0)
    F32((-F64(frame - hit) / 100.0).exp())
  })

  Recording.mono(samples, 1000)
}

fn roaming(seed: Int, length: F64) -> Settings {
  Settings {
    seed,
    density: Curve.constant(100.0),
    length: Curve.constant(length),
    position: Curve.through([(0.0, 0.0), (1.0, 1.0)]),
    position_spread: Curve.constant(0.05),
    pitch_spread: Curve.constant(12.0),
    duration: 1.0,
  }
}

test "steered grains only play the ringing, of every hit" (seed: Int, is_long: Bool) {
  settings = roaming(seed, if is_long { 5.0 } else { 0.05 })
  var cloud =
    Cloud(drum(), Settings { ..settings, avoid_silence_below: -50.0, avoid_attacks_above: 9.0 })
  listed = cloud.next_grains(1000)
  for grain in listed {
    expect hits.any(hit => hit + 20 <= grain.first_read() and grain.last_read() < hit + ring)
  }

  expect hits.all(hit => listed.any(grain => hit < grain.source < hit + ring))
  expect cloud.shortened() == if is_long { listed.size } else { 0 }
}

test "both sides of wide grains only play the ringing, with the same times, pitch, gain and pan" (
  seed: Int,
  is_long: Bool,
) {
  settings = Settings {
    ..roaming(seed, if is_long { 5.0 } else { 0.05 }),
    pan_spread: Curve.constant(1.0),
    gain_spread: Curve.constant(0.5),
    avoid_silence_below: -50.0,
    avoid_attacks_above: 9.0,
    voice_limit: 1000,
  }

  var narrow = Cloud(drum(), settings)
  var wide = Cloud(drum(), Settings { ..settings, width: Curve.constant(0.1) })
  listed = wide.next_grains(1000)
  for grain in listed {
    // A long grain fits nowhere, so its right side only goes as far as the end of the ringing.
    expect if is_long { hits.has(grain.last_read() + 1 - ring) } else { grain.offset == 100 }
    expect hits.any(hit => hit + 20 <= grain.first_read() and grain.last_read() < hit + ring)
  }

  expect listed.map(grain => (grain.start, grain.step, grain.gain, grain.pan))
    == narrow.next_grains(1000).map(grain => (grain.start, grain.step, grain.gain, grain.pan))
}

test "without steering, grains play the silence and the hits too" {
  var cloud = Cloud(drum(), roaming(1, 0.05))
  listed = cloud.next_grains(1000)
  expect listed.any(grain => 600 < grain.first_read() and grain.last_read() < 900)
  expect listed.any(grain => hits.any(hit => grain.first_read() < hit < grain.last_read()))
}

test "a cloud is refused if steering leaves nothing to play" {
  expect Cloud(drum(), Settings { seed: 0, avoid_silence_below: 0.0 }) fails :nothing_to_play
}

// A second of a sine wave.
fn tone(hertz: F64, rate: Size, amplitude_at: fn(Int) -> F64) -> Recording {
  samples = List.filled_by(rate, frame => {
    F32(amplitude_at(frame) * (tau * hertz * F64(frame) / F64(rate)).sin())
  })

  Recording.mono(samples, rate)
}

// Returns the first and last frame of each run of marked frames.
fn runs(marks: [Bool]) -> List<(Int, Int)> {
  var found = List<(Int, Int)>(), first = 0
  for frame, is_marked in marks {
    if not is_marked {
      first = frame + 1
    } else if frame == marks.size - 1 or not marks[frame + 1] {
      found.push((first, frame))
    }
  }

  found
}

// Aims a grain that reads four frames at every frame in turn, and returns the runs that were read.
fn readable(recording: Recording, silence: F64? = none, attack: F64? = none) -> List<(Int, Int)> {
  rate = F64(recording.sample_rate)
  var cloud = Cloud(recording, Settings {
    ..even(density: rate, length: 0.0),
    position: Curve.through([(0.0, 0.0), (F64(recording.frames) / rate, 1.0)]),
    pitch: Curve.constant(-24.0),
    avoid_silence_below: silence,
    avoid_attacks_above: attack,
  })

  var is_read = List.filled(recording.frames, false)
  for grain in cloud.next_grains(recording.frames) {
    is_read[grain.first_read()..grain.last_read() + 1].fill(true)
  }

  runs(is_read)
}

// A thousand grains from around the middle of the recording.
fn drone() -> Settings {
  Settings { ..even(100.0, length: 0.05, duration: 10.0), position_spread: Curve.constant(0.1) }
}

test "a drone doesn't play a jump of 12 dB" {
  jump = each(24_000, 24_300)
  recording = tone(1000.0, 48_000, frame => if frame < jump { 0.1 } else { 0.4 })
  var cloud = Cloud(recording, Settings { ..drone(), avoid_attacks_above: 9.0 })
  listed = cloud.next_grains(480_000)
  expect listed.size == 1000
  expect listed.count(grain => grain.first_read() <= jump <= grain.last_read()) == 0
}

test "a drone doesn't play a dropout of 18 ms" {
  recording = tone(1000.0, 48_000, frame => if 24_048 <= frame <= 24_911 { 0.0 } else { 0.4 })
  var cloud = Cloud(recording, Settings { ..drone(), avoid_silence_below: -50.0 })
  listed = cloud.next_grains(480_000)
  expect listed.size == 1000
  expect listed.count(grain => grain.first_read() <= 24_911 and 24_048 <= grain.last_read()) == 0
}

test "what's avoided moves with the attack, frame by frame" {
  expect readable(steps([(0.1, 106), (0.4, 94)]), attack: 9.0) == [(20, 100), (128, 199)]
  expect readable(steps([(0.1, 103), (0.4, 97)]), attack: 9.0) == [(20, 97), (125, 199)]
}

test "a rise of 8 dB isn't an attack of 9" {
  expect readable(steps([(0.1, 106), (0.25, 94)]), attack: 9.0) == [(20, 199)]
}

test "a gap is silence only if it lasts 10 ms" {
  expect readable(steps([(0.5, 23), (0.0, 12), (0.5, 25)]), silence: -50.0) == [(0, 22), (35, 59)]
  expect readable(steps([(0.5, 23), (0.0, 9), (0.5, 28)]), silence: -50.0) == [(0, 59)]
}

test "a very loud passage doesn't blur the quiet ones after it" {
  recording = steps([(1e9, 50), (0.01, 50), (0.0, 12), (0.01, 50)])
  expect readable(recording, silence: -50.0) == [(0, 99), (112, 161)]
}

test "a steady note may be read once it has begun, however low it is" {
  recording = tone(each(30.0, 41.0, 55.0, 440.0), 8000, _ => 0.5)
  found = readable(recording, silence: -30.0, attack: 9.0)
  expect found.any(((first, last)) => first <= 200 and last == 7999)
}

test "a recording that's shorter than 10 ms is judged whole" {
  expect readable(steps([(0.0, 6)]), silence: -50.0) fails :nothing_to_play
  expect readable(steps([(0.5, 6)]), silence: -50.0) == [(0, 5)]
}

test "a DC offset counts as sound" {
  expect readable(steps([(0.5, 100), (0.003, 100)]), silence: -50.0) == [(0, 99)]
  expect readable(steps([(0.5, 100), (0.004, 100)]), silence: -50.0) == [(0, 199)]
}

// The left side is steady, and the right is silent until a hit on frame 100.
fn hit_on_the_right(left: F32) -> Recording {
  frames = List.filled_by(200, frame => [left, if frame < 100 { 0.0 } else { 0.6 }])
  Recording.stereo(frames.flat_map(frame => frame), 1000)
}

test "both channels are judged together, so a steady side can hide a hit on the other" {
  expect readable(hit_on_the_right(left: 0.3), attack: 9.0) == [(20, 199)]
  expect readable(hit_on_the_right(left: 0.0), attack: 9.0) == [(0, 90), (123, 199)]
}

// Returns the mean square of all the channels' samples in some frames, or 0 if there are none.
fn mean_square(recording: Recording, from: Int, to: Int) -> F64 {
  var total = 0.0
  for channel in recording.channels {
    for sample in channel.value[from..to] { total += F64(sample) * F64(sample) }
  }

  if from == to { 0.0 } else { total / F64((to - from) * recording.channels.size) }
}

// A slow model of the README's rules, which judges each 10 ms by itself, in decibels.
fn allowed(recording: Recording, silence: F64?, attack: F64?) -> List<(Int, Int)> {
  ten_ms = min(recording.sample_rate / 100, recording.frames)
  tie = 0.000002
  var is_clear = List.filled(recording.frames, true)
  for start in 0..=recording.frames - ten_ms {
    level = 10.0 * mean_square(recording, start, start + ten_ms).log10()
    before = 10.0 * mean_square(recording, max(start - 3 * ten_ms, 0), start).log10()
    if silence is some(floor) and level < floor - tie {
      is_clear[start..start + ten_ms].fill(false)
    }

    if attack is some(rise) and level >= -60.0 - tie and level > before + rise + tie {
      is_clear[start..min(start + 2 * ten_ms, recording.frames)].fill(false)
    }
  }

  runs(is_clear).filter(((first, last)) => last - first + 1 >= 4)
}

// Bursts of noise and gaps, of any length up to 50 ms, from far above full scale to far below it.
fn bursts(count: Int, rate: Int, edit rng: random.Rng) -> List<F32> {
  amplitudes = [0.0, 1e-12, 0.001, 0.002, 0.01, 0.1, 0.2, 0.4, 1.0, 1e10]
  var samples = List<F32>()
  while samples.size < count {
    amplitude = pick(amplitudes, edit rng)
    for _ in 0..=rng.below(rate / 20) { samples.push(F32(amplitude * (2.0 * rng.float() - 1.0))) }
  }

  samples.truncate(count)
  samples
}

test "grains read every frame that the rules allow, and no other" (seed: Int) {
  var rng = random.new(seed)
  for (avoids_silence, avoids_attacks) in [(true, false), (false, true), (true, true)] {
    rate = 1000 + rng.below(1500)
    frames = 4 + rng.below(pick([10, 60, 300, 300], edit rng))
    recording = if rng.below(2) == 0 {
      Recording.mono(bursts(frames, rate, edit rng), rate)
    } else {
      sides = [bursts(frames, rate, edit rng), bursts(frames, rate, edit rng)]
      Recording.stereo(List.filled_by(2 * frames, i => sides[i % 2][i / 2]), rate)
    }

    silence: F64? = if avoids_silence { -80.0 * rng.float() } else { none }
    attack: F64? = if avoids_attacks { 20.0 * rng.float() } else { none }
    expected = allowed(recording, silence, attack)
    if expected.is_empty() {
      expect readable(recording, silence, attack) fails :nothing_to_play
    } else {
      expect readable(recording, silence, attack) == expected
    }
  }
}

// Drawn noise never gives a tie, so these do.
test "a level that never changes has no rise after its start, even of 0 dB" (seed: Int) {
  var rng = random.new(seed)
  ten_ms = 10 + rng.below(200)
  frames = 5 * ten_ms + rng.below(ten_ms)
  recording = Recording.mono(List.filled(frames, F32(0.01 + rng.float())), 100 * ten_ms)
  expect readable(recording, attack: 0.0) == [(2 * ten_ms, frames - 1)]
}

test "a level that's exactly at a limit is neither below it nor above it" {
  expect readable(steps([(1.0, 30)]), silence: 0.0) == [(0, 29)]
  expect readable(steps([(0.0, 9), (1.0, 1), (0.0, 9)]), silence: -10.0) == [(0, 18)]
  expect readable(steps([(0.125, 53), (1.25, 40)]), attack: 20.0) == [(20, 92)]

  // An F32 can't hold these levels exactly.
  expect readable(steps([(0.01, 30)]), silence: -40.0) == [(0, 29)]
  expect readable(steps([(0.01, 53), (0.1, 40)]), attack: 20.0) == [(20, 92)]
  expect readable(steps([(0.0, 20), (0.001, 40)]), attack: 9.0) == [(0, 19), (42, 59)]
}

test "a level that's only just past a limit is avoided" {
  expect readable(steps([(0.01, 30)]), silence: -39.99999) fails :nothing_to_play
  expect readable(steps([(0.01, 53), (0.1, 40)]), attack: 19.99999) == [(20, 52), (73, 92)]
}
