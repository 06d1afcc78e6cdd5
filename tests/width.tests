// Tests clouds whose grains' right sides play from further on in the recording.

import grains { Cloud, CloudError, Curve, Grain, Recording, Settings }
import random
import ./helpers { bits, even, grains_of, level, odd_curve, pick, steps, unlimited }
import ./scenes { aimed, draw_scene }

// Each frame is a millisecond, and a sample says which frame it is.
fn ramp() -> Recording {
  Recording.mono(List.filled_by(1000, i => F32(F64(i) / 1000.0)), 1000)
}

// A grain is due every 200 frames.
const wide = Settings { ..even(5.0, length: 0.101), width: Curve.constant(0.02) }

fn with_width(width: F64, settings: Settings = wide) -> Settings {
  Settings { ..settings, width: Curve.constant(width) }
}

// Returns the frame that the first grain plays from, and its offset.
fn first_place(settings: Settings) -> (Int, Int) {
  grain = grains_of(settings, ramp(), frames: 1)[0]
  (grain.source, grain.offset)
}

fn sounds_like(
  recording: Recording,
  settings: Settings,
  frame: Int,
  left: F64,
  right: F64,
) -> Bool {
  var cloud = Cloud(recording, settings)
  block = cloud.next_block(frame + 1)
  F64(block[2 * frame]).is_near(left, 0.0001) and F64(block[2 * frame + 1]).is_near(right, 0.0001)
}

fn offsets(grains: [Grain]) -> List<(Int, Int)> { grains.map(grain => (grain.start, grain.offset)) }

test "the right side plays from further on, and begins and ends with the left" {
  expect first_place(wide) == (449, 20)
  expect sounds_like(ramp(), wide, 25, 0.1676, 0.1747)
  expect sounds_like(ramp(), wide, 50, 0.3528, 0.3670)
  expect sounds_like(ramp(), wide, each(0, 100), 0.0, 0.0)
}

test "with no width, both sides play the same frames" {
  expect first_place(with_width(0.0)) == (449, 0)
  expect sounds_like(ramp(), with_width(0.0), 50, 0.3528, 0.3528)
}

test "the pitch doesn't alter the distance" {
  raised = Settings { ..wide, pitch: Curve.constant(12.0) }
  expect first_place(raised) == (399, 20)
  expect sounds_like(ramp(), raised, 25, 0.1587, 0.1658)
}

test "the output's sample rate doesn't alter the distance" {
  faster = Settings { ..wide, sample_rate: 2000 }
  expect first_place(faster) == (449, 20)
  expect sounds_like(ramp(), faster, 100, 0.3527, 0.3669)
}

test "a width is rounded to the recording's nearest frame" {
  expect [0.0004, 0.0106, 0.1].map(width => first_place(with_width(width)).1) == [0, 11, 100]
}

test "each side of a stereo recording plays its own channel" {
  samples = List.filled_by(2000, i => F32(F64(i / 2) / if i % 2 == 0 { 1000.0 } else { -1000.0 }))
  panned = Settings { ..wide, pan: Curve.constant(0.5) }
  expect sounds_like(Recording.stereo(samples, 1000), panned, 50, 0.2495, -0.4495)
}

test "each grain takes its width from the curve as it begins" {
  var cloud = Cloud(ramp(), Settings { ..wide, width: Curve.through([(0.0, 0.0), (0.8, 0.04)]) })
  expect offsets(cloud.next_grains(1001))
    == [(0, 0), (200, 10), (400, 20), (600, 30), (800, 40), (1000, 40)]
}

test "the width glides, and a grain that's sounding keeps its own" {
  var listed = Cloud(ramp(), wide), mixed = Cloud(ramp(), wide), left_alone = Cloud(ramp(), wide)
  var grains = listed.next_grains(250), samples = mixed.next_block(250)
  listed.glide(:width, to: 0.06, seconds: 0.4)
  mixed.glide(:width, to: 0.06, seconds: 0.4)
  grains.append(listed.next_grains(551))
  samples.append(mixed.next_block(151))
  expect offsets(grains) == [(0, 20), (200, 20), (400, 35), (600, 55), (800, 60)]
  expect bits(samples) == bits(left_alone.next_block(401))
}

test "a width that's out of range is refused in a new cloud, a change and a glide" {
  width = each(-0.001, 0.101, F64.nan())
  var cloud = Cloud(ramp(), wide)
  expect Cloud(ramp(), with_width(width)) fails CloudError.out_of_range(:width, _)
  expect cloud.change(with_width(width)) fails CloudError.out_of_range(:width, _)
  expect cloud.glide(:width, to: width, seconds: 0.4) fails CloudError.out_of_range(:width, _)
  expect cloud.settings() == wide
}

test "where there's room, width changes nothing but the right side" {
  busy = Settings {
    ..wide,
    irregularity: Curve.constant(1.0),
    density: Curve.constant(200.0),
    position_spread: Curve.constant(0.1),
    pitch_spread: Curve.constant(5.0),
    pan_spread: Curve.constant(1.0),
    voice_limit: 16,
  }

  var cloud = Cloud(ramp(), busy)
  var narrow = Cloud(ramp(), Settings { ..busy, width: Curve.constant(0.0) })
  var lister = copy cloud, narrow_lister = copy narrow
  expect lister.next_grains(5000)
    == narrow_lister.next_grains(5000).map(grain => Grain { ..grain, offset: 20 })
  expect (lister.started(), lister.skipped()) == (707, 302)

  (ours, theirs) = (bits(cloud.next_block(5000)), bits(narrow.next_block(5000)))
  for frame in 0..5000 { expect ours[2 * frame] == theirs[2 * frame] }
}

// Returns the first frame that the first grain reads, its length and its offset.
fn first_fit(recording: Recording, settings: Settings) -> (Int, Int, Int) {
  grain = grains_of(settings, recording, frames: 1)[0]
  (grain.first_read(), grain.length, grain.offset)
}

test "a grain at the end of the recording moves inward, and keeps its width" {
  expect first_fit(ramp(), Settings { ..wide, position: Curve.constant(1.0) }) == (876, 101, 20)
  expect first_fit(ramp(), Settings { ..wide, position: Curve.constant(0.0) }) == (0, 101, 20)
}

test "a grain with no room for both sides is narrowed, and shortened only if one has no room" {
  (frames, first, length, offset) =
    each((124, 0, 101, 20), (123, 10, 101, 9), (104, 0, 101, 0), (103, 0, 100, 0), (24, 0, 21, 0))
  expect first_fit(level(frames: frames), wide) == (first, length, offset)

  var cloud = Cloud(level(frames: frames), wide)
  expect cloud.next_grains(1)[0].is_shortened == (length < 101)
}

test "a width that fits nowhere gives way, and the grain is placed as it would be with none" {
  brief = Settings { ..with_width(0.1), length: Curve.constant(0.021) }
  expect first_fit(level(frames: 103), brief) == (40, 21, 39)
  expect first_fit(level(frames: 103), Settings { ..brief, position: Curve.constant(0.0) })
    == (0, 21, 79)
  expect first_fit(level(frames: 4), brief) == (0, 1, 0)
}

test "the right side keeps off silence, and may be on the far side of it" {
  recording = steps([(0.5, 60), (0.0, 40), (0.5, 60)])
  steered = Settings { ..wide, length: Curve.constant(0.051), avoid_silence_below: -50.0 }
  expect first_fit(recording, Settings { ..steered, width: Curve.constant(0.1) }) == (6, 51, 100)
  expect first_fit(recording, steered) == (100, 51, 6)
}

test "a width counts the recording's frames at the highest sample rate too" {
  recording = level(frames: 200_000, rate: 768_000)
  expect first_fit(recording, Settings { ..with_width(0.1), sample_rate: 1000 }).2 == 76_800
}

test "width makes the two sides of a cloud of noise unrelated" {
  (width, expected) = each((0.0, 0.79), (0.02, 0.0))
  var rng = random.new(1)
  noise = Recording.mono(List.filled_by(8000, _ => F32(rng.float() - 0.5)), 8000)
  var cloud = Cloud(noise, Settings {
    seed: 1,
    density: Curve.constant(200.0),
    position_spread: Curve.constant(0.5),
    pan_spread: Curve.constant(2.0),
    width: Curve.constant(width),
  })

  var shared = 0.0, lefts = 0.0, rights = 0.0
  for frame in cloud.next_block(40_000).chunks(2) {
    (left, right) = (F64(frame[0]), F64(frame[1]))
    shared += left * right
    lefts += left * left
    rights += right * right
  }

  expect (shared / (lefts * rights).sqrt()).is_near(expected, 0.03)
}

fn without_offsets(grains: [Grain]) -> List<Grain> {
  grains.map(grain => Grain { ..grain, offset: 0 })
}

test "a width that leaves too little room gives way, and the grain keeps its length" {
  (width, source, offset) = each((0.047, 1, 47), (0.048, 25, 23), (0.07, 25, 23), (0.076, 25, 23))
  brief = Settings { ..wide, density: Curve.constant(10.0), length: Curve.constant(0.03) }
  grain = grains_of(with_width(width, brief), level(frames: 80), frames: 1)[0]
  expect (grain.length, grain.is_shortened, grain.source, grain.offset)
    == (30, false, source, offset)
}

test "two runs that happen to be almost a width apart don't take every grain" {
  var samples = List.filled(10_000, F32(0.0))
  for from in List.filled_by(9, i => 1000 * i) + [8176] { samples[from..from + 80].fill(0.5) }
  recording = Recording.mono(samples, 1000)
  settings = Settings {
    seed: 1,
    length: Curve.constant(0.05),
    position_spread: Curve.constant(1.0),
    avoid_silence_below: -50.0,
  }

  listed = grains_of(with_width(0.1, settings), recording, frames: 10_000)
  expect listed.size == 212 and listed.all(grain => grain.length == 50 and not grain.is_shortened)
  expect without_offsets(listed) == grains_of(with_width(0.0, settings), recording, frames: 10_000)
  expect Set.of(listed.map(grain => grain.source)).size == 152
  distances = listed.map(grain => grain.offset)
  expect distances.min() == 0 and distances.max() == 27
}

test "a width that gives way frees no voice sooner" {
  var cloud = Cloud(level(frames: 100), Settings {
    seed: 1,
    density: Curve.constant(400.0),
    length: Curve.constant(0.09),
    voice_limit: 8,
    width: Curve.constant(0.05),
  })

  expect cloud.next_grains(1000).map(grain => (Int(grain.length), grain.source, Int(grain.offset)))
    == List.filled(88, (90, 5, 3))
  expect cloud.skipped() == 317
}

test "a wide grain that's too long for the recording is shortened only as a narrow one is" {
  listed = grains_of(with_width(0.02, Settings { seed: 1 }), level(frames: 42), frames: 1000)
  expect not listed.is_empty()
  for grain in listed {
    expect (grain.length, grain.is_shortened, grain.source, grain.offset) == (39, true, 1, 0)
  }
}

test "width never changes how long a grain lasts, or which grains are skipped" (seed: Int) {
  var rng = random.new(seed)
  scene = draw_scene(is_wide: true, edit rng)
  settings = Settings {
    ..aimed(rng.float(), rng.float()),
    seed,
    length: Curve.constant(F64(scene.size) / 1000.0),
    length_spread: Curve.constant(rng.float()),
    pitch_spread: Curve.constant(24.0 * rng.float()),
    voice_limit: 1 + rng.below(12),
  }

  width = Curve.through([(0.0, F64(scene.width) / 1000.0), (0.2, 0.0)])
  var narrow = Cloud(scene.recording, settings)
  var widened = Cloud(scene.recording, Settings { ..settings, width })
  expect widened.next_grains(200).map(grain => (grain.start, grain.length, grain.is_shortened))
    == narrow.next_grains(200).map(grain => (grain.start, grain.length, grain.is_shortened))
  expect widened.skipped() == narrow.skipped()
}

test "no width changes when a grain is due, or its pitch, gain or pan, even if it can't fit" (
  seed: Int,
) {
  var rng = random.new(seed)
  recording = level(frames: pick([4, 9, 104, 500], edit rng))
  settings = Settings {
    seed,
    density: Curve.constant(1000.0),
    length: odd_curve(:length, edit rng),
    position: odd_curve(:position, edit rng),
    position_spread: odd_curve(:position_spread, edit rng),
    pitch_spread: Curve.constant(48.0),
    pan_spread: Curve.constant(1.0),
    gain_spread: Curve.constant(1.0),
    voice_limit: unlimited,
  }

  var narrow = Cloud(recording, settings)
  var widened = Cloud(recording, Settings { ..settings, width: odd_curve(:width, edit rng) })
  expect widened.next_grains(30).map(grain => (grain.start, grain.step, grain.gain, grain.pan))
    == narrow.next_grains(30).map(grain => (grain.start, grain.step, grain.gain, grain.pan))
}
