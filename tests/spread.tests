// Tests which places in the recording a position and its spread take grains from.

import grains { Curve, Recording, Settings }
import random
import ./helpers { even, even_until, grains_of, level, pick, steps }
import ./scenes { aimed, draw_scene }

fn with_gap() -> Recording { steps([(0.5, 300), (0.0, 400), (0.5, 300)]) }

// Returns each frame that some grain reads first, in order.
fn first_reads(recording: Recording, settings: Settings) -> List<Int> {
  Set.of(grains_of(settings, recording).map(grain => grain.first_read())).keys().sorted()
}

fn frames(first: Int, last: Int) -> List<Int> { List.filled_by(last - first + 1, i => first + i) }

test "a spread keeps its size at either end of the recording" {
  (position, spread, first, last) = each(
    (0.0, 0.05, 0, 50),
    (0.0, 0.051, 0, 51),
    (0.0, 0.06, 0, 60),
    (1.0, 0.052, 845, 897),
    (0.5, 0.1, 349, 549),
  )

  unsteered = Settings { ..aimed(position, spread), avoid_silence_below: none }
  expect first_reads(level(), unsteered) == frames(first, last)
}

test "a spread keeps its size beside what's avoided" {
  expect first_reads(with_gap(), aimed(0.3, 0.06)) == frames(137, 197)
}

test "a spread that's aimed into what's avoided reaches out on both sides" {
  expect first_reads(with_gap(), aimed(0.5, 0.0)) == [700]
  expect first_reads(with_gap(), aimed(0.5, 0.01)) == frames(188, 197) + frames(700, 710)
  expect first_reads(with_gap(), aimed(0.5, 0.5)) == frames(0, 197) + frames(700, 897)
}

test "with no spread, two places that tie for nearest are both used" {
  // Each grain reads 104 frames, so its middle is at 248 or 752.
  tied = Settings { ..aimed(0.5, 0.0), length: Curve.constant(0.101), duration: 0.1 }
  expect first_reads(with_gap(), tied) == [196, 700]
}

test "a grain goes to wherever it fits whole, however far that is from its position" {
  (length, source) = each((0.197, 1), (0.198, 301))
  recording = steps([(0.5, 200), (0.0, 100), (0.5, 260)])
  settings = Settings {
    ..even(length: length),
    position: Curve.constant(0.0),
    avoid_silence_below: -50.0,
  }

  grain = grains_of(settings, recording, frames: 1)[0]
  expect grain.source == source and not grain.is_shortened
}

test "a grain that's shortened begins where its stretch does, at any pitch" {
  pitch = Curve.through([(0.0, 0.0), (1.0, 48.0)])
  for grain in grains_of(Settings {
    ..even_until(1.0, density: 50.0),
    length: Curve.constant(2.0),
    pitch,
  }) {
    expect grain.is_shortened and grain.first_read() == 0

    // It has no room for another step.
    expect F64(grain.length) * grain.speed() >= 997.0
  }
}

test "grains come equally from every place within the spread of the nearest" (seed: Int) {
  var rng = random.new(seed)
  scene = draw_scene(is_wide: each(false, true), edit rng)
  spread = rng.below(1 + scene.recording.frames / pick([1, 4, 16], edit rng))
  expected = scene.places_within(spread)
  counts = scene.tally(spread, grains: 100 * expected.size, seed)
  expect counts.keys().sorted() == expected
  expect counts.all((_, count) => 40 < count < 170)
}

test "widening a spread never takes away a place" (seed: Int) {
  var rng = random.new(seed)
  scene = draw_scene(is_wide: each(false, true), edit rng)
  var before = List<(Int, Int)>()
  for spread in 0..=min(scene.recording.frames, 12) {
    // Each frame of spread adds at most a place on each side, so these grains are enough for all.
    after = scene.tally(spread, grains: 30 * (before.size + 2), seed)
    expect before.all(place => after.has(place))
    before = after.keys()
  }
}
