// Tests which places in the recording a position and its spread take grains from.

import grains { Cloud, Curve, Recording, Settings }
import random
import ./helpers { even, grains_of, level, pick, steps }

fn with_gap() -> Recording { steps([(0.5, 300), (0.0, 400), (0.5, 300)]) }

fn aimed(position: F64, spread: F64) -> Settings {
  Settings {
    seed: 1,
    density: Curve.constant(1000.0),
    position: Curve.constant(position),
    position_spread: Curve.constant(spread),
    avoid_silence_below: -50.0,
    voice_limit: 1000,
    duration: 20.0,
  }
}

// Returns each frame that some grain reads first, in order.
fn first_reads(recording: Recording, settings: Settings) -> List<Int> {
  Set.of(grains_of(settings, recording).map(grain => grain.first_read())).keys().sorted()
}

fn frames(first: Int, last: Int) -> List<Int> { List.filled_by(last - first + 1, i => first + i) }

test "a spread keeps its width at either end of the recording" {
  (position, spread, first, last) = each(
    (0.0, 0.05, 0, 50),
    (0.0, 0.051, 0, 51),
    (0.0, 0.06, 0, 60),
    (1.0, 0.052, 845, 897),
    (0.5, 0.1, 349, 549),
  )

  unsteered = Settings { ..aimed(position, spread), avoid_silence_below: none }
  expect first_reads(level(), unsteered) == frames(first, last)
}

test "a spread keeps its width beside what's avoided" {
  expect first_reads(with_gap(), aimed(0.3, 0.06)) == frames(137, 197)
}

test "a spread that's aimed into what's avoided reaches out on both sides" {
  expect first_reads(with_gap(), aimed(0.5, 0.0)) == [700]
  expect first_reads(with_gap(), aimed(0.5, 0.01)) == frames(188, 197) + frames(700, 710)
  expect first_reads(with_gap(), aimed(0.5, 0.5)) == frames(0, 197) + frames(700, 897)
}

test "with no spread, two places that tie for nearest are both used" {
  // Each grain reads 104 frames, so its middle is at 248 or 752.
  tied = Settings { ..aimed(0.5, 0.0), length: Curve.constant(0.101), duration: 0.1 }
  expect first_reads(with_gap(), tied) == [196, 700]
}

test "a grain goes to wherever it fits whole, however far that is from its position" {
  (length, source) = each((0.197, 1), (0.198, 301))
  recording = steps([(0.5, 200), (0.0, 100), (0.5, 260)])
  settings = Settings {
    ..even(length: length),
    position: Curve.constant(0.0),
    avoid_silence_below: -50.0,
  }

  grain = grains_of(settings, recording, frames: 1)[0]
  expect grain.source == source and not grain.is_shortened
}

// Runs of sound with silence between them, and a grain of `size` frames that's aimed at `target`.
// Its width is in frames too.
data Scene { recording: Recording, runs: List<(Int, Int)>, size: Int, target: Int, width: Int = 0 }

fn draw_scene(is_wide: Bool, edit rng: random.Rng) -> Scene {
  var samples = List.filled(pick([0, 10], edit rng), F32(0.0)), runs = List<(Int, Int)>()
  for run in 0..=rng.below(4) {
    if run > 0 { samples.grow_by(10 + rng.below(10), 0.0) }
    from = samples.size
    samples.grow_by(4 + rng.below(16), 0.5)
    runs.push((from, samples.size))
  }

  recording = Recording.mono(samples, 1000)
  (size, target) = (6 + rng.below(12), rng.below(samples.size + 1))
  width = if is_wide { 1 + rng.below(pick([8, 40, 100], edit rng)) } else { 0 }
  Scene { recording, runs, size, target, width }
}

// Counts how many of `grains` grains' left sides read each run of frames, given as its first and
// its size. It checks each one's offset against the model.
fn Scene.tally(self, spread: Int, grains: Int, seed: Int) -> Map<(Int, Int), Int> {
  whole = F64(@recording.frames)
  var cloud = Cloud(@recording, Settings {
    ..aimed(F64(@target) / whole, F64(spread) / whole),
    seed,
    irregularity: Curve.constant(0.0),
    length: Curve.constant(F64(@size - 3) / 1000.0),
    width: Curve.constant(F64(@width) / 1000.0),
  })

  var counts = Map<(Int, Int), Int>()
  for grain in cloud.next_grains(grains) {
    place = (grain.first_read(), grain.last_read() + 1 - grain.offset - grain.first_read())
    expect grain.offset == @offset_from(place)
    counts.increment(place)
  }

  counts
}

fn Scene.is_sound(self, first: Int, size: Int) -> Bool {
  @runs.any(((from, to)) => from <= first and first + size <= to)
}

// Tries the width, and then each smaller distance.
fn Scene.offset_from(self, place: (Int, Int)) -> Int {
  for offset in reverse 0..=@width {
    if @is_sound(place.0 + offset, place.1) { return offset }
  }

  panic("the left side reads silence")
}

// Lists every place where the whole grain has sound, and has it `offset` frames further on too.
fn Scene.whole_places(self, offset: Int) -> List<(Int, Int)> {
  List
    .filled_by(@recording.frames, first => (first, @size))
    .filter(((first, size)) => @is_sound(first, size) and @is_sound(first + offset, size))
}

// A slow model of the README's rule, which lists every place and then keeps the near ones.
fn Scene.places_within(self, spread: Int) -> List<(Int, Int)> {
  var places = @whole_places(@width)
  if places.is_empty() { places = @whole_places(0) }
  if places.is_empty() {
    longest = @runs.map(((from, to)) => to - from).max() else never
    places = @runs.map(((from, to)) => (from, to - from)).filter(((_, size)) => size >= longest / 2)
  }

  nearest = places.map(place => @distance_to(place)).min() else never
  places.filter(place => @distance_to(place) <= nearest + spread)
}

fn Scene.distance_to(self, place: (Int, Int)) -> Int { (place.0 + place.1 / 2 - @target).abs() }

test "grains come equally from every place within the spread of the nearest" (seed: Int) {
  var rng = random.new(seed)
  scene = draw_scene(is_wide: each(false, true), edit rng)
  spread = rng.below(1 + scene.recording.frames / pick([1, 4, 16], edit rng))
  expected = scene.places_within(spread)
  counts = scene.tally(spread, grains: 100 * expected.size, seed)
  expect counts.keys().sorted() == expected
  expect counts.all((_, count) => 40 < count < 170)
}

test "widening a spread never takes away a place" (seed: Int) {
  var rng = random.new(seed)
  scene = draw_scene(is_wide: each(false, true), edit rng)
  var before = List<(Int, Int)>()
  for spread in 0..=min(scene.recording.frames, 12) {
    // Each frame of spread adds at most a place on each side, so these grains are enough for all.
    after = scene.tally(spread, grains: 30 * (before.size + 2), seed)
    expect before.all(place => after.has(place))
    before = after.keys()
  }
}

test "width never changes how long a grain lasts, or which grains are skipped" (seed: Int) {
  var rng = random.new(seed)
  scene = draw_scene(is_wide: true, edit rng)
  settings = Settings {
    ..aimed(rng.float(), rng.float()),
    seed,
    length: Curve.constant(F64(scene.size) / 1000.0),
    length_spread: Curve.constant(rng.float()),
    pitch_spread: Curve.constant(24.0 * rng.float()),
    voice_limit: 1 + rng.below(12),
  }

  width = Curve.through([(0.0, F64(scene.width) / 1000.0), (0.2, 0.0)])
  var narrow = Cloud(scene.recording, settings)
  var wide = Cloud(scene.recording, Settings { ..settings, width })
  expect wide.next_grains(200).map(grain => (grain.start, grain.length, grain.is_shortened))
    == narrow.next_grains(200).map(grain => (grain.start, grain.length, grain.is_shortened))
  expect wide.skipped() == narrow.skipped()
}
