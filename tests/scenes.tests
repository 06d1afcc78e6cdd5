// Draws small steered recordings, and has a slow model of where grains are placed in them. The
// tests of spread and of width share it.

import grains { Cloud, Curve, Recording, Settings }
import random
import ./helpers { pick }

// Many grains from around a position, away from silence.
pub fn aimed(position: F64, spread: F64) -> Settings {
  Settings {
    seed: 1,
    density: Curve.constant(1000.0),
    position: Curve.constant(position),
    position_spread: Curve.constant(spread),
    avoid_silence_below: -50.0,
    voice_limit: 1000,
    duration: 20.0,
  }
}

// Runs of sound with silence between them, and a grain of `size` frames that's aimed at `target`.
// Its width is in frames too.
pub data Scene {
  recording: Recording,
  runs: List<(Int, Int)>,
  size: Int,
  target: Int,
  width: Int = 0,
}

pub fn draw_scene(is_wide: Bool, edit rng: random.Rng) -> Scene {
  var samples = List.filled(pick([0, 10], edit rng), F32(0.0)), runs = List<(Int, Int)>()
  for run in 0..=rng.below(4) {
    if run > 0 { samples.grow_by(10 + rng.below(10), 0.0) }
    from = samples.size
    samples.grow_by(4 + rng.below(16), 0.5)
    runs.push((from, samples.size))
  }

  recording = Recording.mono(samples, 1000)
  (size, target) = (6 + rng.below(12), rng.below(samples.size + 1))
  width = if is_wide { 1 + rng.below(pick([8, 40, 100], edit rng)) } else { 0 }
  Scene { recording, runs, size, target, width }
}

// Counts how many of `grains` grains' left sides read each run of frames, given as its first and
// its size. It checks each one's offset against the model.
pub fn Scene.tally(self, spread: Int, grains: Int, seed: Int) -> Map<(Int, Int), Int> {
  whole = F64(@recording.frames)
  var cloud = Cloud(@recording, Settings {
    ..aimed(F64(@target) / whole, F64(spread) / whole),
    seed,
    irregularity: Curve.constant(0.0),
    length: Curve.constant(F64(@size - 3) / 1000.0),
    width: Curve.constant(F64(@width) / 1000.0),
  })

  var counts = Map<(Int, Int), Int>()
  for grain in cloud.next_grains(grains) {
    place = (grain.first_read(), grain.last_read() + 1 - grain.offset - grain.first_read())
    expect grain.offset == @offset_from(place)
    counts.increment(place)
  }

  counts
}

fn Scene.is_sound(self, first: Int, size: Int) -> Bool {
  @runs.any(((from, to)) => from <= first and first + size <= to)
}

// Tries the width, and then each smaller distance.
fn Scene.offset_from(self, place: (Int, Int)) -> Int {
  for offset in reverse 0..=@width {
    if @is_sound(place.0 + offset, place.1) { return offset }
  }

  panic("the left side reads silence")
}

// Lists every place where the whole grain has sound, and has it `offset` frames further on too.
fn Scene.whole_places(self, offset: Int) -> List<(Int, Int)> {
  List
    .filled_by(@recording.frames, first => (first, @size))
    .filter(((first, size)) => @is_sound(first, size) and @is_sound(first + offset, size))
}

// A slow model of the README's rule, which lists every place and then keeps the near ones.
pub fn Scene.places_within(self, spread: Int) -> List<(Int, Int)> {
  var places = @whole_places(@width)
  if places.is_empty() { places = @whole_places(0) }
  if places.is_empty() {
    longest = @runs.map(((from, to)) => to - from).max() else never
    places = @runs.map(((from, to)) => (from, to - from)).filter(((_, size)) => size >= longest / 2)
  }

  nearest = places.map(place => @distance_to(place)).min() else never
  places.filter(place => @distance_to(place) <= nearest + spread)
}

fn Scene.distance_to(self, place: (Int, Int)) -> Int { (place.0 + place.1 / 2 - @target).abs() }
