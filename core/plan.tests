import ./curve { Curve }
import ../tests/helpers { even, level }

// Lists every grain that's due, with no cloud and so no voice limit. Each frame is a millisecond.
fn planned(take settings: Settings) -> List<Grain> {
  plan = Plan.new(level(), settings)
  var grains = List<Grain>(), next = plan.onset_after(none)
  while next is some(onset) {
    grains.push(plan.grain_at(onset))
    next = plan.onset_after(onset)
  }

  grains
}

test "an even cloud begins at once, and begins no grain at or after its duration" {
  expect planned(even(4.0, duration: 1.0)).map(grain => grain.start) == [0, 250, 500, 750]
  expect planned(even(3.0, duration: 1.0)).map(grain => grain.start) == [0, 333, 667]
  expect planned(even(3.0, duration: 0.0)).is_empty()
  expect planned(even(each(0.0, 1e-300), duration: 1.0)).size <= 1
}

test "an irregular cloud keeps its density, and falls like rain" {
  grains = planned(Settings { seed: 2, density: Curve.constant(10.0), duration: 300.0 })
  expect 2850 < grains.size < 3150

  // Among independent events, 1/e of the gaps are longer than the mean.
  long_gaps = List
    .filled_by(grains.size - 1, i => grains[i + 1].start - grains[i].start)
    .count(gap => gap > 100)
  expect (F64(long_gaps) / F64(grains.size)).is_near(0.368, 0.03)
}

test "each grain takes its values from the curves as it begins" {
  grains = planned(Settings {
    ..even(2.0, duration: 1.0),
    length: Curve.through([(0.0, 0.101), (1.0, 0.301)]),
    pitch: Curve.through([(0.0, 0.0), (1.0, -24.0)]),
    position: Curve.through([(0.0, 0.2), (1.0, 1.0)]),
    pan: Curve.through([(0.0, -1.0), (1.0, 1.0)]),
    gain: Curve.through([(0.0, 1.0), (1.0, 0.0)]),
    fade_in: Curve.constant(0.1),
  })

  expect grains == [
    Grain {
      start: 0,
      length: 101,
      fade_in: 10,
      fade_out: 50,
      source: 149,
      step: whole_frame,
      gain: 1.0,
      pan: -1.0,
    },
    Grain {
      start: 500,
      length: 201,
      fade_in: 20,
      fade_out: 100,
      source: 549,
      step: whole_frame / 2,
      gain: 0.5,
      pan: 0.0,
    },
  ]
}

fn covers(values: [F64], low: F64, high: F64) -> Bool {
  margin = (high - low) * 0.03
  values.all(value => low <= value <= high)
    and values.any(value => value < low + margin)
    and values.any(value => value > high - margin)
}

test "grains fill their spreads, and stay within them" {
  grains = planned(Settings {
    ..even(500.0, duration: 1.0),
    length_spread: Curve.constant(0.5),
    pitch_spread: Curve.constant(12.0),
    position_spread: Curve.constant(0.2),
    pan: Curve.constant(0.75),
    pan_spread: Curve.constant(0.5),
    gain_spread: Curve.constant(0.25),
  })

  expect covers(grains.map(grain => F64(grain.length)), 50.0, 150.0)
  expect covers(grains.map(grain => grain.speed()), 0.5, 2.0)
  expect covers(
    grains.map(grain => F64((grain.first_read() + grain.last_read() + 1) / 2)),
    300.0,
    700.0,
  )
  expect covers(grains.map(grain => grain.pan), 0.25, 1.0)
  expect covers(grains.map(grain => grain.gain), 0.75, 1.25)
}

test "a grain that's too long for the recording is shortened, and so are its fades" {
  grain =
    planned(Settings { ..even(1.0, length: 0.9, duration: 1.0), pitch: Curve.constant(12.0) })[0]
  expect grain.is_shortened and grain.length == 499 and grain.fade_out == 249
  expect grain.first_read() == 0 and grain.last_read() == 999
}

test "another output rate keeps the times and the pitch" {
  grains = planned(Settings { ..even(2.0, duration: 1.0), sample_rate: 4000 })
  expect grains.map(grain => (grain.start, grain.length, grain.speed()))
    == [(0, 400, 0.25), (2000, 400, 0.25)]
}

test "the seed decides the cloud" {
  settings = Settings { seed: -7, duration: 1.0, pitch_spread: Curve.constant(3.0) }
  expect planned(settings) == planned(settings)
  expect planned(settings) != planned(Settings { ..settings, seed: 8 })
}
