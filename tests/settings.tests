// Tests that grains take their values from the user's curves, and what the defaults are.

import grains { Curve, Setting, Settings }
import random
import ./helpers { even_along, even_until, grains_of, pick }

// Takes values up to 1. A width only goes up to 0.1, so it gets a tenth of each.
fn with_curve(settings: Settings, setting: Setting, curve: Curve) -> Settings? {
  match setting {
    :length => Settings { ..settings, length: curve }
    :length_spread => Settings { ..settings, length_spread: curve }
    :position => Settings { ..settings, position: curve }
    :position_spread => Settings { ..settings, position_spread: curve }
    :pitch => Settings { ..settings, pitch: curve }
    :pitch_spread => Settings { ..settings, pitch_spread: curve }
    :pan => Settings { ..settings, pan: curve }
    :pan_spread => Settings { ..settings, pan_spread: curve }
    :gain => Settings { ..settings, gain: curve }
    :gain_spread => Settings { ..settings, gain_spread: curve }
    :fade_in => Settings { ..settings, fade_in: curve }
    :fade_out => Settings { ..settings, fade_out: curve }
    :width => Settings {
      ..settings,
      width: Curve.through(curve.points.map(point => (point.time, point.value / 10.0))),
    }

    // These don't shape a grain.
    :density | :irregularity | :avoid_silence_below | :avoid_attacks_above => none
    :voice_limit | :duration | :sample_rate => none
  }
}

test "a jump in any curve changes just the grains that begin from then on" {
  settings = Settings { ..even_until(1.0, density: 20.0), seed: 2, sample_rate: each(1000, 4000) }
  setting = each(Setting.all)
  jump = Curve.through([(0.5, 0.1), (0.5, 0.7)])
  jumping = with_curve(settings, setting, jump) else return
  before = grains_of(with_curve(settings, setting, Curve.constant(0.1)) else never)
  after = grains_of(with_curve(settings, setting, Curve.constant(0.7)) else never)
  expect before[9] != after[9] and before[10] != after[10]
  expect grains_of(jumping) == before[..10] + after[10..]
}

// Draws the seconds in a beat and an output rate. At 44,100, an odd multiple of 5 ms is halfway
// between two frames.
fn draw_pulse(seed: Int) -> (F64, Int) {
  var rng = random.new(seed)
  beats = [0.005 * F64(1 + rng.below(100)), 60.0 / F64(40 + rng.below(200)), 0.01 + rng.float()]
  rates = [44_100, 48_000, 1000 + rng.below(100_000)]
  (pick(beats, edit rng), pick(rates, edit rng))
}

test "a grain that's due at a jump in any curve takes the later value, at any rate" (seed: Int) {
  (beat, sample_rate) = draw_pulse(seed)
  settings = Settings { ..even_until(11.5 * beat, density: 1.0 / beat), sample_rate }
  values = [0.1, 0.7]
  alternating = Curve.through(List.filled_by(24, i => (F64((i + 1) / 2) * beat, values[i / 2 % 2])))
  for setting in Setting.all {
    jumping = with_curve(settings, setting, alternating) else continue
    level = values.map(value => {
      grains_of(with_curve(settings, setting, Curve.constant(value)) else never)
    })

    expect grains_of(jumping) == List.filled_by(12, i => level[i % 2][i])
  }
}

test "a grain that's due at a jump in irregularity sets its gap by the later value" (seed: Int) {
  (beat, sample_rate) = draw_pulse(seed)
  settings = Settings { ..even_until(30.0 * beat, density: 1.0 / beat), sample_rate }
  jump_at = [7.0, 6.5].map(beats => Curve.through([(beats * beat, 0.0), (beats * beat, 1.0)]))
  expect grains_of(Settings { ..settings, irregularity: jump_at[0] })
    == grains_of(Settings { ..settings, irregularity: jump_at[1] })
}

test "a jump is made on the nearest frame, and on the earlier one in a tie" {
  (time, frame) = each((0.0096, 10), (0.01, 10), (0.0104, 10), (0.0105, 10), (0.01051, 11))
  gain = Curve.through([(time, 0.0), (time, 1.0)])
  expect grains_of(Settings { ..even_until(0.02, density: 1000.0), gain }).map(grain => grain.gain)
    == List.filled(frame, 0.0) + List.filled(20 - frame, 1.0)
}

test "a scale with one grain for each step plays every note" {
  (beat, sample_rate) = each((0.1, 48_000), (60.0 / 110.0, 44_100))
  steps = List
    .filled_by(8, i => F64(i))
    .flat_map(note => [(note * beat, note), ((note + 1.0) * beat, note)])
  listed = grains_of(Settings {
    ..even_along(Curve.constant(1.0 / beat)),
    pitch: Curve.through(steps),
    duration: 7.5 * beat,
    sample_rate,
  })

  notes = listed.map(grain => (12.0 * (grain.speed() * F64(sample_rate) / 1000.0).log2()).round())
  expect notes == [0.0, 1.0, 2.0, 3.0, 4.0, 5.0, 6.0, 7.0]
}

test "what a curve does before the density begins makes no difference" (seed: Int) {
  var rng = random.new(seed)
  begins = 0.01 + 10.0 * rng.float()
  density = Curve.through([(begins, 0.0), (begins + each(0.0, 0.5), 20.0)])
  settings = Settings { ..even_until(begins + 1.0, density: 0.0), seed, density }
  (before, after) = (0.001 + 0.999 * rng.float(), 0.001 + 0.999 * rng.float())
  curves = [Curve.constant(after), Curve.through([(begins, before), (begins, after)])]
  for setting in Setting.all {
    tried = curves.filter_map(curve => {
      if setting is :irregularity { return Settings { ..settings, irregularity: curve } }
      with_curve(settings, setting, curve)
    })

    if tried is [level, jumping] { expect grains_of(jumping) == grains_of(level) }
  }
}

test "the defaults are the ones that README.md gives" {
  expect Settings { seed: 0 } == Settings {
    seed: 0,
    density: Curve.constant(20.0),
    irregularity: Curve.constant(1.0),
    length: Curve.constant(0.1),
    length_spread: Curve.constant(0.0),
    position: Curve.constant(0.5),
    position_spread: Curve.constant(0.0),
    pitch: Curve.constant(0.0),
    pitch_spread: Curve.constant(0.0),
    pan: Curve.constant(0.0),
    pan_spread: Curve.constant(0.0),
    gain: Curve.constant(1.0),
    gain_spread: Curve.constant(0.0),
    fade_in: Curve.constant(0.5),
    fade_out: Curve.constant(0.5),
    width: Curve.constant(0.0),
    avoid_silence_below: none,
    avoid_attacks_above: none,
    voice_limit: 64,
    duration: none,
    sample_rate: none,
  }
}
