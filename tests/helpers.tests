// What several files of tests need. Unless a test asks for another sample rate, a recording has
// 1,000 frames a second, so each frame is a millisecond.

import grains { Cloud, Curve, Grain, Recording, Setting, Settings }
import random

// A number of frames that's past the last on which a grain can begin.
pub const all_time = 1 << 55

// A voice limit at which no grain is skipped.
pub const unlimited = Int.max_value()

// A recording whose samples are all 0.5.
pub fn level(frames: Size = 1000, rate: Int = 1000) -> Recording {
  Recording.mono(List.filled(frames, F32(0.5)), rate)
}

// Takes the level and the number of frames of each part.
pub fn steps(parts: [(F32, Size)]) -> Recording {
  Recording.mono(parts.flat_map(((sample, frames)) => List.filled(frames, sample)), 1000)
}

// Evenly spaced grains, by default one every 100 frames. The other defaults are the package's.
pub fn even(
  density: F64 = 10.0,
  length: F64 = 0.1,
  voice_limit: Int = 64,
  duration: F64? = none,
) -> Settings {
  Settings {
    seed: 1,
    density: Curve.constant(density),
    irregularity: Curve.constant(0.0),
    length: Curve.constant(length),
    voice_limit,
    duration,
  }
}

// The same until a time in seconds, with no voice limit.
pub fn even_until(duration: F64, density: F64) -> Settings {
  even(density, voice_limit: unlimited, duration: duration)
}

// The same along a curve of density, with no voice limit.
pub fn even_along(density: Curve) -> Settings {
  Settings { ..even(voice_limit: unlimited), density }
}

// Lists the grains that begin in a new cloud's first frames.
pub fn grains_of(
  settings: Settings,
  recording: Recording = level(),
  frames: Size = all_time,
) -> List<Grain> {
  var cloud = Cloud(recording, settings)
  cloud.next_grains(frames)
}

// Samples are compared by their bits, since `==` can't tell 0.0 from -0.0.
pub fn bits(samples: [F32]) -> List<u32> { samples.map(sample => sample.bits()) }

pub fn pick<T: Copy>(choices: [T], edit rng: random.Rng) -> T { rng.choice(choices) else never }

// Times in seconds that are allowed but unlikely.
pub const odd_times = [0.0, 5e-324, 1e-9, 0.004, 0.01, 1e9]

// Favors the ends of the setting's range, and values that are almost at them.
pub fn odd_curve(setting: Setting, edit rng: random.Rng) -> Curve {
  fractions = [0.0, 1e-300, 1e-9, 0.001, rng.float(), 1.0]
  chosen = List.filled_by(1 + rng.below(4), _ => pick(odd_times, edit rng)).sorted()
  Curve.through(chosen.map(time => {
    (time, setting.low + (setting.high - setting.low) * pick(fractions, edit rng))
  }))
}
