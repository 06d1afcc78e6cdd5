// Mixes sound that's too quiet to hear, which mustn't take over twice as long as loud sound does.

import grains { Cloud, Curve, Recording, Settings }
import random

const rate = 48_000

const dense = Settings {
  seed: 1,
  density: Curve.constant(2560.0),
  position_spread: Curve.constant(0.5),
  pitch_spread: Curve.constant(12.0),
  pan_spread: Curve.constant(1.0),
  voice_limit: 256,
}

fn noise(level: F64) -> Recording {
  var rng = random.new(1)
  Recording.mono(List.filled_by(10 * rate, _ => F32(level * (rng.float() - 0.5))), rate)
}

// A hit that has been through a filter, and never quite reaches zero.
fn decaying() -> Recording {
  var samples: List<F32> = [0.5]
  while samples.size < 10 * rate { samples.push(samples[samples.size - 1] * 0.999) }
  Recording.mono(samples, rate)
}

fn with_gain(gain: F64) -> Settings { Settings { ..dense, gain: Curve.constant(gain) } }

// Mixes three runs of blocks, and returns the best time, in case the machine is busy.
fn time_on(edit cloud: Cloud) -> Duration {
  var block = [F32(0.0); 256], best = 1h
  for _ in 0..3 {
    start = Clock.monotonic()
    for _ in 0..12 { cloud.fill(edit block) }
    best = min(best, Clock.monotonic() - start)
  }

  best
}

// The two clouds take turns, so that whatever else slows the machine slows both.
fn keeps_up(name: Str, take quiet: Cloud, take loud: Cloud, frames: Size) -> Bool {
  var ours = 0s, theirs = 0s
  while quiet.now < frames {
    ours += time_on(edit quiet)
    theirs += time_on(edit loud)
  }

  ratio = ours.float_seconds() / theirs.float_seconds()
  if ratio > 2.0 {
    Console.print("{name} took {ratio.to_fixed(1)} times as long")
  }

  ratio <= 2.0
}

fn main() -> u8 {
  loud = Cloud(noise(1.0), dense)
  var results: List<Bool> = [
    keeps_up("a decayed tail", Cloud(decaying(), dense), loud, 20 * rate),
    keeps_up("faint noise", Cloud(noise(1e-38), dense), loud, 20 * rate),
    keeps_up("a faint gain", Cloud(noise(1.0), with_gain(1e-38)), loud, 20 * rate),
    keeps_up("both", Cloud(noise(1e-19), with_gain(1e-19)), loud, 20 * rate),
  ]

  // A level, a gain and a pan that are each harmless may still be too faint together.
  for level in [1.0, 1e-8, 3e-15, 1e-19, 1e-25, 1e-33, 1e-42] {
    recording = noise(level)
    for gain in [1.0, 1e-8, 1e-15, 1e-18, 1e-25, 1e-33, 1e-42, 5e-324] {
      for pan in [0.0, -1.0 + F64.epsilon()] {
        quiet = Cloud(recording, Settings {
          ..with_gain(gain),
          pan: Curve.constant(pan),
          pan_spread: Curve.constant(0.0),
        })

        results.push(
          keeps_up("level {level}, gain {gain} and pan {pan}", quiet, copy loud, rate / 4)
        )
      }
    }
  }

  if results.has(false) { 1 } else { 0 }
}
