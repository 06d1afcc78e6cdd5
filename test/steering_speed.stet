// Prepares an hour of stereo at 48 kHz with steering, which has to take only seconds.

import grains { Cloud, Curve, Recording, Settings }

const rate = 48_000
const frames = 3600 * rate

// This isn't a multiple of 10 ms, so the dropouts fall at every offset from one.
const period = 100_003
const dropout = 500

fn main() -> u8 {
  samples = List.filled_by(2 * frames, i => if i / 2 % period < dropout { F32(0.0) } else { 0.3 })
  recording = Recording.stereo(samples, rate)

  start = Clock.monotonic()
  var cloud = Cloud(recording, Settings {
    seed: 1,
    density: Curve.constant(100.0),
    irregularity: Curve.constant(0.0),
    position_spread: Curve.constant(0.5),
    avoid_silence_below: -50.0,
    avoid_attacks_above: 9.0,
  })

  took = Clock.monotonic() - start
  listed = cloud.next_grains(10 * rate)
  strays = listed.count(grain => {
    grain.first_read() % period < dropout
      or grain.first_read() / period < grain.last_read() / period
  })

  Console.print("prepared in {took}, and {strays} of {listed.size} grains read a dropout")
  if took < 20s and listed.size == 1000 and strays == 0 { 0 } else { 1 }
}
