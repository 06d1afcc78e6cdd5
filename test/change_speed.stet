// Changes a steered cloud before every block for an hour, which has to take only seconds. It would
// take hours if a change judged the recording again, copied its places or slowed as changes went
// by.

import grains { Cloud, Curve, Recording, Settings }

const rate = 48_000
const block = 128
const blocks_per_minute = 60 * rate / block

fn main() -> u8 {
  // Steering leaves about 10,000 stretches.
  samples = List.filled_by(600 * rate, i => if i % 2880 < 500 { F32(0.0) } else { 0.3 })
  var cloud = Cloud(Recording.mono(samples, rate), Settings {
    seed: 1,
    irregularity: Curve.constant(0.0),
    length: Curve.constant(0.02),
    avoid_silence_below: -50.0,
  })

  start = Clock.monotonic()
  for minute in 0..60 {
    for at in 0..blocks_per_minute {
      // Twenty minutes each have a mean of 10 grains a second, one long gap, and a rest.
      density = [10.0, 1e-5, 0.0][minute / 20] * if at % 2 == 0 { 0.5 } else { 1.5 }
      cloud.glide(:density, to: density, seconds: 0.0)
      cloud.glide(:pan, to: F64(at % 2), seconds: 0.1)
      _ = cloud.next_grains(block)
    }
  }

  took = Clock.monotonic() - start
  Console.print("changed for an hour in {took}, and played {cloud.started()} grains")
  if took < 60s and cloud.started() == 12_001 { 0 } else { 1 }
}
