// Times a minute of a dense cloud at 48 kHz, in blocks of the size that an audio callback asks for.

import grains { Cloud, Curve, Recording, Settings }
import random

const rate = 48_000

fn time_minute(name: Str, recording: Recording) {
  var cloud = Cloud(recording, Settings {
    seed: 1,
    density: Curve.constant(2560.0),
    position_spread: Curve.constant(0.5),
    pitch_spread: Curve.constant(12.0),
    pan_spread: Curve.constant(1.0),
    voice_limit: 256,
  })

  var block = [F32(0.0); 256], total = 0.0
  start = Clock.monotonic()
  while cloud.now < 60 * rate {
    cloud.fill(edit block)
    total += F64(block[0])
  }

  Console.print(
    "{name}: {cloud.started()} grains in {Clock.monotonic() - start} (checksum {total})"
  )
}

fn main() {
  var rng = random.new(1)
  noise = List.filled_by(10 * rate, _ => F32(rng.float() - 0.5))
  time_minute("mono", Recording.mono(noise, rate))
  time_minute("stereo", Recording.stereo(noise, rate))
}
