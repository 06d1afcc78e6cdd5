// Tests how the starts and lengths of grains are rounded to whole frames.

import grains { Cloud, Curve, Recording, Settings }

fn level(rate: Size) -> Recording { Recording.mono(List.filled(rate, F32(0.5)), rate) }

fn even(density: F64, length: F64, voice_limit: Int) -> Settings {
  Settings {
    seed: 1,
    density: Curve.constant(density),
    irregularity: Curve.constant(0.0),
    length: Curve.constant(length),
    voice_limit,
  }
}

test "a grain that's due halfway between two frames begins on the later one" {
  var cloud = Cloud(level(44_100), even(40.0, 0.05, voice_limit: 2))
  expect cloud.next_grains(8000).map(grain => grain.start)
    == [0, 1103, 2205, 3308, 4410, 5513, 6615, 7718]
}

test "an even cloud with just enough voices plays every grain" {
  (rate, density, length, voice_limit, frames) = each(
    (44_100, 40, 0.05, 2, 2205),
    (44_100, 640, 0.1, 64, 4410),
    (48_000, 1280, 0.05, 64, 2400),
    (44_100, 16, 0.125, 2, 5512),
    (48_000, 13, 2.0 / 13.0, 2, 7384),
  )

  var cloud = Cloud(level(rate), even(F64(density), length, voice_limit))
  expect cloud.next_grains(10 * rate).map(grain => Int(grain.length))
    == List.filled(10 * density, frames)
  expect cloud.skipped() == 0
}

test "a length is rounded down, unless it's whole apart from rounding, and is at least 3 frames" {
  (length, frames) = each((0.29, 13_920), (0.29 - 1e-12, 13_919), (0.00008, 3), (0.0, 3))
  var cloud = Cloud(level(48_000), even(1.0, length, voice_limit: 1))
  expect cloud.next_grains(1)[0].length == frames
}
