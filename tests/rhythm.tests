// Tests clouds whose curves have rests and jumps, at times that a float can't hold exactly.

import grains { Cloud, Curve, Grain, Recording, Settings }

fn grains_of(settings: Settings) -> List<Grain> {
  var cloud = Cloud(Recording.mono([0.5; 1000], 1000), settings)
  cloud.next_grains(1 << 55)
}

fn starts_of(settings: Settings) -> List<Int> { grains_of(settings).map(grain => grain.start) }

fn even(density: Curve) -> Settings {
  Settings { seed: 1, density, irregularity: Curve.constant(0.0), voice_limit: Int.max_value() }
}

test "two bursts of three grains each begin on time, and leave their rests empty" {
  first = [(0.1, 0.0), (0.1, 10.0), (0.4, 10.0), (0.4, 0.0)]
  second = [(1.0, 0.0), (1.0, 10.0), (1.3, 10.0), (1.3, 0.0)]
  expect starts_of(even(Curve.through(first[..] + second[..]))) == [100, 200, 300, 1000, 1100, 1200]
}
