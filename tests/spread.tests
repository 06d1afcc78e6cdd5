// Tests which places in the recording a position and its spread take grains from.

import grains { Cloud, Curve, Recording, Settings }

fn level() -> Recording { Recording.mono([0.5; 1000], 1000) }

fn with_gap() -> Recording {
  Recording.mono([F32(0.5); 300][..] + [0.0; 400] + [0.5; 300], 1000)
}

fn aimed(position: F64, spread: F64) -> Settings {
  Settings {
    seed: 1,
    density: Curve.constant(1000.0),
    position: Curve.constant(position),
    position_spread: Curve.constant(spread),
    avoid_silence_below: -50.0,
    voice_limit: 1000,
    duration: 20.0,
  }
}

// Returns each frame that some grain reads first, in order.
fn first_reads(recording: Recording, settings: Settings) -> List<Int> {
  var cloud = Cloud(recording, settings)
  Set.of(cloud.next_grains(1 << 55).map(grain => grain.first_read())).keys().sorted()
}

fn frames(first: Int, last: Int) -> List<Int> { List.filled_by(last - first + 1, i => first + i) }

test "a spread keeps its width at either end of the recording" {
  (position, spread, first, last) = each(
    (0.0, 0.05, 0, 50),
    (0.0, 0.051, 0, 51),
    (0.0, 0.06, 0, 60),
    (1.0, 0.052, 845, 897),
    (0.5, 0.1, 349, 549),
  )

  unsteered = Settings { ..aimed(position, spread), avoid_silence_below: none }
  expect first_reads(level(), unsteered) == frames(first, last)
}

test "a spread keeps its width beside what's avoided" {
  expect first_reads(with_gap(), aimed(0.3, 0.06)) == frames(137, 197)
}

test "a spread that's aimed into what's avoided reaches out on both sides" {
  expect first_reads(with_gap(), aimed(0.5, 0.0)) == [700]
  expect first_reads(with_gap(), aimed(0.5, 0.01)) == frames(188, 197) + frames(700, 710)
  expect first_reads(with_gap(), aimed(0.5, 0.5)) == frames(0, 197) + frames(700, 897)
}
