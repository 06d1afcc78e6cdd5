// Tests voices, the counts and when a cloud is finished. Each frame is a millisecond.

import ./tests/helpers { even, level, unlimited }

test "at the voice limit, new grains are skipped and counted" {
  var cloud = Cloud(level(), even(length: 0.35, voice_limit: 2, duration: 1.0))
  listed = cloud.next_grains(1000)
  expect listed.map(grain => grain.start) == [0, 100, 400, 500, 800, 900]
  expect listed.all(grain => grain.length == 350)
  expect cloud.started() == 6 and cloud.skipped() == 4 and cloud.shortened() == 0
}

test "a voice is free on the frame after its grain ends, and no sooner" {
  (length, skipped) = each((0.1, 0), (0.101, 5))
  var cloud = Cloud(level(), even(length: length, voice_limit: 1, duration: 1.0))
  _ = cloud.next_grains(1000)
  expect cloud.skipped() == skipped
}

test "a grain is listed in the block that it begins in" {
  var cloud = Cloud(level(), even(length: 0.05, voice_limit: 1, duration: 1.0))
  expect [0, 100, 1, 99, 101].map(frames => cloud.next_grains(frames).size) == [0, 1, 1, 0, 2]
  expect cloud.now == 301
}

test "a cloud is finished once its last grain has ended" {
  var cloud = Cloud(level(), even(length: 2.0, voice_limit: unlimited, duration: 1.0))
  _ = cloud.next_grains(900 + 996)
  expect not cloud.is_finished()
  _ = cloud.next_grains(1)
  expect cloud.is_finished() and cloud.shortened() == 10
}

test "the limit only removes grains, and just those that find every voice in use" (
  seed: Int,
  few: u8,
) {
  limit = Int(few % 8) + 1
  busy = Settings {
    seed,
    density: Curve.constant(60.0),
    length_spread: Curve.constant(0.9),
    duration: 1.0,
  }

  var free = Cloud(level(), Settings { ..busy, voice_limit: unlimited })
  var limited = Cloud(level(), Settings { ..busy, voice_limit: limit })
  due = free.next_grains(1000)

  var kept = List<Grain>()
  for next in due {
    if kept.count(earlier => earlier.start + earlier.length > next.start) < limit {
      kept.push(next)
    }
  }

  expect limited.next_grains(1000) == kept
  expect limited.skipped() == due.size - kept.size and free.skipped() == 0
}

expect Cloud(level(), even(voice_limit: 0, duration: 1.0)) fails :out_of_range(:voice_limit, _)

test "a cloud isn't finished during a rest, or while an earlier grain outlasts the last" {
  length = Curve.through([(0.0, 0.01), (0.5, 0.01), (0.5, 0.8), (0.6, 0.01)])
  var cloud =
    Cloud(level(), Settings { ..even(length: 0.01, voice_limit: 8, duration: 1.0), length })
  while cloud.now < 1300 {
    expect not cloud.is_finished()
    _ = cloud.next_block(1)
  }

  expect cloud.is_finished() and cloud.next_block(500).all(sample => sample == 0.0)
}

test "a grain that's skipped isn't counted as shortened" {
  var cloud = Cloud(level(), even(length: 2.0, voice_limit: 3, duration: 1.0))
  _ = cloud.next_grains(1000)
  expect (cloud.started(), cloud.skipped(), cloud.shortened()) == (3, 7, 3)
}

test "the output has the recording's sample rate, unless another is asked for" {
  expect Cloud(level(), Settings { seed: 0 }).sample_rate() == 1000
  expect Cloud(level(), Settings { seed: 0, sample_rate: 44_100 }).sample_rate() == 44_100
}
