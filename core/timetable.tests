// The whole curve in one timetable, which isn't cut at its rests.
fn timetable(pairs: [(F64, F64)]) -> Timetable {
  var whole = Timetable.new(Point { time: 0.0, value: pairs[0].1 })
  for point in Curve.through(pairs).points { whole.add(point) }
  whole
}

test "a level density spaces grains evenly, however late it gets" {
  level = timetable([(3.0, 4.0)])
  expect [0.0, 1.0, 13.0, 4e9].map(count => level.time_of(count)) == [0.0, 0.25, 3.25, 1e9]
}

test "a rising density brings grains closer together" {
  rising = timetable([(0.0, 0.0), (4.0, 8.0)])
  expect [0.0, 1.0, 4.0, 9.0, 24.0].map(count => rising.time_of(count)) == [0.0, 1.0, 2.0, 3.0, 5.0]
}

test "no grain is due during a rest, or after the density has ended" {
  bursts =
    timetable([(1.0, 0.0), (1.0, 2.0), (2.0, 2.0), (2.0, 0.0), (5.0, 0.0), (5.0, 2.0), (6.0, 0.0)])
  expect [0.0, 1.0, 2.0, 2.75].map(count => bursts.time_of(count)) == [1.0, 1.5, 5.0, 5.5]
  expect bursts.time_of(3.0) is none
  expect timetable([(0.0, 0.0)]).time_of(0.0) is none
}

test "the area under the curve up to a grain's time is its count" (
  legs: List<(u8, u8)>,
  count: u16,
) {
  var pairs: List<(F64, F64)> = [(0.0, 0.0)], now = 0.0
  for (seconds, density) in legs {
    now += F64(seconds % 4)
    pairs.push((now, F64(density)))
  }

  pairs.push((now + 1.0, 10.0))
  curve = Curve.through(pairs)
  time = timetable(pairs).time_of(F64(count % 2000)) else panic("the density never ends")

  // The curve is straight within each second, so its mean there is its value halfway through.
  var area = 0.0, second = 0.0
  while second < time {
    width = min(1.0, time - second)
    area += width * curve.at(second + width / 2.0)
    second += 1.0
  }

  expect area.is_near(F64(count % 2000), 1e-6)
}
