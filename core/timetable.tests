// The whole curve in one timetable, which isn't cut at its rests.
fn timetable(pairs: [(F64, F64)]) -> Timetable {
  var whole = Timetable.new(Point { time: 0.0, value: pairs[0].1 })
  for point in Curve.through(pairs).points { whole.add(point) }
  whole
}

test "a level density spaces grains evenly, however late it gets" {
  level = timetable([(3.0, 4.0)])
  expect [0.0, 1.0, 13.0, 4e9].map(count => level.time_of(count)) == [0.0, 0.25, 3.25, 1e9]
}

test "a rising density brings grains closer together" {
  rising = timetable([(0.0, 0.0), (4.0, 8.0)])
  expect [0.0, 1.0, 4.0, 9.0, 24.0].map(count => rising.time_of(count)) == [0.0, 1.0, 2.0, 3.0, 5.0]
}

test "no grain is due during a rest, or after the density has ended" {
  bursts =
    timetable([(1.0, 0.0), (1.0, 2.0), (2.0, 2.0), (2.0, 0.0), (5.0, 0.0), (5.0, 2.0), (6.0, 0.0)])
  expect [0.0, 1.0, 2.0, 2.75].map(count => bursts.time_of(count)) == [1.0, 1.5, 5.0, 5.5]
  expect bursts.time_of(3.0) is none
  expect timetable([(0.0, 0.0)]).time_of(0.0) is none
}

test "the area under the curve up to a grain's time is its count" (
  legs: List<(u8, u8)>,
  count: u16,
) {
  var pairs: List<(F64, F64)> = [(0.0, 0.0)], now = 0.0
  for (seconds, density) in legs {
    now += F64(seconds % 4)
    pairs.push((now, F64(density)))
  }

  pairs.push((now + 1.0, 10.0))
  curve = Curve.through(pairs)
  time = timetable(pairs).time_of(F64(count % 2000)) else panic("the density never ends")

  // The curve is straight within each second, so its mean there is its value halfway through.
  var area = 0.0, second = 0.0
  while second < time {
    span = min(1.0, time - second)
    area += span * curve.at(second + span / 2.0)
    second += 1.0
  }

  expect area.is_near(F64(count % 2000), 1e-6)
}

// The times of the grains of an even cloud, up to 3 seconds.
fn times_of(bursts: [Timetable], first: Int) -> List<F64> {
  var times = List<F64>()
  for at, burst in bursts {
    var count = if at == 0 { first } else { 0 }
    while burst.time_of(F64(count)) is some(time) and time < 3.0 {
      times.push(time)
      count += 1
    }
  }

  times
}

test "after a jump, the area so far counts toward the next grain" {
  bursts = with_jump(bursts_of(Curve.constant(2.0)), 2.0, 0.75, Curve.constant(1.0))
  expect times_of(bursts, 2) == [1.25, 2.25]
}

test "a jump cuts a slope where it is, and joins the new curve where that is" {
  rising = Curve.through([(0.0, 0.0), (4.0, 8.0)])
  falling = Curve.through([(0.0, 4.0), (2.0, 0.0), (2.5, 0.0), (2.5, 1.0)])
  expect times_of(with_jump(bursts_of(rising), 0.0, 1.0, falling), 0) == [0.0, 1.0, 2.5]
}

test "a jump keeps the bursts that begin before it, and drops those that begin later" {
  gated = [0.0, 1.0, 2.0].flat_map(at => [(at, 0.0), (at, 4.0), (at + 0.5, 4.0), (at + 0.5, 0.0)])
  bursts = with_jump(bursts_of(Curve.through(gated)), 1.0, 1.75, Curve.constant(1.0))
  expect times_of(bursts, 1) == [0.25, 1.0, 1.25, 1.75, 2.75]
}

test "the grains that were played from one burst take none from the next" {
  density = Curve.through([(0.75, 4.0), (0.75, 0.0), (1.0, 0.0), (1.25, 8.0)])
  expect times_of(with_jump(bursts_of(density), 2.0, 1.5, Curve.constant(0.0)), 2)
    == [0.5, 1.0, 1.25, 1.375]
}

test "a rest may be partly before a jump and partly after" {
  (half, resumes) = each((0.4e-6, 1.5), (0.6e-6, 1.0))
  before = Curve.through([(1.0 - half, 0.5), (1.0 - half, 0.0)])
  after = Curve.through([(1.0 + half, 0.0), (1.0 + half, 1.0)])
  expect times_of(with_jump(bursts_of(before), 1.0, 1.0, after), 1)[0].is_near(resumes, 1e-5)
}

test "jumps don't pile up, in a long gap or in a rest" {
  var bursts = bursts_of(Curve.constant(1.0))
  density = Curve.constant(each(0.0, 1e-6))
  for second in 1..1000 {
    bursts = with_jump(bursts, 2.0, F64(second), density)
    expect bursts.sum(burst => burst.marks.size) <= 4
  }
}
