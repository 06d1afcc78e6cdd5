// Turns a density curve into the times at which grains begin.
//
// The area under the curve is the number of grains that are due so far. Solving for the time at
// which it reaches a count costs nothing for the frames in between, and doesn't drift. Each burst
// has a timetable of its own, so no part of a gap is carried over a rest.

import ./curve { Curve, Point }

// The largest part of a grain that's ever put down to rounding, however late and dense a curve is.
const max_slack = 0.001

// The density has to be zero for more than this many seconds to make a rest.
const max_touch = 1e-6

// A point of the curve, with the area before it, and all else that's needed to go on from there.
data Mark {
  time: F64,
  density: F64,
  due: F64 = 0.0,

  // The most that rounding, here or in the user's times, can have added to the area.
  slack: F64 = 0.0,

  // When the density was last above zero, if it has been in this burst.
  stopped: F64? = none,
}

pub type Timetable { marks: List<Mark> } where marks.size >= 1

// Takes a curve in grains per second, which is never negative, and cuts it in each rest that
// follows a burst. If the curve ends in a rest, the last timetable has no grains.
pub fn bursts_of(density: Curve) -> List<Timetable> {
  continued(Timetable.new(Point { time: 0.0, value: density.points[0].value }), density.points)
}

// Returns the bursts of a curve that follows `bursts` up to a time, and there jumps to `density`.
//
// The grains before `count` in the first burst have been played. What only they needed is left out,
// so that jumps don't pile up.
pub fn with_jump(bursts: [Timetable], count: F64, time: F64, density: Curve) -> List<Timetable> {
  require bursts.size >= 1

  latest = bursts[1..].partition_point(burst => burst.marks[0].time < time)
  var kept =
    List.filled_by(latest + 1, at => bursts[at].between(if at == 0 { count } else { 0.0 }, time))
  under_way = kept.remove(latest)

  var points: List<Point> = [
    Point { time, value: bursts[latest].density_before(time) },
    Point { time, value: density.at(time) },
  ]

  points.extend(density.points[density.points.partition_point(point => point.time <= time)..])
  kept.append(continued(under_way, points))
  kept
}

// Returns the part that's needed for grains from `count` on that are due before `time`.
fn Timetable.between(self, count: F64, time: F64) -> Timetable {
  earlier = @marks[..@last_before(time) + 1]
  Timetable { marks: copy earlier[earlier[1..].partition_point(mark => mark.due <= count)..] }
}

// Returns the density as it reaches a time, before any jump there.
fn Timetable.density_before(self, time: F64) -> F64 {
  at = @last_before(time)
  from = @marks[at]
  to = @marks.get(at + 1) else return from.density
  from.density + (to.density - from.density) * ((time - from.time) / (to.time - from.time))
}

// Returns the index of the last mark before a time that's after the first.
fn Timetable.last_before(self, time: F64) -> Int {
  @marks[1..].partition_point(mark => mark.time < time)
}

// Adds points to a burst, and begins another in each rest.
fn continued(take first: Timetable, points: [Point]) -> List<Timetable> {
  var bursts = List<Timetable>(), burst = first
  for point in points {
    if burst.rests_before(point) {
      bursts.push(replace(edit burst, Timetable.new(point)))
    } else {
      burst.add(point)
    }
  }

  bursts.push(burst)
  bursts
}

fn Timetable.rests_before(self, point: Point) -> Bool {
  last = @marks[@marks.size - 1]
  not is_above_zero(last, point) and last.stopped is some(time) and is_rest(time, point.time)
}

// Whether the density is above zero for any time between two neighboring points.
fn is_above_zero(from: Mark, to: Point) -> Bool {
  from.time < to.time and (from.density > 0.0 or to.value > 0.0)
}

// This allows for rounding, since as floats, 2.000001 - 2 is just over a microsecond.
fn is_rest(from: F64, to: F64) -> Bool { to - from > max_touch + F64.epsilon() * to }

fn Timetable.new(first: Point) -> Timetable {
  Timetable { marks: [Mark { time: first.time, density: first.value }] }
}

fn Timetable.add(edit self, point: Point) {
  last = @marks[@marks.size - 1]
  mean = (last.density + point.value) / 2.0
  var due = last.due + (point.time - last.time) * mean
  var slack = last.slack + 4.0 * F64.epsilon() * (point.time * mean + due)
  var stopped = last.stopped
  if is_above_zero(last, point) {
    stopped = point.time

    // An area that underflowed to zero would hold no grain, not even a burst's first.
    due = max(due, 5e-324)
  }

  // As floats, 0.4 - 0.1 is just over 0.3. A burst of three grains between those times would
  // otherwise play a fourth as its rest began.
  if last.due < due.floor() and due - due.floor() <= min(slack, max_slack) {
    due = due.floor()
    slack = 0.0
  }

  @marks.push(Mark { time: point.time, density: point.value, due, slack, stopped })
}

// Returns the time in seconds after which more than `count` grains are due, or none if that never
// happens. So the time is never inside a rest, even if the count is reached just as one begins.
pub fn Timetable.time_of(self, count: F64) -> F64? {
  passed = @marks[1..].partition_point(mark => mark.due <= count)
  from = @marks[passed]
  remaining = count - from.due
  to = @marks.get(passed + 1) else {
    return if from.density > 0.0 { from.time + remaining / from.density } else { none }
  }

  if remaining == 0.0 { return from.time }

  // This form of the quadratic formula stays accurate when the curve is level or nearly so.
  width = to.time - from.time
  squared = from.density * from.density + 2.0 * (to.density - from.density) * remaining / width
  time = from.time + 2.0 * remaining / (from.density + max(squared, 0.0).sqrt())

  // The count is reached by the next point. If the density is so faint that `squared` underflows,
  // the formula says that it never is.
  min(time, to.time)
}
