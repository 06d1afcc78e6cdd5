// Turns a density curve into the times at which grains begin.
//
// The area under the curve is the number of grains that are due so far. Solving for the time at
// which it reaches a count costs nothing for the frames in between, and doesn't drift. Each burst
// has a timetable of its own, so no part of a gap is carried over a rest.

import ./curve { Curve, Point }

// The largest part of a grain that's ever put down to rounding, however late and dense a curve is.
const max_slack = 0.001

// The density has to be zero for more than this many seconds to make a rest.
const max_touch = 1e-6

// A point of the curve, with the area before it.
data Mark { time: F64, density: F64, due: F64 }

pub type Timetable { marks: List<Mark> } where marks.size >= 1

// Takes a curve in grains per second, which is never negative, and cuts it in each rest that
// follows a burst. If the curve ends in a rest, the last timetable has no grains.
pub fn bursts_of(density: Curve) -> List<Timetable> {
  points = density.points
  var bursts = List<Timetable>(), first = 0
  var last = Point { time: 0.0, value: points[0].value }

  // When the density was last above zero, if it has been since the last cut.
  var stopped: F64? = none
  for at, point in points {
    if is_above_zero(last, point) {
      stopped = point.time
    } else if stopped is some(time) and is_rest(time, point.time) {
      bursts.push(Timetable.new(points[first..at]))
      (first, stopped) = (at, none)
    }

    last = point
  }

  bursts.push(Timetable.new(points[first..]))
  bursts
}

// Whether the density is above zero for any time between two neighboring points.
fn is_above_zero(from: Point, to: Point) -> Bool {
  from.time < to.time and (from.value > 0.0 or to.value > 0.0)
}

// This allows for rounding, since as floats, 2.000001 - 2 is just over a microsecond.
fn is_rest(from: F64, to: F64) -> Bool { to - from > max_touch + F64.epsilon() * to }

fn Timetable.new(points: [Point]) -> Timetable {
  require points.size >= 1

  var last = Mark { time: 0.0, density: points[0].value, due: 0.0 }
  var marks: List<Mark> = [last]

  // The most that rounding, here or in the user's times, can have added to the area.
  var slack = 0.0
  for Point { time, value } in points {
    mean = (last.density + value) / 2.0
    var due = last.due + (time - last.time) * mean
    slack += 4.0 * F64.epsilon() * (time * mean + due)

    // An area that underflowed to zero would hold no grain, not even a burst's first.
    if is_above_zero(Point { time: last.time, value: last.density }, Point { time, value }) {
      due = max(due, 5e-324)
    }

    // As floats, 0.4 - 0.1 is just over 0.3. A burst of three grains between those times would
    // otherwise play a fourth as its rest began.
    if last.due < due.floor() and due - due.floor() <= min(slack, max_slack) {
      due = due.floor()
      slack = 0.0
    }

    last = Mark { time, density: value, due }
    marks.push(last)
  }

  Timetable { marks }
}

// Returns the time in seconds after which more than `count` grains are due, or none if that never
// happens. So the time is never inside a rest, even if the count is reached just as one begins.
pub fn Timetable.time_of(self, count: F64) -> F64? {
  passed = @marks[1..].partition_point(mark => mark.due <= count)
  from = @marks[passed]
  remaining = count - from.due
  to = @marks.get(passed + 1) else {
    return if from.density > 0.0 { from.time + remaining / from.density } else { none }
  }

  if remaining == 0.0 { return from.time }

  // This form of the quadratic formula stays accurate when the curve is level or nearly so.
  width = to.time - from.time
  squared = from.density * from.density + 2.0 * (to.density - from.density) * remaining / width
  time = from.time + 2.0 * remaining / (from.density + max(squared, 0.0).sqrt())

  // The count is reached by the next point. If the density is so faint that `squared` underflows,
  // the formula says that it never is.
  min(time, to.time)
}
