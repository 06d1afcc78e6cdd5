// A value that changes over time.

import ./allowances { point_lead, value_slack }

// The latest time that can be named, in seconds. At about 31 years, it's early enough that an F64
// still tells neighboring frames apart.
pub const max_time = 1e9

pub data Point { time: F64, value: F64 }

// Straight lines between points. It's level before the first point and after the last.
pub type Curve { pub readonly points: List<Point> } where points.size >= 1
  claim every point in @points { 0.0 <= point.time <= max_time }

// Each number is the index of the point that was refused.
pub type CurveError = no_points | bad_time(Int) | out_of_order(Int) | not_finite(Int)

pub CurveError is Shown {
  fn text(self) -> Text {
    match self {
      :no_points => "a curve needs at least one point"
      :bad_time(index) => "the time of point {index} isn't from 0 to {max_time} seconds"
      :out_of_order(index) => "point {index} is earlier than the one before it"
      :not_finite(index) => "the value of point {index} isn't finite"
    }
  }
}

pub fn Curve.constant(value: F64) -> Curve {
  claim result.points.size == 1 and identical(result.points[0].value, value)

  Curve { points: [Point { time: 0.0, value }] }
}

// Takes `(seconds, value)` pairs in order of time. Two points at the same time make a jump.
pub fn Curve.through(pairs: [(F64, F64)]) -> Curve fails CurveError {
  claim succeeds
    == (pairs.size > 0 and every i, (time, value) in pairs {
      0.0 <= time <= 1e9 and value.is_finite() and (i == 0 or pairs[i - 1].0 <= time)
    })

  claim if succeeds {
    identical(result.points.map(point => (point.time, point.value)), pairs)
  }

  if pairs.is_empty() { fail :no_points }
  for index, (time, value) in pairs {
    if not (0.0 <= time <= max_time) { fail :bad_time(index) }
    if index > 0 and time < pairs[index - 1].0 { fail :out_of_order(index) }
    if not value.is_finite() { fail :not_finite(index) }
  }

  Curve { points: pairs.map(((time, value)) => Point { time, value }) }
}

// As with `constant`, the values are left for a cloud to check.
internal fn Curve.line(from: Point, to: Point) -> Curve {
  proved require 0.0 <= from.time <= to.time <= max_time

  Curve { points: [from, to] }
}

// Returns the value at a time in seconds. At a jump, that's the later value.
pub fn Curve.at(self, time: F64) -> F64 {
  // It never leaves the range of its points.
  claim every low: F64 {
    every high: F64 {
      if -1e9 <= low and high <= 1e9 and @stays_in(low, high) { low <= result <= high }
    }
  }

  passed = @points.partition_point(point => point.time <= time)
  if passed == 0 { return @points[0].value }
  before = @points[passed - 1]
  after = @points.get(passed) else return before.value
  progress = (time - before.time) / (after.time - before.time)
  prove before.time <= time < after.time
  prove after.time - before.time > 0.0
  prove 0.0 <= time - before.time <= after.time - before.time
  prove 0.0 <= progress <= 1.0
  value = before.value * (1.0 - progress) + after.value * progress

  // Rounding could otherwise take the value just outside the range that its points were checked
  // for.
  min(max(value, min(before.value, after.value)), max(before.value, after.value))
}

// Returns the value for a grain that begins on a frame of the output.
internal fn Curve.at_frame(self, frame: Size, rate: Int) -> F64 {
  time = F64(frame) / F64(rate)
  reached = @reached_by(frame, rate)
  @at(if reached == 0 { time } else { max(time, @points[reached - 1].time) })
}

// Returns the most that rounding in the times can have moved that value. It's 0 where it's level.
internal fn Curve.value_slack_at(self, frame: Size, rate: Int) -> F64 {
  reached = @reached_by(frame, rate)
  if reached == 0 or reached == @points.size { return 0.0 }
  (before, after) = (@points[reached - 1], @points[reached])
  value_slack((after.value - before.value) / (after.time - before.time), frame, rate)
}

// Returns how many points have been reached on a frame of the output. Each is reached on its
// nearest frame.
fn Curve.reached_by(self, frame: Size, rate: Int) -> Size {
  horizon = (F64(frame) + point_lead) / F64(rate)
  @points.partition_point(point => point.time <= horizon)
}

pub spec fn Curve.stays_in(self, low: F64, high: F64) -> Bool {
  every point in @points { low <= point.value <= high }
}
