// Turns a density curve into the times at which grains begin.
//
// The area under the curve is the number of grains that are due so far. Solving for the time at
// which it reaches a value costs nothing for the frames in between, and doesn't drift. Each burst
// has a timetable of its own, so no part of a gap is carried over a rest.

import ./allowances {
  added_area_slack, change_margin, gap_margin, latest_frames, max_area_slack, min_area, rest_margin,
}
import ./curve { Curve, Point, max_time }
import ./grain { Frame }
import ./recording { SampleRate }

// The density has to be zero for more than this many seconds to make a rest.
const max_touch = 1e-6

// A point of the curve, with the area before it, and all else that's needed to go on from there.
data Mark {
  time: F64,
  density: F64,
  area: F64 = 0.0,

  // The most that rounding, here or in the user's times, can have added to the area.
  area_slack: F64 = 0.0,

  // When the density was last above zero, if it has been in this burst.
  stopped: F64? = none,
}

pub type Timetable { marks: List<Mark> } where marks.size >= 1

// Takes a curve in grains per second, which is never negative, and cuts it in each rest that
// follows a burst. If the curve ends in a rest, the last timetable has no grains.
pub fn bursts_of(density: Curve) -> List<Timetable> {
  continued(Timetable.new(Point { time: 0.0, value: density.points[0].value }), density.points)
}

// Returns the bursts of a curve that follows `bursts` up to a time, and there jumps to `density`.
//
// The first burst has been played as far as `area`. What only earlier grains needed is left out,
// so that jumps don't pile up.
pub fn with_jump(bursts: [Timetable], area: F64, time: F64, density: Curve) -> List<Timetable> {
  require bursts.size >= 1

  // A point of either curve that's at the jump, apart from rounding, is moved there.
  (just_before, just_after) = (time * (1.0 - change_margin), time * (1.0 + change_margin))

  latest = bursts[1..].partition_point(burst => burst.marks[0].time < just_before)
  var kept = List.filled_by(
    latest + 1,
    at => bursts[at].between(if at == 0 { area } else { 0.0 }, just_before),
  )
  under_way = kept.remove(latest)

  reached = bursts[latest].density_from(bursts[latest].last_before(just_before), time)
  var points: List<Point> = [
    Point { time, value: reached },
    Point { time, value: density.at(time) },
  ]

  for point in density.points[density.points.partition_point(point => point.time <= time)..] {
    points.push(if point.time <= just_after { Point { ..point, time } } else { point })
  }

  kept.append(continued(under_way, points))
  kept
}

// Returns the part that's needed for grains from `area` on that are due before `time`.
fn Timetable.between(self, area: F64, time: F64) -> Timetable {
  earlier = @marks[..@last_before(time) + 1]
  Timetable { marks: copy earlier[earlier[1..].partition_point(mark => mark.area <= area)..] }
}

// Returns the density at a time, on the line from the mark at an index as far as the next.
fn Timetable.density_from(self, at: Int, time: F64) -> F64 {
  require 0 <= at < @marks.size

  from = @marks[at]
  to = @marks.get(at + 1) else return from.density
  from.density + (to.density - from.density) * min((time - from.time) / (to.time - from.time), 1.0)
}

// Returns the index of the last mark before a time that's after the first.
fn Timetable.last_before(self, time: F64) -> Int {
  @marks[1..].partition_point(mark => mark.time < time)
}

// Adds points to a burst, and begins another in each rest.
fn continued(take first: Timetable, points: [Point]) -> List<Timetable> {
  var bursts = List<Timetable>(), burst = first
  for at, point in points {
    if burst.rests_before(point) {
      bursts.push(replace(edit burst, Timetable.new(point)))
    } else if not burst.is_steady_through(point, points.get(at + 1) else point) {
      burst.add(point)
    }
  }

  bursts.push(burst)
  bursts
}

fn Timetable.rests_before(self, point: Point) -> Bool {
  last = @marks[@marks.size - 1]
  not is_above_zero(last, point) and last.stopped is some(time) and is_rest(time, point.time)
}

// A steady density is counted from one mark, however many points and changes repeat it. Each
// further mark would round the area again, and could bring its grains a frame closer together.
fn Timetable.is_steady_through(self, point: Point, next: Point) -> Bool {
  point.value > 0.0 and @marks[@marks.size - 1].density == point.value == next.value
}

// Whether the density is above zero for any time between two neighboring points.
fn is_above_zero(from: Mark, to: Point) -> Bool {
  from.time < to.time and (from.density > 0.0 or to.value > 0.0)
}

fn is_rest(from: F64, to: F64) -> Bool { to - from > max_touch + rest_margin * to }

fn Timetable.new(first: Point) -> Timetable {
  Timetable { marks: [Mark { time: first.time, density: first.value }] }
}

fn Timetable.add(edit self, point: Point) {
  last = @marks[@marks.size - 1]
  @marks.push(
    if is_above_zero(last, point) { last.with_area_to(point) } else { last.moved_to(point) }
  )
}

// Returns the mark for the next point, if the density is above zero on the way there.
fn Mark.with_area_to(self, point: Point) -> Mark {
  mean = (@density + point.value) / 2.0
  sum = @area + (point.time - @time) * mean
  next = Mark {
    time: point.time,
    density: point.value,
    area: max(sum, min_area),
    area_slack: @area_slack_at(point, sum),
    stopped: point.time,
  }

  // An area that has passed a whole number only by rounding is exactly that number.
  whole = next.area.floor()
  if @area < whole and next.area - whole <= min(next.area_slack, max_area_slack) {
    return Mark { ..next, area: whole, area_slack: 0.0 }
  }

  next
}

// Returns the mark for the next point, if a jump or a zero density adds no area on the way there.
fn Mark.moved_to(self, point: Point) -> Mark {
  // A spike in the rest before a burst has no area to round, and mustn't move the burst's grains.
  is_before_burst = @stopped is none and point.value == 0.0
  area_slack = if is_before_burst { 0.0 } else { @area_slack_at(point, @area) }
  Mark { ..self, time: point.time, density: point.value, area_slack }
}

// Returns the slack of an area that's reached in a straight line from here to a point.
fn Mark.area_slack_at(self, point: Point, area: F64) -> F64 {
  @area_slack + added_area_slack(@density, point.value, point.time, area)
}

// Returns the frame that's nearest to `time_of(area)`, and the later one if they tie apart from
// rounding. Returns none if that time never comes, or is too late for a grain.
pub fn Timetable.frame_of(self, area: F64, rate: SampleRate) -> Frame? {
  time = try @time_of(area)
  if time >= max_time { return none }
  passed = @last_within(area)
  from = @marks[passed]
  halfway_on = if from.is_steady_until(@marks.get(passed + 1) else from) {
    from.steady_halfway_on(area, rate)
  } else {
    from.sloping_halfway_on(area, Point { time, value: @density_from(passed, time) }, rate)
  }

  halfway_on.floor().to_int(0, 1 << 50) else panic("a time before `max_time` has a frame")
}

// A density that's any fainter never has a second grain, and its gap could overflow.
fn Mark.is_steady_until(self, next: Mark) -> Bool {
  @density > 1.0 / max_time and next.density == @density
}

// Returns when a grain is due, in frames, plus half a frame, if the density is steady from here.
//
// Grains that are due a whole number of frames apart mustn't begin any closer, or one could miss
// the voice that the other frees. So the gap errs long, and all that differs from grain to grain is
// rounded once, by `mul_add`. That's why the half frame isn't left for the caller to add.
fn Mark.steady_halfway_on(self, area: F64, rate: SampleRate) -> F64 {
  gap = F64(rate) / @density * (1.0 + gap_margin)
  whole = @area.floor()
  origin = latest_frames(@time, @area_slack, @density, rate) - (@area - whole) * gap
  (area - whole).mul_add(gap, origin + 0.5)
}

// Returns the same for any other density, given the point of the curve at which the grain is due.
fn Mark.sloping_halfway_on(self, area: F64, point: Point, rate: SampleRate) -> F64 {
  latest_frames(point.time, @area_slack_at(point, area), point.value, rate) + 0.5
}

// Returns the index of the last mark that has no more than this area before it.
fn Timetable.last_within(self, area: F64) -> Int {
  @marks[1..].partition_point(mark => mark.area <= area)
}

// Returns the time in seconds after which the area is greater than this, or none if that never
// happens. So the time is never inside a rest, even if the area is reached just as one begins.
fn Timetable.time_of(self, area: F64) -> F64? {
  passed = @last_within(area)
  from = @marks[passed]
  remaining = area - from.area
  to = @marks.get(passed + 1) else {
    return if from.density > 0.0 { from.time + remaining / from.density } else { none }
  }

  if remaining == 0.0 { return from.time }

  // This form of the quadratic formula stays accurate when the curve is level or nearly so.
  span = to.time - from.time
  squared = from.density * from.density + 2.0 * (to.density - from.density) * remaining / span
  time = from.time + 2.0 * remaining / (from.density + max(squared, 0.0).sqrt())

  // The area is reached by the next point. If the density is so faint that `squared` underflows,
  // the formula says that it never is.
  min(time, to.time)
}
