// Every allowance that's made for the rounding of floats, with its unit and its reason. Changing
// one can change the cloud that a saved seed gives.
//
// A *margin* is a fixed fraction of the number that it's applied to. A *slack* is an amount that
// grows with the time played, so each has a cap. An *area* is a number of grains, as in
// timetable.stet.

// A few steps of arithmetic, ours or the user's, can change a number by this fraction of itself.
const rounding = 4.0 * F64.epsilon()

// A length is made longer by this fraction before it's rounded down, so that one which is short of
// a whole number of frames only by rounding keeps that number.
pub const length_margin = rounding

// The gap between steady grains is made longer by this fraction. It has to outweigh
// `length_margin`, or a grain could be due a frame before the voice that it needs is free, and an
// even cloud with just enough voices would skip it.
pub const gap_margin = 2.0 * length_margin

// The time at which a grain is due is made later by this fraction, so that one which is halfway
// between two frames begins on the later.
const start_margin = rounding / 2.0

// A curve's point is at a change if it's within this fraction of the change's time. As floats, a
// glide from 0.2 for 0.1 ends just after 0.3, and that sliver would be a burst with a grain.
pub const change_margin = rounding

// A zero density has to outlast the longest touch by this fraction of the time at its end to be a
// rest. As floats, 2.000001 - 2 is just over a microsecond.
pub const rest_margin = F64.epsilon()

// Returns the most that rounding in the times can have moved a sloping curve's value on a frame, in
// the curve's own unit. Without it, a length that glides would lose whole frames that it passes.
pub fn value_slack(slope: F64, frame: Size, rate: Int) -> F64 {
  slope.abs() * rounding * F64(frame) / F64(rate)
}

// Returns the most that rounding can add to an area, in grains, as the density goes in a straight
// line from one value to another, which it reaches at `time`. As floats, 0.4 - 0.1 is just over
// 0.3, so without it a burst of three grains between those times would play a fourth as its rest
// began.
pub fn added_area_slack(from: F64, to: F64, time: F64, area: F64) -> F64 {
  rounding * (time * (from + to) / 2.0 + area)
}

// No more than this many grains of an area are put down to slack, however late and dense it is.
pub const max_area_slack = 0.001

// No more than this many frames of a grain's start or length are put down to slack.
pub const max_frame_slack = 0.001

// Turns the time at which a grain is due into frames, and adds the most that it can be early by.
// That's its own margin, and the time in which the density makes up the slack of its area.
pub fn latest_frames(time: F64, area_slack: F64, density: F64, rate: Int) -> F64 {
  wait = if density > 0.0 { min(area_slack / density * F64(rate), max_frame_slack) } else { 0.0 }
  time * F64(rate) * (1.0 + start_margin) + wait
}

// A curve's point is reached this many frames before its time. A grain that's due at a jump may
// begin half a frame early, on the nearest frame, and still has to take the later value. The rest
// puts a point on the earlier frame if rounding could go either way.
pub const point_lead = 0.5 + max_frame_slack

// A burst has at least this area, in grains. One that underflowed to zero would hold no grain, not
// even its first.
pub const min_area = 5e-324

// Levels within this many decibels are equal, since rounding samples to F32 can part them by half
// as much. Otherwise samples of 0.01 would be below -40 dB, and a steady level could seem to rise.
// levels.stet has a copy of its own, to check steering with.
pub const level_tie = 2e-6
