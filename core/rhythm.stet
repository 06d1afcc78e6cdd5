// Draws the gaps between grains.
//
// A gap is an area under the density curve, and not a time. One that outlasts its burst is dropped,
// and a new one is drawn where the next burst begins.

import random
import ./curve { Curve }
import ./grain { Frame }
import ./recording { SampleRate }
import ./settings { Settings }
import ./streams { gap_stream }
import ./timetable { Timetable, bursts_of, with_jump }

// The moment at which a grain is due. Its area is that under the density curve, from the start of
// its burst up to then.
pub data Onset { index: Size, burst: Size, area: F64, start: Frame }

// The wait for a grain.
pub data Gap {
  burst: Size = 0,

  // The area at which it ends. This is none until the burst begins.
  area: F64? = none,

  // What's left of the grain's random numbers, for the gap that's drawn if this one is dropped.
  rng: random.Rng,
}

// The timing of a cloud from its start, or from a change. Copies share their curves.
pub type Rhythm { density: Frozen<Curve>, bursts: Frozen<List<Timetable>>, first_gap: Gap }

pub fn Rhythm.new(density: Curve, seed: Int) -> Rhythm {
  Rhythm.beginning_with(gap_stream(seed, 0), density)
}

// Returns a rhythm that draws the gap before its first grain from these random numbers.
fn Rhythm.beginning_with(rng: random.Rng, density: Curve) -> Rhythm {
  Rhythm {
    density: Frozen.of(density),
    bursts: Frozen.of(bursts_of(density)),
    first_gap: Gap { rng },
  }
}

// Returns a rhythm that goes on from one of this one's gaps.
pub fn Rhythm.resumed_in(self, gap: Gap) -> Rhythm { Rhythm { ..self, first_gap: gap } }

// Returns a rest, in which this gap is dropped. The next is drawn from what's left of its stream.
pub fn Rhythm.rest_in(gap: Gap) -> Rhythm { Rhythm.beginning_with(gap.rng, Curve.constant(0.0)) }

// Returns a rhythm whose density jumps to another curve, at a time that's within its first gap or
// less than a frame after.
pub fn Rhythm.jumping_to(self, density: Curve, time: F64) -> Rhythm {
  // A jump to the same curve would round differently, and could move a grain by a frame.
  if density == @density.value { return self }
  if @first_gap.burst >= @bursts.size { lost_burst() }
  bursts = with_jump(@bursts.value[@first_gap.burst..], @first_gap.area else 0.0, time, density)
  Rhythm {
    density: Frozen.of(density),
    bursts: Frozen.of(bursts),
    first_gap: Gap { ..@first_gap, burst: 0 },
  }
}

// Of the gaps that are drawn for the grain after `previous`, returns the last that begins before a
// frame.
pub fn Rhythm.gap_before(
  self,
  frame: Frame,
  previous: Onset?,
  settings: Settings,
  rate: SampleRate,
) -> Gap {
  var gap = @first_gap
  if previous is some(last) {
    var rng = gap_stream(settings.seed, last.index + 1)
    area = last.area + draw_gap(1.0, settings.irregularity.at_frame(last.start, rate), edit rng)
    gap = Gap { burst: last.burst, area, rng }
  }

  for burst in gap.burst + Int(gap.area is not none)..@bursts.size {
    if @end_of(gap, rate) is not none { break }
    start = @bursts.value[burst].frame_of(0.0, rate) else continue
    if start >= frame { break }

    // An even burst begins at once.
    gap.area = draw_gap(0.0, settings.irregularity.at_frame(start, rate), edit gap.rng)
    gap.burst = burst
  }

  gap
}

// Returns the frame on which a gap ends in a grain, or none if it doesn't.
pub fn Rhythm.end_of(self, gap: Gap, rate: SampleRate) -> Frame? {
  timetable = @bursts.value.get(gap.burst) else lost_burst()
  timetable.frame_of(try gap.area, rate)
}

fn lost_burst() -> never { panic("a gap isn't in any of its rhythm's bursts") }

// Blends an even gap with a random one, which is one grain long on average.
fn draw_gap(even_gap: F64, irregularity: F64, edit rng: random.Rng) -> F64 {
  random_gap = -(1.0 - rng.float()).ln()
  (1.0 - irregularity) * even_gap + irregularity * random_gap
}
