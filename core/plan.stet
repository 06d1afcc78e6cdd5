// Decides when each grain is due and what it's like, before any voice limit is applied.

import random
import ./allowances { length_margin, max_frame_slack }
import ./curve { Curve, max_time }
import ./grain {
  Frame, Grain, Length, Offset, Step, frames_read, longest_length, max_length, max_step,
  whole_frame,
}
import ./levels { equal_limits_agree, is_clear }
import ./places { Places, Stretch }
import ./recording { Recording, SampleRate, max_frames }
import ./rhythm { Onset, Rhythm }
import ./settings { CloudError, Settings, check }
import ./steering { clear_stretches }
import ./streams { grain_stream }

// The first and last frames of a grain are silent, so a shorter one couldn't be heard.
const min_length = 3

pub type VoiceLimit = Int where it >= 1

pub type Plan {
  pub readonly recording: Recording,
  pub readonly sample_rate: SampleRate,
  pub readonly places: Frozen<Places>,
  pub readonly voice_limit: VoiceLimit,
  pub readonly settings: Settings,
  rhythm: Rhythm,

  // Grains begin before this frame.
  pub readonly closing: Frame,

  // The frame on which the settings came into force, and how many grains were due before it.
  pub readonly since: Frame = 0,
  pub readonly passed: Int = 0,

  // Those of them that began.
  pub readonly past: ProofOnly<List<Grain>> = proof_only([]),

  // The rhythm that led up to that frame, unless it's frame 0. Every change on the frame starts
  // from this, so that only their outcome counts.
  earlier_rhythm: Rhythm? = none,
}
  claim @places.stretches.all(stretch => stretch.to <= @recording.frames)

  // Grains may read every clear run of the recording, and nothing else.
  claim every stretch in @places.stretches {
    is_clear_for(@recording, @settings, stretch.from, stretch.to)
  }
  claim every run: Stretch {
    if is_clear_for(@recording, @settings, run.from, run.to) {
      @places.stretches.any(stretch => stretch.contains(run))
    }
  }

  claim every grain in @past { grain.start < @since and grain.has_safe_levels() }

  // What's worked out once agrees with the settings.
  claim @settings.are_in_range() and @voice_limit == @settings.voice_limit
  claim @sample_rate == (@settings.sample_rate else @recording.sample_rate)
  claim identical(@rhythm, rhythm_for(@settings, @earlier_rhythm, @since, @sample_rate))
  claim is_nearest(@closing, (@settings.duration else 1e9) * F64(@sample_rate))

pub fn Plan.new(take recording: Recording, take settings: Settings) -> Plan fails CloudError {
  claim (fails :out_of_range(_, _)) == not (old settings).are_in_range()
  claim succeeds
    == ((old settings).are_in_range() and has_something_to_play(old recording, old settings))
  claim if succeeds { identical(result.settings, old settings) }
  claim if succeeds { identical(result.recording, old recording) }
  claim if succeeds {
    result.since == 0 and result.passed == 0 and result.past.size == 0
  }

  check(settings)
  voice_limit = VoiceLimit.of(settings.voice_limit) else unchecked()
  sample_rate = SampleRate.of(settings.sample_rate else recording.sample_rate) else unchecked()
  stretches = clear_stretches(recording, settings.avoid_silence_below, settings.avoid_attacks_above)
  places = Frozen.of(Places.of(stretches) else fail :nothing_to_play)
  closing = frame_at(settings.duration else max_time, sample_rate)
  rhythm = Rhythm.new(settings.density, settings.seed)
  Plan { recording, sample_rate, places, voice_limit, settings, rhythm, closing }
}

// Returns the plan from frame `now` on, with other settings. `previous` is the last of this plan's
// onsets before that frame, if it has one.
pub fn Plan.changed(
  self,
  settings: Settings,
  now: Frame,
  previous: Onset?,
  past: ProofOnly<List<Grain>>,
) -> Plan {
  proved require @settings.can_become(settings, @recording.sample_rate)
  proved require every grain in past { grain.start < now and grain.has_safe_levels() }

  claim identical(result.settings, settings) and identical(result.recording, @recording)
  claim identical(result.places, @places) and identical(result.past, past)
  claim result.since == now and result.passed == @index_after(previous)
  claim every grain in past { result.reads_clear(grain) == @reads_clear(grain) }

  proof equal_limits_agree(
    @recording, @settings.avoid_silence_below, @settings.avoid_attacks_above,
    settings.avoid_silence_below, settings.avoid_attacks_above,
  )
  earlier_rhythm = if now == @since { @earlier_rhythm } else { @rhythm_up_to(now, previous) }
  Plan {
    recording: copy @recording,  // This shares its samples.
    sample_rate: @sample_rate,
    places: @places,
    voice_limit: VoiceLimit.of(settings.voice_limit) else unchecked(),
    settings,
    rhythm: rhythm_for(settings, earlier_rhythm, now, @sample_rate),
    closing: frame_at(settings.duration else max_time, @sample_rate),
    since: now,
    passed: @index_after(previous),
    past,
    earlier_rhythm,
  }
}

// Frames that have gone by since the duration ended count as a rest.
fn Plan.rhythm_up_to(self, now: Frame, previous: Onset?) -> Rhythm {
  gap = @rhythm.gap_before(min(now, @closing), previous, @settings, @sample_rate)
  if now > @closing { Rhythm.rest_in(gap) } else { @rhythm.resumed_in(gap) }
}

fn rhythm_for(settings: Settings, earlier: Rhythm?, since: Frame, rate: SampleRate) -> Rhythm {
  rhythm = earlier else return Rhythm.new(settings.density, settings.seed)
  rhythm.jumping_to(settings.density, F64(since) / F64(rate))
}

pub fn Plan.index_after(self, previous: Onset?) -> Int {
  if previous is some(last) { last.index + 1 } else { @passed }
}

// Returns the onset that follows `previous`, or the first one if that's none. Returns none once no
// more grains are due.
pub fn Plan.onset_after(self, previous: Onset?) -> Onset? {
  claim if result is some(next) and previous is some(last) {
    next.start >= last.start and next.index == last.index + 1
  }

  claim if result is some(next) { next.start < @closing }
  claim if result is some(first) and previous is none {
    first.index == @passed and first.start >= @since
  }

  index = try Size.of(@index_after(previous))
  gap = @rhythm.gap_before(@closing, previous, @settings, @sample_rate)
  end = try @rhythm.end_of(gap, @sample_rate)

  // Rounding could otherwise swap two grains that are due at almost the same time, or put one
  // before the change that it follows.
  start = max(end, previous?.start else @since)
  if start < @closing { Onset { index, burst: gap.burst, area: try gap.area, start } } else { none }
}

// Draws the grain that's due at an onset, from the curves' values on its first frame.
pub fn Plan.grain_at(self, onset: Onset) -> Grain {
  claim result.start == onset.start
  claim result.has_safe_levels()
  claim @reads_clear(result)

  // Whatever its width, it's shortened only if no clear run of the recording has room for it.
  spec asked = @length_asked(onset)
  spec needed = frames_read(asked, result.step)

  claim if result.is_shortened { result.length < asked } else { result.length == asked }
  claim result.is_shortened
    == not any run: Stretch { run.size() >= needed and @is_clear(run.from, run.to) }

  // Its right side is a width ahead if there's room for that anywhere, at its whole length.
  // Otherwise it's as far ahead as it can be.
  spec apart = @settings.width.at_frame(onset.start, @sample_rate) * F64(@recording.sample_rate)

  claim apart.round().to_int() is some(full)
    and result.offset <= full
    and (every run: Stretch {
      if run.size() >= needed and @is_clear_twice(run.from, run.to, full) { result.offset == full }
    })
    and every further in result.offset + 1..=full {
      not @is_clear_twice(result.first_read(), result.left_end(), further)
    }

  // Its fades are fractions of the length that it really has, even if it's shortened.
  claim @is_fade_of(result, @settings.fade_in, result.fade_in)
  claim @is_fade_of(result, @settings.fade_out, result.fade_out)
  claim result.fade_in <= result.length and result.fade_out <= result.length

  // Every saved seed depends on the order of these draws, so a new one has to go last. The length
  // has to come first for `length_asked` too.
  (start, rate) = (onset.start, @sample_rate)
  var rng = grain_stream(@settings.seed, onset.index)
  wanted = @draw_length(start, edit rng)
  step = @draw_step(start, edit rng)
  gain = @draw_gain(start, edit rng)
  pan = @draw_pan(start, edit rng)
  Placement { first_read, length, offset } = @draw_placement(start, wanted, step, edit rng)

  Grain {
    start,
    length,
    fade_in: fade_frames(@settings.fade_in.at_frame(start, rate), length),
    fade_out: fade_frames(@settings.fade_out.at_frame(start, rate), length),
    source: first_read + 1,
    offset,
    step,
    gain,
    pan,
    is_shortened: length < wanted,
  }
}

// Returns the length that the settings ask of a grain, whether or not the recording has room for
// it. That's the first draw that `grain_at` makes from the grain's stream.
pub fn Plan.length_asked(self, onset: Onset) -> Length {
  var rng = grain_stream(@settings.seed, onset.index)
  @draw_length(onset.start, edit rng)
}

// A length is rounded down, or it could hold a voice for longer than was asked. One that's short of
// a whole number only by rounding keeps that number. Steady gaps allow for just this much, so read
// about `gap_margin` before you make a length any longer.
fn Plan.draw_length(self, start: Frame, edit rng: random.Rng) -> Length {
  usual = @settings.length.at_frame(start, @sample_rate)
  seconds = varied(usual, @settings.length_spread.at_frame(start, @sample_rate), edit rng)
  slack = @settings.length.value_slack_at(start, @sample_rate) * F64(@sample_rate)
  frames = seconds * F64(@sample_rate) * (1.0 + length_margin) + min(slack, max_frame_slack)
  max(frames.floor().to_int(0, max_length) else unchecked(), min_length)
}

fn Plan.draw_step(self, start: Frame, edit rng: random.Rng) -> Step {
  semitones = @settings.pitch.at_frame(start, @sample_rate)
    + within(@settings.pitch_spread.at_frame(start, @sample_rate), edit rng)
  speed = (semitones / 12.0).exp2() * F64(@recording.sample_rate) / F64(@sample_rate)
  Step.of(nearest(speed * F64(whole_frame), max_step)) else unchecked()
}

fn Plan.draw_gain(self, start: Frame, edit rng: random.Rng) -> F64 {
  claim 0.0 <= result <= 2000.0

  usual = @settings.gain.at_frame(start, @sample_rate)
  spread = @settings.gain_spread.at_frame(start, @sample_rate)
  varied(usual, spread, edit rng)
}

fn Plan.draw_pan(self, start: Frame, edit rng: random.Rng) -> F64 {
  claim -1.0 <= result <= 1.0

  center = @settings.pan.at_frame(start, @sample_rate)
  spread = @settings.pan_spread.at_frame(start, @sample_rate)
  scattered_pan(center, spread, edit rng)
}

// The first frame that a grain's left side reads, and the length and offset that fit from there.
data Placement { first_read: Int, length: Length, offset: Offset }

// Places the left side, shortens the grain if that has too little room, and then puts the right
// side as far ahead as it can go, up to the width.
fn Plan.draw_placement(
  self,
  start: Frame,
  wanted: Length,
  step: Step,
  edit rng: random.Rng,
) -> Placement {
  target = @part_of_recording(@settings.position.at_frame(start, @sample_rate))
  reach = @part_of_recording(@settings.position_spread.at_frame(start, @sample_rate))
  width = @frames_of_width(start)
  place = @places.value.choose_left(frames_read(wanted, step), width, target, reach, edit rng)
  length = min(wanted, longest_length(place.size(), step))
  left = Stretch { from: place.from, to: place.from + frames_read(length, step) }
  offset = @places.value.furthest_ahead(left, width)

  // The places speak of their stretches, and the claims of `grain_at` speak of the recording. This
  // links the two, which halves the time of its proof.
  proof places_are_clear_twice(self, offset)
  Placement { first_read: left.from, length, offset }
}

// Whether these frames are in the recording, and free of what the settings ask to avoid.
pub spec fn Plan.is_clear(self, from: Int, to: Int) -> Bool {
  is_clear_for(@recording, @settings, from, to)
}

// Whether they're clear, and so are those `offset` frames further on.
spec fn Plan.is_clear_twice(self, from: Int, to: Int, offset: Int) -> Bool {
  @is_clear(from, to) and @is_clear(from + offset, to + offset)
}

// Being in the plan's stretches and being clear are the same, so claims need only say the second.
proof fn places_are_clear_twice(plan: Plan, offset: Offset) {
  claim every run: Stretch {
    plan.places.value.holds_both(run, offset) == plan.is_clear_twice(run.from, run.to, offset)
  }
}

// Whether all that each side of a grain reads is clear. The frames between the two needn't be.
pub spec fn Plan.reads_clear(self, grain: Grain) -> Bool {
  @is_clear_twice(grain.first_read(), grain.left_end(), grain.offset)
}

spec fn is_clear_for(recording: Recording, settings: Settings, from: Int, to: Int) -> Bool {
  is_clear(recording, settings.avoid_silence_below, settings.avoid_attacks_above, from, to)
}

pub spec fn has_something_to_play(recording: Recording, settings: Settings) -> Bool {
  any run: Stretch { is_clear_for(recording, settings, run.from, run.to) }
}

// The curve is read at a frame of the output, but its seconds are the recording's.
fn Plan.frames_of_width(self, start: Frame) -> Offset {
  nearest(@settings.width.at_frame(start, @sample_rate) * F64(@recording.sample_rate), max_frames)
}

fn Plan.part_of_recording(self, fraction: F64) -> Int {
  nearest(fraction * F64(@recording.frames), @recording.frames)
}

fn frame_at(seconds: F64, rate: SampleRate) -> Frame { nearest(seconds * F64(rate), 1 << 50) }

fn fade_frames(fraction: F64, length: Length) -> Length {
  max(nearest(fraction * F64(length - 1), length), 1)
}

// Whether a fade is the curve's fraction of the way from a grain's first frame to its last, to the
// nearest frame, and at least one.
spec fn Plan.is_fade_of(self, grain: Grain, curve: Curve, frames: Int) -> Bool {
  fraction = curve.at_frame(grain.start, @sample_rate)
  (fraction * F64(grain.length - 1)).round().to_int() is some(rounded) and frames == max(rounded, 1)
}

// Returns a random number from `-spread` to `spread`.
fn within(spread: F64, edit rng: random.Rng) -> F64 {
  claim if 0.0 <= spread <= 48.0 { -spread <= result <= spread }

  spread * (2.0 * rng.float() - 1.0)
}

// Varies a value at random, by up to a fraction of itself each way.
fn varied(value: F64, fraction: F64, edit rng: random.Rng) -> F64 {
  claim if 0.0 <= value <= 1000.0 and 0.0 <= fraction <= 1.0 { 0.0 <= result <= 2000.0 }

  value * (1.0 + within(fraction, edit rng))
}

// Only the part of the spread that's between the speakers is used, so grains don't pile up on one.
fn scattered_pan(center: F64, spread: F64, edit rng: random.Rng) -> F64 {
  claim if -1.0 <= center <= 1.0 and 0.0 <= spread <= 2.0 {
    -1.0 <= result <= 1.0 and center - spread <= result <= center + spread
  }

  left = max(center - spread, -1.0)
  right = min(center + spread, 1.0)
  min(left + (right - left) * rng.float(), right)
}

// Rounds a number that the settings' ranges keep between 0 and `limit`.
fn nearest(number: F64, limit: Size) -> Int {
  claim 0 <= result <= limit and is_nearest(result, number)

  number.round().to_int(0, limit) else unchecked()
}

fn unchecked() -> never { panic("a checked setting gave a number that's out of range") }

spec fn is_nearest(whole: Int, number: F64) -> Bool { number.round().to_int() == whole }
