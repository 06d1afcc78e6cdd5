// Scatters short faded snippets of a recording, called grains, into an evolving stereo texture.

pub module

must only panic explicitly

import ./core/blocks { is_mixed_so_far, mix_next, mix_voices }
import ./core/curve { max_time }
import ./core/grain { Frame }
import ./core/plan { Plan, has_something_to_play }
import ./core/recording
import ./core/schedule { Schedule, ends_by, goes_on_after }
import ./core/settings { check_change, with_glide }
import ./core/timeline {
  Tally, begins_with, output_is_safe, output_sample, past_is_kept, sample_without_ends,
  tally_before,
}

pub type Curve = curve.Curve
pub type CurveError = curve.CurveError
pub type Point = curve.Point

pub type Recording = recording.Recording
pub type RecordingError = recording.RecordingError
pub type SampleRate = recording.SampleRate

pub type Grain = grain.Grain
pub type Length = grain.Length
pub type Offset = grain.Offset
pub type Step = grain.Step

pub type Settings = settings.Settings
pub type Setting = settings.Setting
pub type CloudError = settings.CloudError
pub type ChangeError = settings.ChangeError

// A texture that's played from its start, a block at a time. A copy goes on from the same frame.
pub type Cloud {
  schedule: Schedule,

  // How many frames of the output have gone by.
  pub readonly now: Frame = 0,
}
  // The grains and the counts so far depend on how much has gone by, and not on how it was divided.
  claim identical(@schedule.tally(), tally_before(@schedule.plan, @now))
  claim @schedule.is_behind(@now) and not @schedule.is_due_before(@now)
  claim @schedule.plan.since <= @now

  // It's over its voice limit only if more grains than that were sounding when it was last changed.
  claim every frame: Frame {
    plan = @schedule.plan
    if frame >= plan.since {
      @schedule.history.count(grain => grain.sounds_at(frame))
        <= max(plan.voice_limit, plan.past.count(grain => grain.sounds_at(plan.since)))
    }
  }

  // No grain that has been mixed or listed reads silence or an attack that was to be avoided.
  claim every grain in tally_before(@schedule.plan, @now).begun {
    @schedule.plan.reads_clear(grain)
  }

pub fn Cloud.new(recording: Recording, settings: Settings) -> Cloud fails CloudError {
  claim succeeds == (settings.are_in_range() and has_something_to_play(recording, settings))
  claim (fails :out_of_range(_, _)) == not settings.are_in_range()
  claim if succeeds {
    result.now == 0
      and identical(result.schedule.plan.settings, settings)
      and identical(result.schedule.plan.recording, recording)
      and result.schedule.plan.voice_limit == settings.voice_limit
  }

  // Nothing else goes into it, so the same recording and settings always give the same cloud.
  claim if succeeds {
    identical(result.schedule.plan, Plan.new(recording, settings))
  }

  Cloud { schedule: Schedule.new(Plan.new(recording, settings)) }
}

// Fills a block with the next samples, in the order left, right, left, right. They aren't clipped.
pub fn Cloud.fill(edit self, edit block: [F32]) {
  require block.size % 2 == 0

  // A sample depends on where it is in the output, and not on which block it's in.
  claim every i in 0..block.size {
    identical(block[i], output_sample(@schedule.plan, 2 * old @now + i))
  }

  // No sample is infinite or NaN, and a grain adds nothing on its first and last frames.
  claim every i in 0..block.size {
    block[i].is_finite()
      and identical(block[i], sample_without_ends(@schedule.plan, 2 * old @now + i))
  } by {
    output_is_safe(@schedule.plan, 2 * old @now + i)
  }

  claim @now == old @now + block.size / 2 and identical(@schedule.plan, old @schedule.plan)

  end = @frame_after(block.size / 2)
  mix_voices(@schedule, @now, edit block)
  while @schedule.is_due_before(end) {
    decreases @schedule.onsets_left()
    invariant @schedule.is_behind(end) and identical(@schedule.plan, old @schedule.plan)
    invariant is_mixed_so_far(block, @now, @schedule)

    mix_next(edit @schedule, @now, edit block)
  }

  @now = end
}

// Returns the next `frames` frames, as `fill` would write them.
pub fn Cloud.next_block(edit self, frames: Size) -> List<F32> {
  claim result.size == 2 * frames
  claim every i in 0..result.size {
    identical(result[i], output_sample(@schedule.plan, 2 * old @now + i))
  }

  claim every i in 0..result.size {
    result[i].is_finite()
      and identical(result[i], sample_without_ends(@schedule.plan, 2 * old @now + i))
  }

  claim @now == old @now + frames and identical(@schedule.plan, old @schedule.plan)

  var block = List.filled(2 * frames, F32(0.0))
  @fill(edit block)
  block
}

// Moves on by `frames` without mixing them, and returns the grains that begin in them, in order.
pub fn Cloud.next_grains(edit self, frames: Size) -> List<Grain> {
  claim @now == old @now + frames and identical(@schedule.plan, old @schedule.plan)
  claim identical(@schedule.history, old @schedule.history + result)
  claim every grain in result { old @now <= grain.start < @now }
  claim every grain in result { grain.start < @schedule.plan.closing }
  claim every grain in result {
    0 <= grain.first_read() and grain.last_read() < @schedule.plan.recording.frames
  }

  claim every grain in result { @schedule.plan.reads_clear(grain) }

  end = @frame_after(frames)
  var begun = List<Grain>()
  while @schedule.is_due_before(end) {
    decreases @schedule.onsets_left()
    invariant @schedule.is_behind(end) and identical(@schedule.plan, old @schedule.plan)
    invariant not @schedule.is_due_before(@now) and begun.all(grain => grain.start >= @now)

    if @schedule.advance() is some(grain) { begun.push(grain) }
  }

  @now = end
  begun
}

// Returns the settings that are in force.
pub fn Cloud.settings(self) -> read Settings {
  claim identical(result, @schedule.plan.settings)

  @schedule.plan.settings
}

// Gives new settings to the grains that begin from the next frame on. Their times still count from
// the cloud's start. The seed, the steering and the output's sample rate can't be changed.
pub fn Cloud.change(edit self, settings: Settings) fails CloudError | ChangeError {
  spec before = old @schedule.plan

  claim succeeds == before.settings.can_become(settings, before.recording.sample_rate)
  claim if succeeds {
    @schedule.plan.settings == settings and @is_change_of(old self, settings)
  }

  claim if fails { identical(self, old self) }
  claim if identical(settings, before.settings) { succeeds and identical(self, old self) }

  check_change(@schedule.plan.settings, settings, @schedule.plan.recording.sample_rate)
  if settings != @schedule.plan.settings { @schedule.change(settings, @now) }
  proof past_is_kept(@schedule.plan)
}

// Takes one curve in a straight line from its value now to another, where it then stays. Zero
// seconds is a jump.
pub fn Cloud.glide(edit self, setting: Setting, to: F64, seconds: F64)
    fails CloudError | ChangeError {
  claim if succeeds {
    @is_change_of(
      old self,
      with_glide(old @schedule.plan.settings, setting, to, seconds, @now, @sample_rate()),
    )
  }

  claim if fails { identical(self, old self) }

  @change(with_glide(@settings(), setting, to, seconds, @now, @sample_rate()))
}

// Makes the duration end now, unless it has ended already. Sounding grains play to their end.
pub fn Cloud.release(edit self) {
  spec before = old @schedule.plan.settings
  spec seconds = F64(old @now) / F64(old @schedule.plan.sample_rate)

  claim if seconds < (before.duration else 1e9) {
    @is_change_of(old self, Settings { ..before, duration: seconds })
  } else {
    identical(self, old self)
  }

  settings = @schedule.plan.settings
  time = F64(@now) / F64(@sample_rate())
  if time < (settings.duration else max_time) {
    @schedule.change(Settings { ..settings, duration: time }, @now)
  }

  proof past_is_kept(@schedule.plan)
}

// Returns the sample rate of the output.
pub fn Cloud.sample_rate(self) -> SampleRate {
  spec plan = @schedule.plan

  claim result == (plan.settings.sample_rate else plan.recording.sample_rate)

  @schedule.plan.sample_rate
}

// Returns how many grains have begun so far.
pub fn Cloud.started(self) -> Size {
  claim result == tally_before(@schedule.plan, @now).begun.size

  @schedule.started
}

// Returns how many grains have been skipped so far, because every voice was in use.
pub fn Cloud.skipped(self) -> Size {
  claim result == tally_before(@schedule.plan, @now).skipped

  @schedule.skipped
}

// Returns how many of the grains that have begun were shortened to fit the recording.
pub fn Cloud.shortened(self) -> Size {
  claim result == tally_before(@schedule.plan, @now).begun.count(grain => grain.is_shortened)

  @schedule.shortened
}

// Whether the last grain has ended, so that only silence is left unless the cloud is changed.
pub fn Cloud.is_finished(self) -> Bool {
  spec plan = @schedule.plan

  // Stopping here loses nothing: the counts are final, and every later sample is zero.
  claim if result {
    every later: Frame {
      if later >= @now {
        identical(tally_before(plan, later), tally_before(plan, @now))
      }
    }
  }

  claim if result {
    every index in 2 * @now..(1 << 57) { identical(output_sample(plan, index), 0.0) }
  }

  // Nor does it say so late: until then, some grain has yet to end.
  claim if not result and @schedule.can_plan_next() {
    any later: Frame {
      tally_before(plan, later).begun.any(grain => grain.end() > @now)
    }
  }

  proof ends_by(@schedule, @now)
  proof goes_on_after(@schedule, @now)
  @schedule.next is none and @schedule.voices.all(voice => voice.end() <= @now)
}

// Whether it's what `before` becomes by a change to these settings.
spec fn Cloud.is_change_of(self, before: Cloud, settings: Settings) -> Bool {
  (plan, earlier) = (@schedule.plan, before.schedule.plan)
  tally = tally_before(earlier, before.now)
  if settings == earlier.settings { return identical(self, before) }

  // The cloud's tally depends only on its plan and its frame, so this doesn't depend on blocks.
  @now == before.now
    and identical(plan, earlier.changed(settings, @now, tally.previous, before.schedule.history))
    and identical(plan.settings, settings)
    and identical(plan.recording, earlier.recording)
    and identical(tally_before(plan, @now), Tally { ..tally, previous: none })
    and every later: Frame { begins_with(tally_before(plan, later).begun, tally.begun) }
}

fn Cloud.frame_after(self, frames: Size) -> Frame {
  Frame.of(@now + frames) else panic("a cloud can't be played for more than 2^56 frames")
}
