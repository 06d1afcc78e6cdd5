// Goes through a plan's grains in order, and gives each a voice or skips it.
//
// Nothing here knows about blocks. A schedule's state depends only on how many grains it has
// passed.

import ./grain { Frame, Grain }
import ./plan { Plan }
import ./recording { Recording }
import ./rhythm { Onset }
import ./settings { Settings }
import ./timeline {
  Tally, mix_of, nothing_is_forgotten, output_sample, planned_grain, tally_before, tally_from,
  tally_with,
}

pub type Schedule {
  pub readonly plan: Plan,
  pub readonly next: Onset?,

  // The last of this plan's onsets that was passed.
  pub readonly previous: Onset? = none,

  // When the last grain that was passed was due.
  pub readonly latest: Frame = 0,

  // The grains that were sounding then, in the order in which they began.
  pub readonly voices: List<Grain> = [],

  pub readonly started: Size = 0,
  pub readonly skipped: Size = 0,
  pub readonly shortened: Size = 0,

  // Every grain that has begun.
  pub readonly history: ProofOnly<List<Grain>> = proof_only([]),
}
  // No more grains ever sound at once than the limit allows, unless they all began before it was
  // set.
  claim every frame: Frame {
    @history.count(grain => grain.sounds_at(frame))
      <= max(@plan.voice_limit, @plan.past.count(grain => grain.sounds_at(frame)))
  }

  // A grain keeps its voice until it has ended.
  claim identical(@voices, unfinished(@history, @latest))

  // Every grain that was due has either begun or been counted as skipped.
  claim if @next is some(onset) {
    @started + @skipped == onset.index and @latest <= onset.start < @plan.closing
  }
  claim @started + @skipped == @plan.index_after(@previous)
  claim @started == @history.size and @shortened == @history.count(grain => grain.is_shortened)

  claim every grain in @history {
    grain.start <= @latest
      and grain.start < max(@plan.closing, @plan.since)
      and grain.has_safe_levels()
  }
  claim every grain in @history { @plan.reads_clear(grain) }

  // Going on from here comes to the same as going from the start.
  claim every frame: Frame {
    if @is_behind(frame) {
      identical(tally_from(@plan, @next, @tally(), frame), tally_before(@plan, frame))
    }
  }

pub fn Schedule.new(take plan: Plan) -> Schedule {
  proved require plan.passed == 0 and plan.past.size == 0

  next = plan.onset_after(none)
  Schedule { plan, next }
}

// Plans the grains from frame `now` on by other settings. Those that have begun keep their voices.
pub fn Schedule.change(edit self, settings: Settings, now: Frame) {
  proved require @plan.settings.can_become(settings, @plan.recording.sample_rate)
  proved require @is_behind(now)

  claim identical(@plan, (old @plan).changed(settings, now, old @previous, old @history))
  claim identical(self, Schedule { ..old self, plan: @plan, previous: none, next: @next })
  claim not @is_due_before(now)

  @plan = @plan.changed(settings, now, @previous, @history)
  @previous = none
  @next = @plan.onset_after(none)
}

// Whether the next grain is due before this frame.
pub fn Schedule.is_due_before(self, frame: Int) -> Bool {
  @next is some(onset) and onset.start < frame
}

// Passes the next grain, and returns it unless it was skipped.
pub fn Schedule.advance(edit self) -> Grain? {
  require @next is not none

  claim old @next is some(onset)
    and identical(@tally(), tally_with(@plan, onset, (old self).tally()))
  claim old @next is some(onset) and identical(@next, @plan.onset_after(onset))

  // A grain is skipped exactly when every voice is in use.
  claim (result is none)
    == ((old @history).count(grain => grain.sounds_at(@latest)) >= @plan.voice_limit)
  claim if result is some(grain) {
    identical(@history, old @history + [grain])
      and grain.start == @latest
      and @skipped == old @skipped
  } else {
    identical(@history, old @history) and @skipped == old @skipped + 1
  }

  claim old @next is some(onset) and @latest == onset.start
  claim identical(@plan, old @plan)

  onset = @next else never
  proof unfinished_later(@history, @latest, onset.start)
  @next = @plan.onset_after(onset)
  @previous = onset
  @latest = onset.start
  @voices.retain(grain => grain.end() > onset.start)
  prove @voices.size == @history.count(grain => grain.sounds_at(onset.start))
  if @voices.size >= @plan.voice_limit {
    @skipped += 1
    return none
  }

  grain = @plan.grain_at(onset)
  prove identical(planned_grain(@plan, onset), some(grain))
  proof one_more_fits(@history, grain, @plan.voice_limit)
  prove identical(unfinished(@history + [grain], @latest), @voices + [grain])
  @voices.push(grain)
  @history = proof_only(@history + [grain])
  @started += 1
  @shortened += Int(grain.is_shortened)
  grain
}

pub spec fn Schedule.tally(self) -> Tally {
  Tally { begun: @history, skipped: @skipped, previous: @previous }
}

// A bound on how many more times it can advance.
pub spec fn Schedule.onsets_left(self) -> Int {
  if @next is some(onset) { (1 << 57) - onset.index } else { 0 }
}

// Whether every grain that it has passed was due before this frame.
pub spec fn Schedule.is_behind(self, frame: Int) -> Bool {
  @latest < frame or (@latest == 0 and @started + @skipped == 0)
}

// This is false only if planning the next grain would panic.
pub spec fn Schedule.can_plan_next(self) -> Bool {
  if @next is some(onset) { planned_grain(@plan, onset) is not none }
}

pub spec fn unfinished(grains: [Grain], frame: Int) -> [Grain] {
  grains.filter(grain => grain.end() > frame)
}

proof fn unfinished_later(grains: [Grain], earlier: Int, later: Int) {
  require earlier <= later

  claim identical(
    unfinished(grains, earlier).filter(grain => grain.end() > later),
    unfinished(grains, later),
  )

  if grains.size > 0 { unfinished_later(grains[..grains.size - 1], earlier, later) }
}

// Grains begin in order, so one that finds a free voice as it begins has it to itself throughout.
proof fn one_more_fits(grains: [Grain], added: Grain, limit: Int) {
  require unfinished(grains, added.start).size < limit

  claim every frame: Frame {
    if frame >= added.start { grains.count(grain => grain.sounds_at(frame)) < limit }
  }
}

// Leaving out the grains that have ended doesn't change a later sample.
pub proof fn finished_are_silent(recording: Recording, grains: [Grain], frame: Frame, index: Int) {
  require 2 * frame <= index

  claim identical(
    mix_of(recording, unfinished(grains, frame), index),
    mix_of(recording, grains, index),
  )

  if grains.size > 0 {
    finished_are_silent(recording, grains[..grains.size - 1], frame, index)
  }
}

// With no grain to come and every voice ended, the rest of the output is silence.
pub proof fn ends_by(schedule: Schedule, now: Frame) {
  require schedule.is_behind(now)

  claim if schedule.next is none and schedule.voices.all(voice => voice.end() <= now) {
    every index in 2 * now..(1 << 57) { identical(output_sample(schedule.plan, index), 0.0) }
  }

  if schedule.next is none and schedule.voices.all(voice => voice.end() <= now) {
    prove unfinished(schedule.history, now).size == 0
    prove every index in 2 * now..(1 << 57) {
      identical(output_sample(schedule.plan, index), 0.0)
    } by {
      finished_are_silent(schedule.plan.recording, schedule.history, now, index)
    }
  }
}

// The next grain either begins, or is skipped because others are sounding when it's due.
pub proof fn goes_on_after(schedule: Schedule, now: Frame) {
  require schedule.is_behind(now), not schedule.is_due_before(now)

  claim if schedule.next is some(onset) and schedule.can_plan_next() {
    tally_before(schedule.plan, onset.start + 1).begun.any(grain => grain.end() > now)
  }

  if schedule.next is some(onset) and schedule.can_plan_next() {
    after = tally_with(schedule.plan, onset, schedule.tally())
    prove after.begun.any(grain => grain.end() > now)
    nothing_is_forgotten(schedule.plan, schedule.plan.onset_after(onset), after, onset.start + 1)
  }
}
