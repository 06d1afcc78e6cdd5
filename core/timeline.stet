// Defines what a plan sounds like, for claims to compare a cloud with. Nothing here is ever run.
//
// The definitions depend only on the plan and a moment, and know nothing of blocks or voices. They
// hold from the frame on which the plan came into force.

import ./grain { Grain }
import ./mixer { adds_safely, is_safe_sum, with_grain }
import ./plan { Plan }
import ./recording { Recording }
import ./rhythm { Onset }

// The grains that have begun, in order, how many have been skipped, and the plan's last onset so
// far.
pub spec data Tally { begun: List<Grain>, skipped: Int, previous: Onset? }

spec fn Tally.size(self) -> Int { @begun.size + @skipped }

// What a plan takes over from the plans before it.
spec fn first_tally(plan: Plan) -> Tally {
  Tally { begun: plan.past, skipped: plan.passed - plan.past.size, previous: none }
}

// What has become of the grains that are due before a frame.
pub spec fn tally_before(plan: Plan, frame: Int) -> Tally {
  tally_from(plan, plan.onset_after(none), first_tally(plan), frame)
}

pub spec fn tally_from(plan: Plan, next: Onset?, so_far: Tally, frame: Int) -> Tally {
  decreases room_to_count(so_far)

  onset = next else return so_far
  if onset.start >= frame or room_to_count(so_far) == 0 { return so_far }
  after = tally_with(plan, onset, so_far)
  if after.size() <= so_far.size() { return so_far }  // Planning the grain didn't return.
  tally_from(plan, plan.onset_after(onset), after, frame)
}

// Going further only adds grains.
pub proof fn nothing_is_forgotten(plan: Plan, next: Onset?, so_far: Tally, frame: Int) {
  decreases room_to_count(so_far)

  claim begins_with(tally_from(plan, next, so_far, frame).begun, so_far.begun)

  if next is some(onset) and room_to_count(so_far) > 0 {
    after = tally_with(plan, onset, so_far)
    if after.size() > so_far.size() {
      nothing_is_forgotten(plan, plan.onset_after(onset), after, frame)
    }
  }
}

// The grains that began before a plan came into force stay just as they were.
pub proof fn past_is_kept(plan: Plan) {
  claim every frame: Int { begins_with(tally_before(plan, frame).begun, plan.past) } by {
    nothing_is_forgotten(plan, plan.onset_after(none), first_tally(plan), frame)
  }
}

pub spec fn begins_with(grains: [Grain], first: [Grain]) -> Bool {
  first.size <= grains.size and every at, grain in first { identical(grains[at], grain) }
}

// A grain is skipped exactly when the limit's worth of others are sounding.
pub spec fn tally_with(plan: Plan, onset: Onset, so_far: Tally) -> Tally {
  if so_far.begun.count(grain => grain.sounds_at(onset.start)) >= plan.voice_limit {
    Tally { begun: so_far.begun, skipped: so_far.skipped + 1, previous: onset }
  } else {
    grain = planned_grain(plan, onset) else return so_far
    Tally { begun: so_far.begun + [grain], skipped: so_far.skipped, previous: onset }
  }
}

// To a proof, this is none if the call doesn't return, and then nor does the cloud's own call.
pub fn planned_grain(plan: Plan, onset: Onset) -> Grain? { plan.grain_at(onset) }

// This only shows that the recursion ends. An onset's index is a Size, so it never reaches 0.
spec fn room_to_count(tally: Tally) -> Int { max((1 << 57) - tally.size(), 0) }

// One sample of the output: all the grains that have begun by its frame, added in that order.
pub spec fn output_sample(plan: Plan, index: Int) -> F32 {
  mix_of(plan.recording, tally_before(plan, index / 2 + 1).begun, index)
}

// The same sample, leaving out each grain on its first and last frames.
pub spec fn sample_without_ends(plan: Plan, index: Int) -> F32 {
  mix_of(plan.recording, between_ends(tally_before(plan, index / 2 + 1).begun, index / 2), index)
}

spec fn between_ends(grains: [Grain], frame: Int) -> [Grain] {
  grains.filter(grain => grain.is_between_ends(frame))
}

pub spec fn mix_of(recording: Recording, grains: [Grain], index: Int) -> F32 {
  last = grains.last() else return 0.0
  with_grain(mix_of(recording, grains[..grains.size - 1], index), recording, last, index)
}

// Whether a block whose first frame is `now` holds the mix of these grains.
pub spec fn is_mix_of(block: [F32], now: Int, recording: Recording, grains: [Grain]) -> Bool {
  every i in 0..block.size { identical(block[i], mix_of(recording, grains, 2 * now + i)) }
}

// No sample is infinite or NaN, and no grain adds anything on its first or last frame.
pub proof fn output_is_safe(plan: Plan, index: Int) {
  require index >= 0

  claim output_sample(plan, index).is_finite()
  claim identical(output_sample(plan, index), sample_without_ends(plan, index))

  levels_stay_safe(plan, plan.onset_after(none), first_tally(plan), index / 2 + 1)
  mix_is_safe(plan.recording, tally_before(plan, index / 2 + 1).begun, index)
}

proof fn levels_stay_safe(plan: Plan, next: Onset?, so_far: Tally, frame: Int) {
  require every grain in so_far.begun { grain.has_safe_levels() }
  decreases room_to_count(so_far)

  claim every grain in tally_from(plan, next, so_far, frame).begun { grain.has_safe_levels() }

  if next is some(onset) and room_to_count(so_far) > 0 {
    after = tally_with(plan, onset, so_far)
    if after.size() > so_far.size() {
      levels_stay_safe(plan, plan.onset_after(onset), after, frame)
    }
  }
}

proof fn mix_is_safe(recording: Recording, grains: [Grain], index: Int) {
  require index >= 0, every grain in grains { grain.has_safe_levels() }

  claim is_safe_sum(mix_of(recording, grains, index))
  claim identical(
    mix_of(recording, between_ends(grains, index / 2), index),
    mix_of(recording, grains, index),
  )

  if grains.last() is some(last) {
    earlier = grains[..grains.size - 1]
    mix_is_safe(recording, earlier, index)
    adds_safely(mix_of(recording, earlier, index), recording, last, index)
  }
}
