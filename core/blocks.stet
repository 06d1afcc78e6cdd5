// Mixes a schedule's grains into a block of the output, whose first frame is `now`.
//
// Adding floats in another order would round differently, so grains always go in oldest first.

import ./grain { Frame }
import ./mixer { add_grain }
import ./schedule { Schedule, finished_are_silent }
import ./timeline { is_mix_of, mix_of, output_sample }

// Overwrites the block with the grains that began before it.
pub fn mix_voices(schedule: Schedule, now: Frame, edit block: [F32]) {
  require block.size % 2 == 0
  proved require schedule.latest <= now

  claim is_mixed_so_far(block, now, schedule)

  block.fill(0.0)
  for at, voice in schedule.voices {
    invariant is_mix_of(block, now, schedule.plan.recording, schedule.voices[..at])

    add_grain(schedule.plan.recording, voice, now, edit block)
  }

  prove every i in 0..block.size {
    identical(block[i], mix_of(schedule.plan.recording, schedule.history, 2 * now + i))
  } by {
    finished_are_silent(schedule.plan.recording, schedule.history, schedule.latest, 2 * now + i)
  }
}

// Passes the next grain, and adds it to the block unless it's skipped.
pub fn mix_next(edit schedule: Schedule, now: Frame, edit block: [F32]) {
  require block.size % 2 == 0, schedule.next is not none
  proved require is_mixed_so_far(block, now, schedule)

  claim is_mixed_so_far(block, now, schedule)
  claim old schedule.next is some(onset) and schedule.latest == onset.start
  claim schedule.onsets_left() < (old schedule).onsets_left()
  claim identical(schedule.plan, old schedule.plan)

  if schedule.advance() is some(grain) {
    add_grain(schedule.plan.recording, grain, now, edit block)
  }
}

// The block holds every grain that has begun, and no later one can change the frames before the
// latest.
pub spec fn is_mixed_so_far(block: [F32], now: Int, schedule: Schedule) -> Bool {
  is_mix_of(block, now, schedule.plan.recording, schedule.history) and every i in 0..block.size {
    if now + i / 2 < schedule.latest {
      identical(block[i], output_sample(schedule.plan, 2 * now + i))
    }
  }
}
