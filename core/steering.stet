// Finds the stretches of a recording that are clear of silence and sharp attacks.

import ./allowances { level_tie }
import ./levels {
  energy_at, frame_energy, frames_avoided, is_clear, nothing_before, power_at, power_before,
  sum_backward, sum_forward, ten_ms,
}
import ./places { Stretch, are_in_order }
import ./recording { Recording, min_frames }

// The recording is judged in windows of 10 ms, one of which begins on every frame. Shorter ones
// would take the swings of a low note for attacks and silences.
const windows_per_second = 100

// A window's loudness is compared with that of this many windows' worth of frames before it.
const windows_compared = 3

// A window that's quieter than this many decibels isn't an attack, however quiet it was before.
const quietest_attack = -60.0

// The number of frames in a window.
type WindowSize = Int where 1 <= it <= 1 << 20

// Takes the level below which a window is silent, and the rise above which it's an attack, in
// decibels. Whichever is none isn't avoided.
pub fn clear_stretches(recording: Recording, silence: F64?, attack: F64?) -> List<Stretch> {
  claim result.all(stretch => stretch.to <= recording.frames) and are_in_order(result)

  // Nothing that's to be avoided is left.
  claim every stretch in result {
    is_clear(recording, silence, attack, stretch.from, stretch.to)
  }

  // Nothing else is taken away.
  claim every run: Stretch {
    if is_clear(recording, silence, attack, run.from, run.to) {
      result.any(stretch => stretch.contains(run))
    }
  }

  if silence is none and attack is none { return [Stretch { from: 0, to: recording.frames }] }
  window_size: WindowSize = min(recording.sample_rate / windows_per_second, recording.frames)
  silent_power = silence.map(level => power_of(level - level_tie))
  sharp_ratio = attack.map(rise => power_of(rise + level_tie))
  quietest_power = power_of(quietest_attack - level_tie)

  var stretches = List<Stretch>(), from: Size = 0
  spec var judged = 0
  for_each_window(recording, window_size, (start, power, before) => {
    invariant are_in_order(stretches) and stretches.all(stretch => stretch.to <= from)

    // All that's been avoided so far is before `from`, and no clear run before it has been lost.
    invariant every earlier in 0..judged {
      avoided = frames_avoided(recording, silence, attack, earlier)
      avoided == 0 or earlier + avoided <= from
    }

    invariant every run: Stretch {
      if is_clear(recording, silence, attack, run.from, run.to) {
        run.from >= from or stretches.any(stretch => stretch.contains(run))
      }
    }

    // Every window comes in turn, with the levels that the rules give it.
    prove start == judged
      and identical(power, power_at(recording, start))
      and identical(before, power_before(recording, start))

    spec judged += 1

    is_silent = silent_power is some(limit) and power < limit
    is_sharp = sharp_ratio is some(ratio) and power >= quietest_power and power > before * ratio
    if is_silent or is_sharp {
      if start - from >= min_frames { stretches.push(Stretch { from, to: start }) }

      // An attack takes the next 10 ms too, so an earlier window may reach past this one.
      from = max(from, start + if is_sharp { 2 * window_size } else { window_size })
    }
  })

  if recording.frames - from >= min_frames {
    stretches.push(Stretch { from, to: recording.frames })
  }

  stretches
}

// Visits each window that's wholly in the recording, in order, with its first frame, its power and
// the power before it. A power is a mean square, over all the channels.
//
// The first window follows silence, since a recording is often trimmed to begin with a hit.
fn for_each_window(recording: Recording, window_size: WindowSize, visit: fn(Size, F64, F64)) {
  proved require window_size == ten_ms(recording)

  channels = recording.channels.size
  history = windows_compared * window_size
  starts = recording.frames - window_size + 1

  // The energies of the windows that begin in the `history` frames before `first`.
  var earlier =
    List.filled(history - window_size, 0.0) + window_energies(recording, -window_size, window_size)
  proof nothing_before(recording)
  for first in 0..starts by window_size {
    invariant earlier.size == history and every i in 0..history {
      identical(earlier[i], energy_at(recording, first - history + i))
    }

    energies = window_energies(recording, first, window_size)
    for at in 0..min(window_size, starts - first) {
      start = first + at
      var before = 0.0
      for window in 0..windows_compared { before += earlier[window * window_size + at] }
      if start > 0 { before /= F64(min(start, history) * channels) }
      visit(start, energies[at] / F64(window_size * channels), before)
    }

    earlier.remove_range(0, window_size)
    earlier.append(energies)
  }
}

// Returns the sum of the squared samples in each of the `window_size` windows that begin from
// `first` on.
//
// Each is the end of one run of `window_size` frames plus the beginning of the next. A running
// total that subtracted old frames would lose a quiet passage in the rounding of a loud one before
// it.
fn window_energies(recording: Recording, first: Int, window_size: WindowSize) -> List<F64> {
  require -window_size <= first <= recording.frames

  proved require window_size == ten_ms(recording) and first % window_size == 0

  claim result.size == window_size
  claim every i in 0..window_size { identical(result[i], energy_at(recording, first + i)) }

  squares = frame_energies(recording, first, 2 * window_size)
  var energies = List.filled(window_size, 0.0), ending = 0.0, beginning = 0.0
  for at in reverse 0..window_size {
    invariant identical(ending, sum_backward(recording, first + at, first + window_size))
    invariant every i in at..window_size {
      identical(energies[i], sum_backward(recording, first + i, first + window_size))
    }

    ending += squares[at]
    energies[at] = ending
  }

  for at in 0..window_size {
    invariant identical(
      beginning,
      sum_forward(recording, first + window_size, first + window_size + at),
    )

    energies[at] += beginning
    beginning += squares[window_size + at]
  }

  energies
}

// Returns the sum of the squared samples in each of `count` frames, or 0 outside the recording.
fn frame_energies(recording: Recording, first: Int, count: Size) -> List<F64> {
  require -count <= first <= recording.frames

  claim result.size == count
  claim every i in 0..count { identical(result[i], frame_energy(recording, first + i)) }

  var energies = List.filled(count, 0.0)
  from = max(first, 0)
  to = min(first + count, recording.frames)
  for channel in recording.channels {
    for index, sample in channel.value[from..to] {
      energies[from - first + index] += F64(sample) * F64(sample)
    }
  }

  energies
}

fn power_of(decibels: F64) -> F64 { 10.0.pow(decibels / 10.0) }
