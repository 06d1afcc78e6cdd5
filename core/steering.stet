// Finds the stretches of a recording that are clear of silence and sharp attacks.

import ./places { Stretch }
import ./recording { Recording, min_frames }

// The recording is judged in slices of 10 ms. Shorter ones would take the swings of a low note for
// attacks and silences.
const slices_per_second = 100

// A slice's loudness is compared with the mean of this many before it.
const slices_compared = 3

// A slice that's quieter than this many decibels isn't an attack, however quiet it was before.
const quietest_attack = -60.0

// Takes the level below which a slice is silent, and the rise above which it's an attack, in
// decibels. Whichever is none isn't avoided.
pub fn clear_stretches(recording: Recording, silence: F64?, attack: F64?) -> List<Stretch> {
  claim result.all(stretch => stretch.to <= recording.frames)

  if silence is none and attack is none { return [Stretch { from: 0, to: recording.frames }] }
  width = recording.sample_rate / slices_per_second
  powers = slice_powers(recording, width)
  var stretches = List<Stretch>(), from: Size = 0
  for index, power in powers {
    is_silent = silence is some(level) and power < power_of(level)

    // An attack that begins late in one slice goes on into the next.
    is_sharp = attack is some(rise)
      and (is_attack(powers, index, rise) or (index > 0 and is_attack(powers, index - 1, rise)))

    if is_silent or is_sharp {
      to = index * width
      if to - from >= min_frames { stretches.push(Stretch { from, to }) }
      from = to + width
    }
  }

  if recording.frames - from >= min_frames {
    stretches.push(Stretch { from, to: recording.frames })
  }

  stretches
}

// Returns the mean square of each slice's samples, over all the channels.
fn slice_powers(recording: Recording, width: Int) -> List<F64> {
  require 1 <= width <= 1 << 20

  claim (result.size - 1) * width < recording.frames

  List.filled_by(recording.frames.ceil_div(width), index => {
    from = index * width
    to = min(from + width, recording.frames)
    var total = 0.0
    for channel in recording.channels {
      for sample in channel.value[from..to] { total += F64(sample) * F64(sample) }
    }

    total / F64((to - from) * recording.channels.size)
  })
}

// What comes before the recording counts as silence, since one is often trimmed to begin with a
// hit.
fn is_attack(powers: [F64], index: Size, rise: F64) -> Bool {
  require index < powers.size

  earlier = powers[..index].last_items(slices_compared)
  before = if earlier.is_empty() { 0.0 } else { earlier.sum() / F64(earlier.size) }
  powers[index] >= power_of(quietest_attack) and powers[index] > before * power_of(rise)
}

fn power_of(decibels: F64) -> F64 { 10.0.pow(decibels / 10.0) }
