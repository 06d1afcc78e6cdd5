import random

// Returns the bits of one side of a grain's sound, in the first 30 frames of the output.
fn side_of(recording: Recording, grain: Grain, side: Int) -> List<u32> {
  var block = [F32(0.0); 60]
  if grain.last_read() >= recording.frames { panic("the grain doesn't fit") }
  add_grain(recording, grain, 0, edit block)
  List.filled_by(30, frame => block[2 * frame + side].bits())
}

test "a grain's right side sounds as that of a grain from further on, and its left is unmoved" {
  var rng = random.new(1)
  noise = List.filled_by(200, _ => F32(rng.float() - 0.5))
  recording = each(Recording.mono(noise[..100], 1000), Recording.stereo(noise, 1000))

  // Its frames fill two rows of lanes and part of a third. The last offset ends with the recording.
  offset = each(1, 20, 57)
  narrow = Grain {
    start: 2,
    length: 21,
    fade_in: 3,
    fade_out: 5,
    source: 10,
    step: whole_frame * 3 / 2,
    gain: 0.8,
    pan: 0.25,
  }

  wide = Grain { ..narrow, offset }
  expect side_of(recording, wide, 0) == side_of(recording, narrow, 0)
  expect side_of(recording, wide, 1)
    == side_of(recording, Grain { ..narrow, source: 10 + offset }, 1)
  expect side_of(recording, wide, 1) != side_of(recording, narrow, 1)
}
