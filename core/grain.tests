fn grain_of(length: Length, fade_in: Length, fade_out: Length, step: Step = whole_frame) -> Grain {
  Grain { start: 10, length, fade_in, fade_out, source: 100, step, gain: 1.0, pan: 0.0 }
}

test "a grain fades in, holds and fades out" {
  grain = grain_of(8, fade_in: 2, fade_out: 4)
  expect List.filled_by(8, age => grain.fade(age))
    == [0.0, 0.5, 1.0, 1.0, 0.84375, 0.5, 0.15625, 0.0]
  expect grain.end() == 18
}

test "a grain sounds from its first frame to its last" {
  grain = grain_of(8, fade_in: 2, fade_out: 4)
  expect [9, 10, 17, 18].map(frame => grain.sounds_at(frame)) == [false, true, true, false]
}

test "a fade never jumps" (length: u8, fade_in: u8, fade_out: u8) {
  grain = grain_of(Int(length) + 1, Int(fade_in) + 1, Int(fade_out) + 1)
  steepest = 1.501 / F32(min(grain.fade_in, grain.fade_out))
  for age in 1..grain.length {
    expect (grain.fade(age) - grain.fade(age - 1)).abs() <= steepest
    expect 0.0 <= grain.fade(age) <= 1.0
  }
}

test "a grain reads one frame before what it plays, and two after" {
  grain = grain_of(11, 1, 1, step: whole_frame * 3 / 2)
  expect grain.speed() == 1.5
  expect grain.first_read() == 99 and grain.last_read() == 117
}

test "a wide grain's last read is on its right side" {
  grain = Grain { ..grain_of(11, 1, 1, step: whole_frame * 3 / 2), offset: 30 }
  expect grain.first_read() == 99 and grain.last_read() == 147
}

test longest_length {
  4, whole_frame      => 1
  10, whole_frame     => 7
  10, whole_frame * 2 => 4
  4, whole_frame / 4  => 4
  max_frames, 1       => max_length
}
