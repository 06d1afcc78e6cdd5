test "a file that's written reads back" {
  recording = decode(encode([0.0, 1.0, -1.0, 0.5, 0.25, 0.0, 0.0, -0.5], 8000))
  expect recording.sample_rate == 8000 and recording.frames == 4
  for side, expected in [[F32(0.0), -1.0, 0.25, 0.0], [1.0, 0.5, 0.0, -0.5]] {
    for frame, sample in recording.channels[side].value {
      expect sample.is_near(expected[frame], 1e-4)
    }
  }
}

test "a file that's cut short is refused" {
  file = encode([0.0; 8], 8000)
  expect decode(file[..each(0..file.size)]) fails _
}
