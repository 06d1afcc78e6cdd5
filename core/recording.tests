test "a stereo recording is split into its sides" {
  recording = Recording.stereo([1.0, -1.0, 2.0, -2.0, 3.0, -3.0, 4.0, -4.0], 8000)
  expect recording.frames == 4
  expect recording.channels[0].value == [1.0, 2.0, 3.0, 4.0]
  expect recording.channels[1].value == [-1.0, -2.0, -3.0, -4.0]
}

test "a sample that would spoil the mix is refused" {
  expect Recording.mono(
    [0.0, 0.0, each(F32.nan(), F32.infinity(), -1e30), 0.0],
    8000,
  ) fails :bad_sample(2)
}

test "a sample under 10^-15 in size is kept as zero, and no other is" {
  recording = Recording.mono([1e-15, -1e-15, 0.99e-15, -1e-40], 8000)
  expect recording.channels[0].value == [1e-15, -1e-15, 0.0, 0.0]
}

expect Recording.mono([0.0; 4], 8000).channels.size == 1
expect Recording.mono([], 8000) fails :too_short
expect Recording.mono([0.0; 3], 8000) fails :too_short
expect Recording.stereo([0.0; 6], 8000) fails :too_short
expect Recording.stereo([0.0; 9], 8000) fails :half_frame
expect Recording.mono([0.0; 4], 0) fails :bad_sample_rate(0)
