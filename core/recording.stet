// The sound that grains are taken from.

// The fewest frames that a grain reads, since each of its samples is interpolated from four.
pub const min_frames = 4

// This is a terabyte of samples. It leaves room in an Int for a position with a fraction.
pub const max_frames = 1 << 38

// This allows unscaled 32-bit samples, and is far enough below an F32's limit that no mix
// overflows.
const max_magnitude: F32 = 1e10

// A sample that's nearer to zero than this is kept as zero. Fades and gains could take it under
// 10^-38, where processors are many times slower.
const min_magnitude: F32 = 1e-15

pub type SampleRate = Int where 1_000 <= it <= 768_000

type Channel = List<F32> where min_frames <= it.size <= max_frames

// Copies of a Recording share their samples.
pub type Recording {
  pub readonly sample_rate: SampleRate,
  pub readonly frames: Int,

  // One for mono, or the left and the right.
  pub readonly channels: List<Frozen<Channel>>,
}
  where min_frames <= frames <= max_frames
    and 1 <= channels.size <= 2
    and channels.all(channel => channel.value.size == frames)
  claim every channel in @channels { is_in_range(channel.value) }

  // No sample is so faint that arithmetic on it would be slow.
  claim every channel in @channels {
    every sample in channel.value { sample == 0.0 or sample.abs() >= 1e-15 }
  }

// `bad_sample` has the index of the sample in the list that was given.
pub type RecordingError = too_short | too_long | half_frame | bad_sample(Int) | bad_sample_rate(Int)

pub RecordingError is Shown {
  fn text(self) -> Text {
    match self {
      :too_short => "a recording needs at least {min_frames} frames"
      :too_long => "a recording can have at most {max_frames} frames"
      :half_frame => "a stereo recording needs an even number of samples"
      :bad_sample(index) => "sample {index} isn't a number within {max_magnitude} of zero"
      :bad_sample_rate(rate) => "a sample rate of {rate} isn't from 1000 to 768000"
    }
  }
}

// Takes samples for which 1.0 is full scale.
pub fn Recording.mono(samples: [F32], sample_rate: Int) -> Recording fails RecordingError {
  claim succeeds == is_playable(samples, 1, sample_rate)
  claim if succeeds {
    result.sample_rate == sample_rate and result.holds(samples, 1)
  }

  from_interleaved(samples, 1, sample_rate)
}

// Takes samples in the order left, right, left, right.
pub fn Recording.stereo(samples: [F32], sample_rate: Int) -> Recording fails RecordingError {
  claim succeeds == is_playable(samples, 2, sample_rate)
  claim if succeeds {
    result.sample_rate == sample_rate and result.holds(samples, 2)
  }

  from_interleaved(samples, 2, sample_rate)
}

fn from_interleaved(samples: [F32], channel_count: Int, rate: Int) -> Recording
    fails RecordingError {
  require 1 <= channel_count <= 2

  claim succeeds == is_playable(samples, channel_count, rate)
  claim if succeeds {
    result.sample_rate == rate and result.holds(samples, channel_count)
  }

  sample_rate = SampleRate.of(rate) else fail :bad_sample_rate(rate)
  frames = samples.size / channel_count
  if samples.size % channel_count != 0 { fail :half_frame }
  if frames < min_frames { fail :too_short }
  if frames > max_frames { fail :too_long }
  if samples.find_where(sample => not (sample.abs() <= max_magnitude)) is some(index) {
    fail :bad_sample(index)
  }

  channels = List.filled_by(channel_count, side => {
    channel: Channel = List.filled_by(frames, frame => {
      sample = samples[frame * channel_count + side]
      if sample.abs() < min_magnitude { 0.0 } else { sample }
    })

    Frozen<Channel>.of(channel)
  })

  Recording { sample_rate, frames, channels }
}

pub spec fn is_in_range(samples: [F32]) -> Bool {
  every sample in samples { sample.abs() <= 1e10 }
}

// Whether these samples, with `channel_count` of them in each frame, make a recording.
spec fn is_playable(samples: [F32], channel_count: Int, rate: Int) -> Bool {
  require channel_count >= 1

  1_000 <= rate <= 768_000
    and samples.size % channel_count == 0
    and 4 <= samples.size / channel_count <= 1 << 38
    and is_in_range(samples)
}

// Whether it has just these samples, with `channel_count` of them in each frame and zero for the
// faintest.
spec fn Recording.holds(self, samples: [F32], channel_count: Int) -> Bool {
  @channels.size == channel_count
    and @frames * channel_count == samples.size
    and every side, channel in @channels {
      every frame, sample in channel.value {
        samples.get(frame * channel_count + side) is some(given)
          and identical(sample, if given.abs() < 1e-15 { F32(0.0) } else { given })
      }
    }
}
