// One snippet of the recording: when it sounds, what it reads and how it fades.

import ./recording { max_frames, min_frames }

// Positions in the recording are fixed-point numbers, so that what a grain reads is known exactly.
// An F32 holds a fraction of this many bits without rounding.
pub const fraction_bits = 24
pub const whole_frame = 1 << fraction_bits

pub const max_length = 1 << 30
pub const max_step = 1 << 42

// A frame of the output, counted from 0.
pub type Frame = Size

pub type Length = Int where 1 <= it <= max_length

// How far a grain moves through the recording in one frame of the output, as a fixed-point number.
pub type Step = Int where 1 <= it <= max_step

// How many frames of the recording a grain's right side is ahead of its left.
pub type Offset = Int where 0 <= it <= max_frames

pub data Grain {
  start: Frame,    // The first frame of the output that it sounds in.
  length: Length,  // In frames of the output, as the fades are.
  fade_in: Length,
  fade_out: Length,
  source: Int,  // The frame of the recording that its left side plays first.
  offset: Offset = 0,
  step: Step,
  gain: F64,
  pan: F64,  // From -1 for left to 1 for right.
  // Whether the recording had no room for the length that was asked for.
  is_shortened: Bool = false,
} where 1 <= source <= max_frames

// Returns the first frame of the output after the grain.
pub fn Grain.end(self) -> Int {
  claim result - @start == @length

  @start + @length
}

pub fn Grain.sounds_at(self, frame: Int) -> Bool {
  // It sounds for the whole of its length. The claims about voices and samples rest on this.
  claim result == (0 <= frame - @start < @length)

  @start <= frame < @end()
}

// Returns how many frames of the recording it plays in one frame of the output.
pub fn Grain.speed(self) -> F64 { F64(@step) / F64(whole_frame) }

// Returns the first frame of the recording that it reads, including those for interpolation.
pub fn Grain.first_read(self) -> Int {
  claim result + 1 == @source

  @source - 1
}

// Returns the last frame that it reads, which is on its right side. Its left side stops `offset`
// frames earlier.
pub fn Grain.last_read(self) -> Int {
  claim result == @source + @offset + frames_moved(@length, @step) + 2

  @first_read() + @offset + frames_read(@length, @step) - 1
}

// Returns the level of its fade, from 0 to 1, when it's `age` frames old.
pub inline fn Grain.fade(self, age: Int) -> F32 {
  require 0 <= age < @length

  claim if age == 0 or age == @length - 1 { result == 0.0 }
  claim 0.0 <= result <= 3.0

  level = min(ramp(age, @fade_in), ramp(@length - 1 - age, @fade_out))

  // This is within about 1% of a raised cosine, and needs no table.
  level * level * (3.0 - 2.0 * level)
}

// Rises in a straight line from 0 to 1 over `fade_length` frames, and stays there.
inline fn ramp(frames: Int, fade_length: Length) -> F32 {
  require 0 <= frames < max_length

  claim 0.0 <= result <= 1.0
  claim if frames == 0 { result == 0.0 }

  min(F32(i32(frames)) / F32(fade_length), 1.0)
}

// Returns how many frames of the recording a grain of this length and step reads.
pub fn frames_read(length: Length, step: Step) -> Int {
  // It needs the frames that it plays, one before them and two after, and no more room than that.
  claim result == 1 + (frames_moved(length, step) + 1) + 2

  Int(i128(length - 1) * step / whole_frame) + min_frames
}

// Returns the length of the longest grain that reads at most `room` frames.
pub fn longest_length(room: Int, step: Step) -> Length {
  require min_frames <= room <= max_frames

  claim frames_read(result, step) <= room
  claim every length: Length {
    if frames_read(length, step) <= room { length <= result }
  }

  min(((room - min_frames + 1) * whole_frame - 1) / step + 1, max_length)
}

// How many whole frames of the recording a grain has moved on by its last frame.
spec fn frames_moved(length: Int, step: Int) -> Int { (length - 1) * step / (1 << 24) }

// The first frame of the recording after those that its left side reads.
pub spec fn Grain.left_end(self) -> Int { @last_read() + 1 - @offset }

// Whether either side reads a frame of the recording.
pub spec fn Grain.reads(self, frame: Int) -> Bool {
  @first_read() <= frame < @left_end() or @first_read() + @offset <= frame <= @last_read()
}

// Whether a frame of the output is after its first and before its last.
pub spec fn Grain.is_between_ends(self, frame: Int) -> Bool {
  @start < frame < @start + @length - 1
}

// Whether its gain and pan are ones that valid settings can give.
pub spec fn Grain.has_safe_levels(self) -> Bool { 0.0 <= @gain <= 2000.0 and -1.0 <= @pan <= 1.0 }
