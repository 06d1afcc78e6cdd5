// What the user asks of a cloud.

import ./curve { Curve, Point, max_time }
import ./recording { SampleRate }

// Curves are read once for each grain, at the time that it begins. A spread is how far from its
// curve a grain's own value may be, and every value that close is equally likely.
pub data Settings {
  seed: Int,

  // How many grains begin in a second, on average.
  density: Curve = Curve.constant(20.0),
  // 0 spaces grains evenly, and 1 makes them fall independently, like rain.
  irregularity: Curve = Curve.constant(1.0),

  // How long a grain lasts, in seconds. Its spread is a fraction of that.
  length: Curve = Curve.constant(0.1),
  length_spread: Curve = Curve.constant(0.0),

  // Where the middle of a grain is taken from: 0 is the recording's start, and 1 is its end. Its
  // spread begins at the distance of the nearest place where the grain fits.
  position: Curve = Curve.constant(0.5),
  position_spread: Curve = Curve.constant(0.0),

  // In semitones above the recording's own pitch.
  pitch: Curve = Curve.constant(0.0),
  pitch_spread: Curve = Curve.constant(0.0),

  // From -1 for left to 1 for right.
  pan: Curve = Curve.constant(0.0),
  pan_spread: Curve = Curve.constant(0.0),

  // What a grain's samples are multiplied by. Its spread is a fraction of that.
  gain: Curve = Curve.constant(1.0),
  gain_spread: Curve = Curve.constant(0.0),

  // The fractions of a grain that its fades take. If they overlap, the quieter one applies.
  fade_in: Curve = Curve.constant(0.5),
  fade_out: Curve = Curve.constant(0.5),

  // How much further on in the recording a grain's right side plays from than its left, in the
  // recording's seconds. Position places the left side.
  width: Curve = Curve.constant(0.0),

  // Keeps grains off any 10 ms of the recording that's quieter than this, in decibels of full
  // scale.
  // -50 suits most recordings.
  avoid_silence_below: F64? = none,

  // Keeps grains off any 10 ms that's more than this many decibels louder than the 30 ms before it,
  // and off the 10 ms that follow. 9 suits most recordings.
  avoid_attacks_above: F64? = none,

  // The most grains that may sound at once. A grain that would be one too many is skipped.
  voice_limit: Int = 64,

  // No grain begins after this many seconds. With none, the cloud goes on for as long as its
  // density.
  duration: F64? = none,

  // The output's sample rate. With none, it's the recording's.
  sample_rate: Int? = none,
}

// The numbers in Settings, and their ranges. Those that a setting's meaning doesn't give are far
// beyond musical use, and keep a grain's length, speed and samples within their types.
pub table Setting     | low: F64 | high: F64 {
  density             | 0.0      | 1e6
  irregularity        | 0.0      | 1.0
  length              | 0.0      | 600.0
  length_spread       | 0.0      | 1.0
  position            | 0.0      | 1.0
  position_spread     | 0.0      | 1.0
  pitch               | -48.0    | 48.0
  pitch_spread        | 0.0      | 48.0
  pan                 | -1.0     | 1.0
  pan_spread          | 0.0      | 2.0
  gain                | 0.0      | 1000.0
  gain_spread         | 0.0      | 1.0
  fade_in             | 0.001    | 1.0
  fade_out            | 0.001    | 1.0
  width               | 0.0      | 0.1
  avoid_silence_below | -200.0   | 200.0
  avoid_attacks_above | 0.0      | 200.0
  voice_limit         | 1.0      | F64.infinity()
  duration            | 0.0      | max_time
  sample_rate         | 1000.0   | 768000.0
}

// Returns none if the setting is a plain number.
fn Settings.curve(self, setting: Setting) -> edit Curve? {
  match setting {
    :density => @density
    :irregularity => @irregularity
    :length => @length
    :length_spread => @length_spread
    :position => @position
    :position_spread => @position_spread
    :pitch => @pitch
    :pitch_spread => @pitch_spread
    :pan => @pan
    :pan_spread => @pan_spread
    :gain => @gain
    :gain_spread => @gain_spread
    :fade_in => @fade_in
    :fade_out => @fade_out
    :width => @width
    :avoid_silence_below | :avoid_attacks_above | :voice_limit | :duration | :sample_rate => none
  }
}

// Returns none if the setting is a curve, or was left out. If a new number is forgotten here, the
// claim of `values_of` fails.
fn Settings.number(self, setting: Setting) -> F64? {
  match setting {
    :avoid_silence_below => @avoid_silence_below
    :avoid_attacks_above => @avoid_attacks_above
    :voice_limit => F64(@voice_limit)
    :duration => @duration
    :sample_rate => @sample_rate.map(rate => F64(rate))
    else => none
  }
}

pub type CloudError = out_of_range(Setting, F64) | nothing_to_play

pub CloudError is Shown {
  fn text(self) -> Text {
    match self {
      :nothing_to_play => "the whole recording is silence or attacks that were to be avoided"
      :out_of_range(setting, value) =>
        "{setting.name} has to be from {setting.low} to {setting.high}, and can't be {value}"
    }
  }
}

// What's wrong with a change, other than a value that's out of range.
pub type ChangeError =
  | different_seed
  | different(Setting)
  | not_a_curve(Setting)
  | bad_glide_time(F64)

pub ChangeError is Shown {
  fn text(self) -> Text {
    match self {
      :different_seed => "a cloud's seed can't be changed"
      :different(setting) => "a cloud's {setting.name} can't be changed"
      :not_a_curve(setting) => "{setting.name} isn't a curve, so it can't glide"
      :bad_glide_time(seconds) =>
        "a glide can't take {seconds} seconds: it has to end from now to {max_time} seconds"
    }
  }
}

// Returns the settings with one curve replaced by a line, from its value on frame `now`. Nothing
// earlier is kept, so glides don't pile up. The value that it goes to isn't checked here.
pub fn with_glide(
  take settings: Settings,
  setting: Setting,
  to: F64,
  seconds: F64,
  now: Size,
  rate: SampleRate,
) -> Settings fails ChangeError {
  edit curve = settings.curve(setting) else fail :not_a_curve(setting)
  from = Point { time: F64(now) / F64(rate), value: curve.at_frame(now, rate) }
  if not (seconds >= 0.0 and from.time + seconds <= max_time) { fail :bad_glide_time(seconds) }
  curve = Curve.line(from, Point { time: from.time + seconds, value: to })
  settings
}

// Fails if a cloud can't go from its current settings to these. The output has the recording's
// sample rate wherever they give none.
pub fn check_change(current: Settings, settings: Settings, recording_rate: Int)
    fails CloudError | ChangeError {
  claim succeeds == current.can_become(settings, recording_rate)

  check(settings)
  if settings.seed != current.seed { fail ChangeError.different_seed }
  if settings.avoid_silence_below != current.avoid_silence_below {
    fail ChangeError.different(:avoid_silence_below)
  }

  if settings.avoid_attacks_above != current.avoid_attacks_above {
    fail ChangeError.different(:avoid_attacks_above)
  }

  if (settings.sample_rate else recording_rate) != (current.sample_rate else recording_rate) {
    fail ChangeError.different(:sample_rate)
  }
}

// Fails with the first value that's out of range.
pub fn check(settings: Settings) fails CloudError {
  claim succeeds == settings.are_in_range()
  claim if fails { fails :out_of_range(_, _) }

  for at, setting in Setting.all {
    invariant every earlier in Setting.all[..at] { settings.is_in_range(earlier) }

    for value in values_of(settings, setting) {
      if not (setting.low <= value <= setting.high) { fail :out_of_range(setting, value) }
    }
  }
}

fn values_of(settings: Settings, setting: Setting) -> List<F64> {
  claim result.all(value => setting.low <= value <= setting.high) == settings.is_in_range(setting)

  // A curve never leaves the range of its points' values.
  if settings.curve(setting) is some(curve) { return curve.points.map(point => point.value) }
  if settings.number(setting) is some(value) { [value] } else { [] }
}

// Whether `other` is in range, and has the same seed, steering and output sample rate.
pub spec fn Settings.can_become(self, other: Settings, recording_rate: Int) -> Bool {
  other.are_in_range()
    and other.seed == @seed
    and other.avoid_silence_below == @avoid_silence_below
    and other.avoid_attacks_above == @avoid_attacks_above
    and (other.sample_rate else recording_rate) == (@sample_rate else recording_rate)
}

pub spec fn Settings.are_in_range(self) -> Bool {
  every setting: Setting { @is_in_range(setting) }
}

// The ranges are written out again, so that a slip in the table shows.
pub spec fn Settings.is_in_range(self, setting: Setting) -> Bool {
  match setting {
    :density => @density.stays_in(0.0, 1e6)
    :irregularity => @irregularity.stays_in(0.0, 1.0)
    :length => @length.stays_in(0.0, 600.0)
    :length_spread => @length_spread.stays_in(0.0, 1.0)
    :position => @position.stays_in(0.0, 1.0)
    :position_spread => @position_spread.stays_in(0.0, 1.0)
    :pitch => @pitch.stays_in(-48.0, 48.0)
    :pitch_spread => @pitch_spread.stays_in(0.0, 48.0)
    :pan => @pan.stays_in(-1.0, 1.0)
    :pan_spread => @pan_spread.stays_in(0.0, 2.0)
    :gain => @gain.stays_in(0.0, 1000.0)
    :gain_spread => @gain_spread.stays_in(0.0, 1.0)
    :fade_in => @fade_in.stays_in(0.001, 1.0)
    :fade_out => @fade_out.stays_in(0.001, 1.0)
    :width => @width.stays_in(0.0, 0.1)
    :avoid_silence_below => if @avoid_silence_below is some(level) { -200.0 <= level <= 200.0 }
    :avoid_attacks_above => if @avoid_attacks_above is some(rise) { 0.0 <= rise <= 200.0 }
    :voice_limit => @voice_limit >= 1
    :duration => if @duration is some(seconds) { 0.0 <= seconds <= 1e9 }
    :sample_rate => if @sample_rate is some(rate) { 1_000 <= rate <= 768_000 }
  }
}
