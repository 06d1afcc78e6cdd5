const defaults = Settings { seed: 0 }

fn with_value(setting: Setting, value: F64) -> Settings {
  curve = Curve.constant(value)
  match setting {
    :density => Settings { ..defaults, density: curve }
    :irregularity => Settings { ..defaults, irregularity: curve }
    :length => Settings { ..defaults, length: curve }
    :length_spread => Settings { ..defaults, length_spread: curve }
    :position => Settings { ..defaults, position: curve }
    :position_spread => Settings { ..defaults, position_spread: curve }
    :pitch => Settings { ..defaults, pitch: curve }
    :pitch_spread => Settings { ..defaults, pitch_spread: curve }
    :pan => Settings { ..defaults, pan: curve }
    :pan_spread => Settings { ..defaults, pan_spread: curve }
    :gain => Settings { ..defaults, gain: curve }
    :gain_spread => Settings { ..defaults, gain_spread: curve }
    :fade_in => Settings { ..defaults, fade_in: curve }
    :fade_out => Settings { ..defaults, fade_out: curve }
    :width => Settings { ..defaults, width: curve }
    :avoid_silence_below => Settings { ..defaults, avoid_silence_below: value }
    :avoid_attacks_above => Settings { ..defaults, avoid_attacks_above: value }
    :voice_limit => Settings {
      ..defaults,
      voice_limit: if value.is_nan() { 0 } else { value.to_int_clamped() },
    }
    :duration => Settings { ..defaults, duration: value }
    :sample_rate => Settings { ..defaults, sample_rate: value.to_int() else 0 }
  }
}

test "each setting is accepted up to the ends of its range, and no further" {
  setting = each(Setting.all)
  expect check(with_value(setting, setting.low)) succeeds
  expect check(with_value(setting, setting.high)) succeeds
  for value in [setting.low - 1.0, setting.high + 1.0].filter(value => value.is_finite()) {
    expect check(with_value(setting, value)) fails CloudError.out_of_range(setting, value)
  }

  expect check(with_value(setting, F64.nan())) fails :out_of_range(_, _)
}

test "every point of a curve is checked" {
  pan = Curve.through([(0.0, 0.0), (5.0, 1.5), (9.0, 0.0)])
  expect check(Settings { seed: 0, pan }) fails :out_of_range(:pan, _)
}

expect check(defaults) succeeds
expect "{CloudError.out_of_range(:pan, 1.5)}" == "pan has to be from -1 to 1, and can't be 1.5"

test "each curve is found by its own setting, and the five numbers aren't curves" {
  setting = each(Setting.all)
  var settings = copy defaults
  if edit settings.curve(setting) is some(curve) {
    curve = Curve.constant(0.123)
    expect settings == with_value(setting, 0.123)
  } else {
    expect setting is :avoid_silence_below | :avoid_attacks_above | :voice_limit | :duration
      | :sample_rate
  }
}

test "a change may alter any setting but the seed, the steering and the output's sample rate" {
  setting = each(Setting.all)
  changed = with_value(setting, setting.high)
  if setting is :avoid_silence_below | :avoid_attacks_above | :sample_rate {
    expect check_change(defaults, changed, 1000) fails ChangeError.different(setting)
    expect check_change(changed, defaults, 1000) fails ChangeError.different(setting)
  } else {
    expect check_change(defaults, changed, 1000) succeeds
  }

  expect check_change(changed, changed, 1000) succeeds
  expect check_change(
    changed,
    Settings { ..changed, seed: 1 },
    1000,
  ) fails ChangeError.different_seed
  expect check_change(changed, with_value(setting, F64.nan()), 1000) fails CloudError.out_of_range(
    _, _,
  )
}

test "a change may give the recording's sample rate as a number or as none" {
  spelled_out = Settings { ..defaults, sample_rate: 8000 }
  expect check_change(defaults, spelled_out, 8000) succeeds
  expect check_change(spelled_out, defaults, 8000) succeeds
}

expect "{ChangeError.different(:sample_rate)}" == "a cloud's sample_rate can't be changed"
