// Tests examples of clouds that are changed as they play. Each frame is a millisecond.

import grains { ChangeError, Cloud, CloudError, Curve, Grain, Settings }
import random
import ./helpers { bits, even, level, pick }

fn cloud_of(settings: Settings) -> Cloud { Cloud(level(), settings) }

fn grains_until(edit cloud: Cloud, frame: Int) -> List<Grain> {
  cloud.next_grains(frame - cloud.now)
}

fn starts_until(edit cloud: Cloud, frame: Int) -> List<Int> {
  grains_until(edit cloud, frame).map(grain => grain.start)
}

fn set_density(edit cloud: Cloud, density: F64) {
  cloud.change(Settings { ..cloud.settings(), density: Curve.constant(density) })
}

test "grains take the new values from the frame of a change, and earlier ones keep theirs" {
  (frame, unchanged) = each((250, 3), (300, 3), (301, 4))
  var mixed = cloud_of(even(length: 0.2))
  var listed = copy mixed, left_alone = copy mixed
  settings = Settings {
    ..even(),
    gain: Curve.constant(0.5),
    pitch: Curve.constant(12.0),
    length: Curve.constant(0.05),
  }

  var grains = listed.next_grains(frame), samples = mixed.next_block(frame)
  listed.change(settings)
  mixed.change(settings)
  grains.append(grains_until(edit listed, 500))
  samples.append(mixed.next_block(301 - frame))

  expect listed.settings() == settings
  expect grains.map(grain => grain.start) == [0, 100, 200, 300, 400]
  expect grains.map(grain => (grain.gain, grain.speed(), Int(grain.length)))
    == List.filled(unchanged, (1.0, 1.0, 200)) + List.filled(5 - unchanged, (0.5, 2.0, 50))
  expect bits(samples) == bits(left_alone.next_block(301))
}

test "the gap under way goes on at the new density" {
  (density, starts) = each((50.0, [260, 280, 300]), (2.0, [500, 1000, 1500]))
  var cloud = cloud_of(even())
  expect starts_until(edit cloud, 250) == [0, 100, 200]
  set_density(edit cloud, density)
  expect starts_until(edit cloud, starts[2] + 1) == starts[..]
}

test "a density that's taken away and given back on one frame makes no rest" {
  var cloud = cloud_of(even())
  _ = cloud.next_grains(250)
  set_density(edit cloud, 0.0)
  _ = cloud.next_block(0)
  set_density(edit cloud, 10.0)
  expect starts_until(edit cloud, 500) == [300, 400]
}

test "a change wakes a finished cloud, and a rest starts its rhythm afresh" {
  var cloud = cloud_of(even(density: 0.0))
  expect cloud.is_finished() and starts_until(edit cloud, 130).is_empty()
  set_density(edit cloud, 10.0)
  expect not cloud.is_finished() and starts_until(edit cloud, 430) == [130, 230, 330]
  set_density(edit cloud, 0.0)
  expect cloud.is_finished() and starts_until(edit cloud, 1005).is_empty() and cloud.is_finished()
  set_density(edit cloud, 10.0)
  expect not cloud.is_finished() and starts_until(edit cloud, 1200) == [1005, 1105]
}

test "an even burst that a change begins has its first grain, however faint it is" {
  var cloud = Cloud(level(frames: 100), Settings {
    seed: 0,
    density: Curve.constant(0.0),
    irregularity: Curve.constant(0.0),
  })

  _ = cloud.next_grains(130)
  cloud.glide(:density, to: each(5e-324, 1e-200, 1e-3), seconds: each(0.0, 5e-324, 1.0, 1e8))
  expect cloud.next_grains(100).map(grain => grain.start) == [130]
}

test "grains play on over a lowered voice limit, and new ones are skipped until there's room" {
  var cloud = cloud_of(even(length: 0.45))
  var grains = cloud.next_grains(350)
  cloud.change(Settings { ..cloud.settings(), voice_limit: 2 })
  grains.append(grains_until(edit cloud, 1000))
  expect grains.map(grain => grain.start) == [0, 100, 200, 300, 700, 800]
  expect grains.all(grain => grain.length == 450)
  expect (cloud.started(), cloud.skipped()) == (6, 4)
}

test "a later duration starts the rhythm afresh only if frames have gone by since the end" {
  (frame, starts) = each((250, [300, 400]), (251, [251, 351]))
  var cloud = cloud_of(even(duration: 0.25))
  _ = cloud.next_grains(frame)
  cloud.change(even(duration: 1.0))
  expect starts_until(edit cloud, 450) == starts[..]
}

test "changing another curve moves no grain, even one that's due halfway between two frames" {
  var cloud = cloud_of(even(density: 400.0))
  var left_alone = copy cloud, starts = List<Int>()
  for frame in 0..2000 {
    cloud.glide(:pan, to: F64(frame % 2), seconds: 0.01)
    starts.append(starts_until(edit cloud, frame + 1))
  }

  expect starts == starts_until(edit left_alone, 2000)
}

test "rounding never puts a grain before the change that it follows, or loses it" {
  gaps = each(1, 3, 7)
  for frame in 20..1000 {
    // A grain is due half a frame before the change.
    due = (F64(frame) - 0.5) / 1000.0
    density = Curve.through([(0.0, 0.0), (3.0, 6.0 * F64(gaps) / (due * due))])
    var cloud = cloud_of(Settings { ..even(), density })
    before = starts_until(edit cloud, frame)
    set_density(edit cloud, 0.0)
    after = starts_until(edit cloud, 2000)
    expect after == if before.size > gaps { [] } else { [frame] }
  }
}

test "a grain that's due just before the density stops still begins, unless the cloud is released" {
  var cloud = cloud_of(even(density: 1000.0 / 99.7))
  _ = cloud.next_grains(100)
  var released = copy cloud
  cloud.change(Settings { ..even(), density: Curve.constant(0.0), gain: Curve.constant(0.5) })
  expect cloud.next_grains(1000).map(grain => (grain.start, grain.gain)) == [(100, 0.5)]
  released.release()
  expect released.next_grains(1000).is_empty()
}

fn has_gains(grains: [Grain], gains: [F64]) -> Bool {
  grains.size == gains.size
    and List.filled_by(gains.size, i => i).all(i => grains[i].gain.is_near(gains[i], 1e-12))
}

test "a glide goes in a straight line and then stays level, even from partway through another" {
  var cloud = cloud_of(even())
  _ = cloud.next_grains(200)
  cloud.glide(:gain, to: 0.0, seconds: 0.4)
  expect has_gains(cloud.next_grains(200), [1.0, 0.75])

  var turned = copy cloud
  turned.glide(:gain, to: 1.0, seconds: 0.2)
  expect has_gains(cloud.next_grains(400), [0.5, 0.25, 0.0, 0.0])
  expect has_gains(turned.next_grains(400), [0.5, 0.75, 1.0, 1.0])
}

test "the density glides too" {
  var cloud = cloud_of(even())
  _ = cloud.next_grains(500)
  cloud.glide(:density, to: 30.0, seconds: 1.0)
  expect starts_until(edit cloud, 807) == [500, 592, 671, 742, 806]
}

test "a glide of zero seconds is a jump, which the next glide starts from" {
  var cloud = cloud_of(even())
  _ = cloud.next_grains(each(0, 200))
  cloud.glide(:gain, to: 3.0, seconds: 0.0)
  var jumped = copy cloud
  expect jumped.next_grains(200).map(grain => grain.gain) == [3.0, 3.0]
  cloud.glide(:gain, to: 2.0, seconds: 0.2)
  expect has_gains(cloud.next_grains(400), [3.0, 2.5, 2.0, 2.0])
}

test "a glide starts from a point that's reached on its frame, and replaces the later ones" {
  gain = Curve.through([(0.3004, 1.0), (0.3004, 2.0), (0.5, 9.0)])
  var cloud = cloud_of(Settings { ..even(), gain })
  _ = cloud.next_grains(300)
  cloud.glide(:gain, to: 4.0, seconds: 0.2)
  expect has_gains(cloud.next_grains(400), [2.0, 3.0, 4.0, 4.0])
}

test "a glide is refused unless its time is a number that ends it from now to 10^9 seconds" {
  var cloud = cloud_of(even())
  _ = cloud.next_grains(2000)
  for seconds in [-5e-324, -1.0, F64.nan(), F64.infinity(), 1e9 - 1.999] {
    expect cloud.glide(:gain, to: 0.0, seconds) fails ChangeError.bad_glide_time(_)
  }

  expect cloud.settings() == even()
  cloud.glide(:gain, to: 0.0, seconds: 1e9 - 2.0)
  expect cloud.settings().gain == Curve.through([(2.0, 1.0), (1e9, 0.0)])
}

test "a released cloud plays out its grains, and can be woken" {
  var cloud = cloud_of(even(length: 0.25))
  expect starts_until(edit cloud, 300) == [0, 100, 200]
  cloud.release()
  expect starts_until(edit cloud, 449).is_empty() and not cloud.is_finished()
  expect starts_until(edit cloud, 450).is_empty() and cloud.is_finished()
  _ = cloud.next_grains(50)
  cloud.release()
  expect cloud.settings().duration == 0.3
  expect starts_until(edit cloud, 1234).is_empty() and cloud.skipped() == 0
  cloud.change(Settings { ..cloud.settings(), duration: none })
  expect starts_until(edit cloud, 1400) == [1234, 1334]
}

// Releases a cloud at 0.1 s, glides its density to zero from 0.2 s, and lifts the duration at 0.3
// s.
fn lifted_after_glide(settings: Settings, seconds: F64) -> Cloud {
  var cloud = cloud_of(settings)
  tenth = cloud.sample_rate() / 10
  _ = cloud.next_grains(tenth)
  cloud.release()
  _ = cloud.next_grains(tenth)
  cloud.glide(:density, to: 0.0, seconds)
  _ = cloud.next_grains(tenth)
  cloud.change(Settings { ..cloud.settings(), duration: none })
  cloud
}

test "a glide that ends just as the duration is lifted begins no burst" {
  rate = each(1000, 48_000)
  var cloud = lifted_after_glide(Settings { ..even(), sample_rate: rate }, seconds: 0.1)
  expect cloud.is_finished() and starts_until(edit cloud, rate).is_empty() and cloud.started() == 1
}

test "a glide that was never heard doesn't change an irregular cloud's later rhythm" {
  var cloud =
    lifted_after_glide(Settings { ..even(), irregularity: Curve.constant(1.0) }, each(0.099, 0.1))
  expect starts_until(edit cloud, 400).is_empty()
  set_density(edit cloud, 10.0)
  expect starts_until(edit cloud, 700) == [473, 528, 582]
}

test "a glide that's still under way as the duration is lifted does begin a burst" {
  var cloud = lifted_after_glide(even(), seconds: each(0.1001, 0.101))
  expect starts_until(edit cloud, 1000) == [300]
}

test "a release that's taken back on the same frame makes no rest" {
  var cloud = cloud_of(even())
  _ = cloud.next_grains(250)
  cloud.release()
  cloud.change(even())
  expect starts_until(edit cloud, 500) == [300, 400]
}

test "a duration that's already past ends the cloud at the change, and not before" {
  (wait, starts) = each((0, [300, 400]), (1, [251, 351]))
  var cloud = cloud_of(even())
  _ = cloud.next_grains(250)
  cloud.change(even(duration: 0.1))
  expect cloud.next_grains(wait).is_empty()
  cloud.change(even())
  expect starts_until(edit cloud, 450) == starts[..]
}

test "a release leaves no grain on its frame, at any rate and however late" (seed: Int) {
  var rng = random.new(seed)
  rate = pick([44_100, 768_000, 1000 + rng.below(767_000)], edit rng)
  frame = 5 + rng.below(pick([1, 86_400, 999_999_999], edit rng) * rate)

  // A grain is due on every frame, from just before the release.
  begins = F64(frame - 5) / F64(rate)
  density = Curve.through([(begins, 0.0), (begins, F64(rate))])
  var cloud = cloud_of(Settings { ..even(), density, sample_rate: rate })
  expect starts_until(edit cloud, frame).last() == frame - 1
  cloud.release()
  expect cloud.next_grains(10).is_empty() and cloud.skipped() == 0
}

test "after 10^9 seconds, a release does nothing, and no change wakes a cloud" {
  var cloud = cloud_of(even(density: 0.0))
  _ = cloud.next_grains(each(1_000_000_000_000, 1 << 55))
  cloud.release()
  expect cloud.settings().duration is none
  for density in [10.0, 20.0] {
    set_density(edit cloud, density)
    expect cloud.is_finished() and cloud.next_grains(1000).is_empty()
  }
}

test "a refusal says what was wrong, and leaves the cloud as it was" {
  var cloud = cloud_of(even()), left_alone = cloud_of(even())
  expect bits(cloud.next_block(250)) == bits(left_alone.next_block(250))

  quieter = Settings { ..even(), gain: Curve.constant(0.5) }
  expect cloud.change(Settings {
    ..quieter,
    pitch: Curve.constant(49.0),
  }) fails CloudError.out_of_range(:pitch, _)

  expect cloud.change(Settings { ..quieter, seed: 2 }) fails ChangeError.different_seed
  expect cloud.change(Settings {
    ..quieter,
    avoid_silence_below: -50.0,
  }) fails ChangeError.different(:avoid_silence_below)

  expect cloud.change(Settings { ..quieter, sample_rate: 2000 }) fails ChangeError.different(
    :sample_rate
  )

  expect cloud.glide(:pan, to: 2.0, seconds: 1.0) fails CloudError.out_of_range(:pan, _)
  expect cloud.glide(:pan, to: F64.nan(), seconds: 1.0) fails CloudError.out_of_range(:pan, _)
  expect cloud.glide(:gain, to: 0.5, seconds: -1.0) fails ChangeError.bad_glide_time(_)
  expect cloud.glide(:voice_limit, to: 2.0, seconds: 1.0) fails ChangeError.not_a_curve(
    :voice_limit
  )

  var lister = copy cloud
  expect lister.next_grains(100).map(grain => (grain.start, grain.gain)) == [(300, 1.0)]
  expect cloud.settings() == even()
  expect bits(cloud.next_block(1000)) == bits(left_alone.next_block(1000))
}

// Makes a change that has to be refused, and returns the text of its failure.
fn refusal_of(change: fn() fails CloudError | ChangeError) -> Text {
  change() catch e { return "{e}" }
  panic("the change was accepted")
}

test "a refusal has a text for people, which names a value that's out of range first" {
  var cloud = cloud_of(even())
  _ = cloud.next_grains(250)
  expect refusal_of(() => cloud.change(Settings { ..even(), seed: 2, pitch: Curve.constant(49.0) }))
    == "pitch has to be from -48 to 48, and can't be 49"
  expect refusal_of(() => cloud.change(Settings { ..even(), seed: 2 }))
    == "a cloud's seed can't be changed"
  expect refusal_of(() => cloud.glide(:duration, to: 1.0, seconds: 1.0))
    == "duration isn't a curve, so it can't glide"
  expect refusal_of(() => cloud.glide(:gain, to: 0.5, seconds: -1.0))
    == "a glide can't take -1 seconds: it has to end from now to 1000000000 seconds"
}

test "changing a copy leaves the original alone" {
  var original = cloud_of(even())
  _ = original.next_grains(250)
  var changed = copy original
  set_density(edit changed, 50.0)
  expect starts_until(edit changed, 301) == [260, 280, 300]
  expect original.settings() == even() and starts_until(edit original, 500) == [300, 400]
}

test "a density that's changed before every frame keeps time" {
  var cloud = cloud_of(even()), starts = List<Int>()
  for frame in 0..300_000 {
    set_density(edit cloud, if frame % 2 == 0 { 10.0 } else { 30.0 })
    starts.append(starts_until(edit cloud, frame + 1))
  }

  expect starts == List.filled_by(6000, i => 50 * i)
}

test "handing a cloud its own settings before every frame changes no bit" {
  half = Curve.constant(0.5)
  var cloud = cloud_of(Settings {
    seed: 1,
    density: Curve.constant(200.0),
    length_spread: half,
    position_spread: half,
    pitch_spread: half,
    pan_spread: half,
    gain_spread: half,
  })

  var left_alone = copy cloud, samples = List<F32>()
  for _ in 0..5000 {
    cloud.change(cloud.settings())
    samples.append(cloud.next_block(1))
  }

  expect bits(samples) == bits(left_alone.next_block(5000))
}
