// Tests drawn performances: clouds that are changed, glided and released many times.

import grains { Cloud, Curve, Grain, Recording, Setting, Settings }
import random
import ./helpers { bits, level, pick, unlimited }

// Performances last this many frames.
const frames = 600

// Draws slopes, jumps and rests, with points on frames and between them, from just before `now`.
fn draw_curve(low: F64, high: F64, now: Int, rate: Int, edit rng: random.Rng) -> Curve {
  var frame = F64(max(now - 20, 0))
  Curve.through(List.filled_by(1 + rng.below(8), _ => {
    frame += pick([0.0, 0.0, 20.0, 0.6 * rng.float(), 40.0 * rng.float()], edit rng)
    (frame / F64(rate), low + (high - low) * pick([0.0, rng.float(), rng.float()], edit rng))
  }))
}

// From a grain in a hundred frames to several in each.
fn draw_top_density(rate: Int, edit rng: random.Rng) -> F64 {
  min(pick([0.02, 0.2, 5.0], edit rng) * F64(rate), 1e6)
}

fn draw_settings(take settings: Settings, now: Int, rate: Int, edit rng: random.Rng) -> Settings {
  if rng.chance(0.5) {
    settings.density = draw_curve(0.0, draw_top_density(rate, edit rng), now, rate, edit rng)
  }

  if rng.chance(0.3) {
    settings.irregularity = draw_curve(0.0, 1.0, now, rate, edit rng)
  }

  if rng.chance(0.3) { settings.gain = draw_curve(0.0, 2.0, now, rate, edit rng) }
  if rng.chance(0.3) {
    settings.length = draw_curve(0.0, 60.0 / F64(rate), now, rate, edit rng)
  }

  // The widest fit nowhere in the recording, except at the lowest sample rate.
  if rng.chance(0.3) {
    settings.width = draw_curve(0.0, min(250.0 / F64(rate), 0.1), now, rate, edit rng)
  }

  if rng.chance(0.3) { settings.voice_limit = pick([1, 3, 8, 1000], edit rng) }
  if rng.chance(0.6) {
    end = max(now + pick([-30, 0, 1, 2, 30], edit rng), 0)
    settings.duration = if rng.chance(0.7) { none } else { F64(end) / F64(rate) }
  }

  settings
}

fn change_somehow(edit cloud: Cloud, edit rng: random.Rng) {
  rate = cloud.sample_rate()
  seconds = pick([0.0, 0.3, 50.0 * rng.float()], edit rng) / F64(rate)
  match rng.below(8) {
    0 => cloud.release()
    1 => cloud.glide(:density, to: 0.0, seconds)
    2 => cloud.glide(:density, to: draw_top_density(rate, edit rng) * rng.float(), seconds)
    3 => cloud.glide(pick([Setting.irregularity, :gain], edit rng), to: rng.float(), seconds)
    else => cloud.change(draw_settings(cloud.settings(), cloud.now, rate, edit rng))
  }
}

// The settings that a cloud was left with on a frame, and has until the next part's.
data Part { from: Int, to: Int, settings: Settings }

data Performance { recording: Recording, parts: List<Part>, grains: List<Grain>, skipped: Int }

// Plays a cloud with up to three changes at a time.
fn perform(seed: Int) -> Performance {
  var rng = random.new(seed)
  rate = pick([1000, 44_100, 768_000], edit rng)
  recording = Recording.mono(List.filled_by(200, _ => F32(rng.float() - 0.5)), rate)
  spread = Curve.constant(0.5)
  first = Settings {
    seed,
    length: Curve.constant(20.0 / F64(rate)),
    pan_spread: spread,
    position_spread: spread,
  }

  var cloud = Cloud(recording, draw_settings(first, 0, rate, edit rng))
  var parts = List<Part>(), grains = List<Grain>()
  while cloud.now < frames {
    for _ in 0..rng.below(4) { change_somehow(edit cloud, edit rng) }
    size = min(pick([1, 1, 2, 20, 1 + rng.below(100)], edit rng), frames - cloud.now)
    parts.push(Part { from: cloud.now, to: cloud.now + size, settings: cloud.settings() })
    grains.append(cloud.next_grains(size))
  }

  Performance { recording, parts, grains, skipped: cloud.skipped() }
}

// Returns a curve that follows `before` up to a time, and `after` from then on.
fn joined(before: Curve, time: F64, after: Curve) -> Curve {
  reached = before.points.first_where(point => point.time == time)?.value else before.at(time)
  Curve.through(
    before.points.filter(point => point.time < time).map(point => (point.time, point.value))
      + [(time, reached), (time, after.at(time))]
      + after.points.filter(point => point.time > time).map(point => (point.time, point.value))
  )
}

// Draws a performance's curves in advance, with no voice limit. Where its duration was over, the
// density is zero, from the first moment at which a grain would have begun too late.
fn in_advance(parts: [Part], rate: Int) -> Settings {
  var whole = Settings { ..parts[0].settings, voice_limit: unlimited, duration: none }
  for Part { from, to, settings } in parts {
    time = F64(from) / F64(rate)
    whole.density = joined(whole.density, time, settings.density)
    whole.irregularity = joined(whole.irregularity, time, settings.irregularity)
    whole.gain = joined(whole.gain, time, settings.gain)
    whole.length = joined(whole.length, time, settings.length)
    whole.width = joined(whole.width, time, settings.width)

    end = max(((settings.duration else 1e9) * F64(rate)).round(), F64(from))
    if end < F64(to) {
      whole.density = joined(whole.density, max(end - 0.5, 0.0) / F64(rate), Curve.constant(0.0))
    }
  }

  whole
}

test "changes give the grains of curves drawn in advance, less those that find no voice" (
  seed: Int,
) {
  Performance { recording, parts, grains, skipped } = perform(seed)
  var planned = Cloud(recording, in_advance(parts, recording.sample_rate))
  var expected = List<Grain>()
  for part in parts {
    for next in planned.next_grains(part.to - part.from) {
      if expected.count(grain => grain.end() > next.start) < part.settings.voice_limit {
        expected.push(next)
      }
    }
  }

  expect grains.map(grain => grain.start) == expected.map(grain => grain.start)
  expect skipped == planned.started() - expected.size
  for at, grain in grains {
    expect grain.gain.is_near(expected[at].gain, 1e-9)
    expect grain == Grain { ..expected[at], gain: grain.gain }
  }
}

test "only the outcome of a frame's changes counts, and on frame 0 it makes the cloud" (seed: Int) {
  Performance { recording, parts, grains, skipped } = perform(seed)
  var cloud = Cloud(recording, parts[0].settings), listed = List<Grain>()
  for part in parts {
    cloud.change(part.settings)
    listed.append(cloud.next_grains(part.to - part.from))
  }

  expect listed == grains and cloud.skipped() == skipped
}

test "neither the blocks between changes nor changes that are taken back alter a bit" (seed: Int) {
  Performance { recording, parts, grains, skipped } = perform(seed)
  var rng = random.stream(seed, 1), whole = Cloud(recording, parts[0].settings)
  var divided = copy whole
  for part in parts {
    whole.change(part.settings)
    expected = whole.next_block(part.to - part.from)
    while divided.now < part.to {
      if rng.chance(0.5) { change_somehow(edit divided, edit rng) }
      divided.change(part.settings)
      (from, size) = (divided.now, min(rng.below(12), part.to - divided.now))
      if rng.chance(0.5) {
        expect bits(divided.next_block(size))
          == bits(expected[2 * (from - part.from)..][..2 * size])
      } else {
        expect divided.next_grains(size)
          == grains.filter(grain => from <= grain.start < from + size)
      }
    }

    expect divided.is_finished() == whole.is_finished()
  }

  expect [whole, divided].all(
    cloud => cloud.started() == grains.size and cloud.skipped() == skipped
  )
}

test "a change leaves the sound alone until the first grain that follows it" (seed: Int) {
  Performance { recording, parts, .. } = perform(seed)
  var cloud = Cloud(recording, parts[0].settings)
  for part in parts {
    var released = copy cloud
    released.release()
    cloud.change(part.settings)

    var lister = copy cloud, mixer = copy cloud
    quiet = (lister.next_grains(70).first()?.start else cloud.now + 70) - cloud.now
    expect bits(mixer.next_block(quiet)) == bits(released.next_block(quiet))
    _ = cloud.next_grains(part.to - part.from)
  }
}

// Plays a part of a rest. Its end in seconds is a sum, and may be either side of its frame's own
// time.
fn rest_somehow(edit cloud: Cloud, edit rng: random.Rng) {
  (rate, size) = (cloud.sample_rate(), 1 + rng.below(300))
  seconds = F64(size) / F64(rate)
  end = F64(cloud.now) / F64(rate) + seconds
  top = draw_top_density(rate, edit rng)
  if rng.chance(0.5) {
    // The density is zero until the end, where it jumps or begins to swell.
    density = Curve.through([(end, 0.0), (end + pick([0.0, 1.0], edit rng), top)])
    cloud.change(Settings { ..cloud.settings(), density, duration: none })
    expect cloud.next_grains(size).is_empty()
    return
  }

  // The duration is over while the density jumps or glides to zero, and is then lifted.
  density = Curve.through([(end, top), (end, 0.0)])
  cloud.change(Settings { ..cloud.settings(), density, duration: 0.0 })
  if rng.chance(0.5) { cloud.glide(:density, to: 0.0, seconds) }
  expect cloud.next_grains(size).is_empty()
  cloud.change(Settings { ..cloud.settings(), duration: none })
  expect cloud.next_grains(rng.below(3)).is_empty()
}

test "a rest has no grain and leaves no trace, however durations and densities make it up" (
  seed: Int,
) {
  var rng = random.new(seed)
  rate = pick([1000, 44_100, 768_000], edit rng)
  settings = Settings {
    seed,
    density: Curve.constant(0.1 * F64(rate)),
    irregularity: Curve.constant(each(0.0, 1.0)),
    length: Curve.constant(0.0),
  }

  var cloud =
    Cloud(level(frames: 200, rate: rate), Settings { ..settings, density: Curve.constant(0.0) })
  _ = cloud.next_grains(rng.below(pick([1, 3600, 86_400], edit rng) * rate))
  cloud.change(settings)
  _ = cloud.next_grains(1 + rng.below(100))
  cloud.release()
  _ = cloud.next_grains(1)

  var left_alone = copy cloud
  for _ in 0..10 { rest_somehow(edit cloud, edit rng) }
  _ = left_alone.next_grains(cloud.now - left_alone.now)
  cloud.change(settings)
  left_alone.change(settings)
  expect cloud.next_grains(100) == left_alone.next_grains(100)
  expect (cloud.started(), cloud.skipped()) == (left_alone.started(), left_alone.skipped())
}
