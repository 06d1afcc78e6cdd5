// Tests what's random about a cloud, and what the seed fixes.

import grains { Cloud, Curve, Grain, Settings }
import ./helpers { level, steps }

const rate = 8000

// Everything that can vary does. The pan's spread reaches past the right speaker.
fn scattered(seed: Int, seconds: Size) -> List<Grain> {
  var cloud = Cloud(level(frames: rate, rate: rate), Settings {
    seed,
    density: Curve.constant(10.0),
    length_spread: Curve.constant(0.5),
    position_spread: Curve.constant(0.25),
    pitch_spread: Curve.constant(12.0),
    pan: Curve.constant(0.75),
    pan_spread: Curve.constant(0.5),
    gain_spread: Curve.constant(0.25),
  })

  cloud.next_grains(seconds * rate)
}

// Returns where each random thing about a grain fell in its range, from 0 to 1.
fn draws(previous: Grain, grain: Grain) -> [F64; 6] {
  [
    (-F64(grain.start - previous.start) / 800.0).exp(),
    F64(grain.length - 400) / 800.0,
    F64((grain.first_read() + grain.last_read() + 1) / 2 - 2000) / 4000.0,
    (grain.speed().log2() + 1.0) / 2.0,
    (grain.pan - 0.25) / 0.75,
    (grain.gain - 0.75) / 0.5,
  ]
}

fn all_draws(listed: [Grain]) -> List<[F64; 6]> {
  List.filled_by(listed.size - 1, i => draws(listed[i], listed[i + 1]))
}

test "every value in a spread is equally likely, whatever the grain's other values are" {
  drawn = all_draws(scattered(1, 800))
  for a in 0..6 {
    for b in 0..a {
      // This divides each of the two ranges into quarters.
      var counts = [0; 16]
      for values in drawn {
        counts[
          4 * (4.0 * values[a]).to_int_clamped(0, 3) + (4.0 * values[b]).to_int_clamped(0, 3)
        ] += 1
      }

      expect counts.all(count => 420 < count < 580)
    }
  }
}

test "another seed changes the timing and every spread" {
  ours = all_draws(scattered(1, 20))
  theirs = all_draws(scattered(each(0, 2, -1, 1 + (1 << 32)), 20))
  for kind in 0..6 {
    var alike = 0
    for i in 0..100 { alike += Int(ours[i][kind].is_near(theirs[i][kind], 0.01)) }
    expect alike < 10
  }
}

// Users keep a seed to get a sound back, so a change that fails this changes their work.
test "a seed gives the cloud that it always has" {
  listed = scattered(7, 1).first_items(4)
  expect listed.map(grain => (grain.start, grain.length, grain.source, grain.step)) == [
    (965, 980, 3752, 18_568_711),
    (1913, 1096, 5229, 19_432_546),
    (3385, 847, 3212, 17_869_200),
    (3931, 864, 4779, 30_854_192),
  ]

  expect listed.map(grain => (grain.gain, grain.pan)) == [
    (1.015132942353824, 0.405619749558527),
    (0.9892352947644252, 0.8329794966067989),
    (0.8300966464150581, 0.9480965695985593),
    (1.1825388719188654, 0.9810237166438976),
  ]
}

test "a seed gives the live, wide and steered cloud that it always has" {
  recording = steps([(0.5, 300), (0.0, 400), (0.5, 300)])
  var cloud = Cloud(recording, Settings {
    seed: 7,
    irregularity: Curve.constant(1.0),
    density: Curve.constant(20.0),
    position_spread: Curve.constant(1.0),
    pitch_spread: Curve.constant(12.0),
    length_spread: Curve.constant(0.5),
    width: Curve.constant(0.02),
    voice_limit: 2,
    avoid_silence_below: -50.0,
  })

  var listed = cloud.next_grains(200)
  cloud.glide(:density, to: 40.0, seconds: 0.2)
  listed.append(cloud.next_grains(100))
  cloud.release()
  listed.append(cloud.next_grains(100))
  cloud.change(Settings { ..cloud.settings(), duration: none })
  listed.append(cloud.next_grains(150))

  expect (cloud.started(), cloud.skipped()) == (6, 5)
  expect listed.all(grain => grain.offset == 20)
  expect listed.map(grain => (grain.start, grain.length, grain.source)) == [
    (60, 122, 722),
    (120, 137, 812),
    (211, 105, 139),
    (289, 116, 60),
    (472, 121, 69),
    (497, 108, 29),
  ]
}
