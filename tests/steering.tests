// Tests that grains keep away from what the user asked to avoid.

import grains { Cloud, Curve, Recording, Settings }

const hits = [203, 917, 1500]
const ring = 300

// Three hits, each of which rings on and then stops dead.
fn drum() -> Recording {
  samples = List.filled_by(2000, frame => {
    hit = hits.first_where(hit => hit <= frame < hit + ring) else return F32(0.0)
    F32((-F64(frame - hit) / 100.0).exp())
  })

  Recording.mono(samples, 1000)
}

fn roaming(seed: Int, length: F64) -> Settings {
  Settings {
    seed,
    density: Curve.constant(100.0),
    length: Curve.constant(length),
    position: Curve.through([(0.0, 0.0), (1.0, 1.0)]),
    position_spread: Curve.constant(0.05),
    pitch_spread: Curve.constant(12.0),
    duration: 1.0,
  }
}

test "steered grains only play the ringing, of every hit" (seed: Int, is_long: Bool) {
  settings = roaming(seed, if is_long { 5.0 } else { 0.05 })
  var cloud =
    Cloud(drum(), Settings { ..settings, avoid_silence_below: -50.0, avoid_attacks_above: 9.0 })
  listed = cloud.next_grains(1000)
  for grain in listed {
    // A sound's end is found to the nearest 10 ms.
    expect hits.any(hit => hit + 10 <= grain.first_read() and grain.last_read() < hit + ring + 10)
  }

  expect hits.all(hit => listed.any(grain => hit < grain.source < hit + ring))
  expect cloud.shortened() == if is_long { listed.size } else { 0 }
}

test "without steering, grains play the silence and the hits too" {
  var cloud = Cloud(drum(), roaming(1, 0.05))
  listed = cloud.next_grains(1000)
  expect listed.any(grain => 600 < grain.first_read() and grain.last_read() < 900)
  expect listed.any(grain => hits.any(hit => grain.first_read() < hit < grain.last_read()))
}

test "a cloud is refused if steering leaves nothing to play" {
  expect Cloud(drum(), Settings { seed: 0, avoid_silence_below: 0.0 }) fails :nothing_to_play
}
