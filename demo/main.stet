// Grows twelve seconds of rain, a crowd or a drone from a brief recording, and saves it as a WAV
// file.

import cli
import grains { Cloud, Curve, Recording, Settings }
import io
import math { tau }
import ./wav

const seconds = 12.0

// Grows a texture from a brief recording.
data Options {
  texture: Texture,  // what to grow
  out: cli.File,     // the WAV file to write
  from: cli.File?,   // a 16-bit WAV file to use in place of the built-in chimes
  seed: Int = 1,
}

type Texture = rain | crowd | drone

Options is cli.Cli { texture as "--texture", out as "OUT" }

// Scattered drops build to a downpour that runs out of voices, and then die away.
fn rain(seed: Int) -> Settings {
  Settings {
    seed,
    density: Curve.through([(0.0, 4.0), (3.0, 40.0), (6.0, 900.0), (9.0, 40.0), (seconds, 0.0)]),
    length: Curve.constant(0.025),
    length_spread: Curve.constant(0.6),
    position_spread: Curve.constant(0.5),
    pitch: Curve.constant(14.0),
    pitch_spread: Curve.constant(16.0),
    pan_spread: Curve.constant(1.0),
    gain_spread: Curve.constant(0.9),
    fade_in: Curve.constant(0.03),
    fade_out: Curve.constant(0.97),
    avoid_silence_below: -40.0,
    voice_limit: 24,
  }
}

// Snippets about as long as syllables, from many voices, gather and leave.
fn crowd(seed: Int) -> Settings {
  Settings {
    seed,
    density: Curve.through([(0.0, 3.0), (5.0, 60.0), (9.0, 60.0), (seconds, 0.0)]),
    length: Curve.constant(0.25),
    length_spread: Curve.constant(0.5),
    position_spread: Curve.constant(0.5),
    pitch: Curve.constant(-3.0),
    pitch_spread: Curve.constant(4.0),
    pan_spread: Curve.constant(0.9),
    gain_spread: Curve.constant(0.6),
    avoid_silence_below: -40.0,
  }
}

// Long, slightly detuned grains drift through the recording, and drop by an octave halfway.
fn drone(seed: Int) -> Settings {
  Settings {
    seed,
    density: Curve.constant(120.0),
    length: Curve.constant(0.3),
    position: Curve.through([(0.0, 0.0), (seconds, 0.8)]),
    position_spread: Curve.constant(0.25),
    pitch: Curve.through([(6.0, 0.0), (6.0, -12.0)]),
    pitch_spread: Curve.constant(0.08),
    pan_spread: Curve.constant(1.0),
    gain: Curve.through([(0.0, 0.0), (2.0, 1.0), (9.0, 1.0), (seconds, 0.0)]),
    avoid_silence_below: -30.0,
    avoid_attacks_above: 9.0,
    duration: seconds,
  }
}

// Three struck notes, with a gap after each.
fn chimes() -> Recording {
  rate = 44_100
  var samples = List<F32>()
  for hertz in [440.0, 554.37, 659.26] {
    for frame in 0..rate * 7 / 10 {
      time = F64(frame) / F64(rate)
      tone = [1.0, 2.0, 3.01, 4.2].sum(partial => {
        (tau * hertz * partial * time).sin() * (-2.0 * partial * time).exp() / partial
      })

      samples.push(F32(0.4 * tone * ((0.6 - time) * 10.0).clamp(0.0, 1.0)))
    }
  }

  Recording.mono(samples, rate)
}

fn main() -> u8 {
  options = cli.read<Options>("demo") catch e { return cli.report(e) }
  recording = if options.from is some(file) { wav.decode(io.read(file.path())) } else { chimes() }
  var cloud = Cloud(recording, match options.texture {
    :rain => rain(options.seed)
    :crowd => crowd(options.seed)
    :drone => drone(options.seed)
  })

  var samples = List<F32>()
  while not cloud.is_finished() { samples.append(cloud.next_block(1024)) }

  // Overlapping grains can add up to more than full scale, so set the level before saving.
  peak = samples.map(sample => sample.abs()).max() else 0.0
  if peak > 0.0 {
    for edit sample in samples { sample *= 0.9 / peak }
  }

  io.save(options.out.path(), wav.encode(samples, cloud.sample_rate()))
  Console.print(
    "{cloud.started()} grains, {cloud.skipped()} skipped, {cloud.shortened()} shortened"
  )
  0
}
