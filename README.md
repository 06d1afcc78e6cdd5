# grains
A Stet package that scatters short faded snippets of a recording, called grains, into an evolving
stereo texture, such as rain, a crowd or a drone. You give it samples, a seed and some curves, and it
gives you the list of grains or blocks of sound. It does no input or output of its own.

Add it to a program with `stet add PATH/TO/THIS/FOLDER sound/grains`, and then:

```stet
import sound/grains { Cloud, Curve, Recording, Settings }

fn main() {
  // Use your own samples here. Recording.stereo takes interleaved ones.
  samples = List.filled_by(48_000, i => F32(0.5 * (F64(i) / 20.0).sin()))
  recording = Recording.mono(samples, 48_000)

  var cloud = Cloud(recording, Settings {
    seed: 7,
    density: Curve.through([(0.0, 5.0), (4.0, 300.0)]),  // (seconds, grains per second)
    length: Curve.constant(0.08),
    position: Curve.through([(0.0, 0.0), (5.0, 1.0)]),
    pitch_spread: Curve.constant(7.0),
    pan_spread: Curve.constant(1.0),
    gain: Curve.constant(0.2),
    avoid_silence_below: -50.0,
    voice_limit: 24,
    duration: 5.0,  // Without this, the cloud would never finish.
  })

  // Listing moves a cloud on, just as mixing does, so list a copy.
  var preview = copy cloud
  for grain in preview.next_grains(24_000) {
    Console.print("frame {grain.start} plays from {grain.source} at {grain.speed().to_fixed(2)}x")
  }

  var output = List<F32>()  // left, right, left, right
  while not cloud.is_finished() { output.append(cloud.next_block(512)) }
  Console.print("{output.size / 2} frames, {cloud.started()} grains, {cloud.skipped()} skipped")
}
```

To hear it, build the demo, which writes a WAV file. The textures are `rain`, `crowd` and `drone`,
and `--from FILE.wav` grows them from your own 16-bit recording in place of its chimes.

    stet build demo/main.stet -o tmp/demo
    tmp/demo --texture rain tmp/rain.wav

## A cloud
A frame is one moment of sound: a left and a right sample in the output.

| Call | What it does |
|-|-|
| `Cloud(recording, settings)` | Makes a cloud at frame 0. It fails if a setting is out of range, or if steering leaves nothing to play. |
| `next_block(frames)` | Returns the next frames, as interleaved samples. |
| `fill(edit block)` | Writes them into your own buffer, whose size has to be even. |
| `next_grains(frames)` | Moves on without mixing, and returns the grains that begin. It's also how to seek forward. |
| `started()`, `skipped()`, `shortened()` | Count the grains so far. |
| `is_finished()` | Says whether nothing more will sound, unless you change the cloud. |
| `now`, `sample_rate()` | The output's next frame, and its rate. |

The output isn't clipped or normalized, so turn `gain` down for a dense cloud. Pitch is changed by
cubic interpolation with no filter, so a bright recording aliases if it's raised a long way, or if
the output's sample rate is well below its own.

Quiet sound mixes as fast as loud sound. For that, a recording's sample that's under 10^-15 in size
counts as zero. So does a grain's gain on a side where, once it's panned, it's under 10^-18.

## Playing live
Between any two blocks, you can change a cloud without cutting off the grains that are sounding.

```stet
import sound/grains { Cloud, Curve, Recording, Settings }

fn main() {
  samples = List.filled_by(48_000, i => F32(0.5 * (F64(i) / 20.0).sin()))
  var cloud =
    Cloud(Recording.mono(samples, 48_000), Settings { seed: 7, gain: Curve.constant(0.1) })

  var block = [F32(0.0); 960]  // 10 ms
  while not cloud.is_finished() {
    // In a game or an instrument, these would follow the player.
    match cloud.now / 480 {
      100 => cloud.glide(:density, to: 300.0, seconds: 2.0)
      400 => cloud.change(Settings {
        ..cloud.settings(),
        pitch: Curve.constant(-12.0),
        voice_limit: 16,
      })
      600 => cloud.release()
      else => {}
    }

    cloud.fill(edit block)  // Send this to the speakers.
  }

  Console.print("{cloud.now} frames, {cloud.started()} grains, {cloud.skipped()} skipped")
}
```

| Call | What it does |
|-|-|
| `settings()` | Returns the settings in force, with any glides and release. |
| `change(settings)` | Changes any of the curves, the voice limit and the duration, together. Times still count from the cloud's start. |
| `glide(setting, to, seconds)` | Takes one curve in a straight line from its value now to another, where it stays. Zero seconds is a jump. |
| `release()` | Makes the duration end now, unless it has ended already. |

- A change applies from the next frame to be played. Grains that have begun keep their values and
  play to their end, and the counts go on. A change can wake a cloud that's finished.
- You get the grains of curves that jump from old to new at that frame's time, apart from rounding.
  So the gap under way goes on at the new density, and a new irregularity waits for the next gap.
- Of several changes on one frame, only the outcome counts. On frame 0, you get the cloud that those
  settings would have made.
- If you lower the voice limit below the number sounding, they all play on. New grains are skipped
  until fewer than the limit are sounding.
- If frames have gone by since the duration ended, a later one, or none, starts the rhythm afresh.
  If the density is zero from that frame on, the rest goes on until it rises. A glide that ran its
  course while the duration was over begins no burst.

A change that's refused leaves the cloud as it was. A value that's out of range fails with a
`CloudError`, as it does for a new cloud. A different seed, steering or output sample rate fails with
a `ChangeError`. So does a glide of something that isn't a curve, or one whose time is negative, isn't
a number or ends after 10^9 seconds.

A change takes about a microsecond, plus time in proportion to the points in the settings' curves,
and it allocates memory. Neither its cost nor the cloud's size grows with the changes made or the time
played. test/change_speed.stet makes two changes before every block for an hour.

## Settings
Only `seed` is required. Each of these is a `Curve`, which joins `(seconds, value)` points with
straight lines and is level outside them. A grain takes its values as it begins, and keeps them.

| Curve | Meaning | Range | Default |
|-|-|-|-|
| `density` | Grains per second | 0 to 1,000,000 | 20 |
| `irregularity` | 0 is evenly spaced, and 1 is like rain | 0 to 1 | 1 |
| `length` | Seconds | 0 to 600 | 0.1 |
| `position` | Where the middle of a grain's left side is in the recording | 0 to 1 | 0.5 |
| `pitch` | Semitones | -48 to 48 | 0 |
| `pan` | Left to right | -1 to 1 | 0 |
| `gain` | What samples are multiplied by | 0 to 1,000 | 1 |
| `fade_in`, `fade_out` | Fractions of the grain | 0.001 to 1 | 0.5 |
| `width` | Seconds of the recording by which a grain's right side is ahead of its left | 0 to 0.1 | 0 |
| `length_spread`, `gain_spread` | Random variation each way, as a fraction of the value | 0 to 1 | 0 |
| `position_spread`, `pitch_spread`, `pan_spread` | Random variation each way, in the value's units | 0 to 1, 48 and 2 | 0 |

| Number | Meaning | Default |
|-|-|-|
| `voice_limit` | The most grains that sound at once. One more is skipped and counted. | 64 |
| `avoid_silence_below` | Avoids any 10 ms that's quieter than this many dB of full scale. Try -50. | off |
| `avoid_attacks_above` | Avoids any 10 ms that's this many dB above the 30 ms before it, and the 10 ms after. Try 9. | off |
| `duration` | Seconds after which no grain begins. Those that are sounding play to their end. | none |
| `sample_rate` | The output's, from 1,000 to 768,000, as a recording's is | the recording's |

A grain begins on the frame nearest to when it's due, and on the later one if it's halfway, apart from
rounding. Its length is rounded down to a whole frame, unless it's whole apart from rounding, and is
at least 3 frames unless it's shortened. So an even cloud with a steady density and a steady length of
at least 3 frames skips no grain, so long as density times length is no more than the voice limit.

A rest is more than a microsecond in which the density is zero. The rhythm starts afresh after one,
just as when a cloud begins. An even cloud has a grain as soon as its density rises above zero, and an
irregular one waits a newly drawn gap, by its irregularity there. Grains that are sounding play on
through a rest. If the density only touches zero, the gap under way goes on.

Steering judges every 10 ms that lies wholly in the recording, whichever frame it begins on, by its
mean square over all channels. Grains read no frame of what's avoided, and may read any other run of
at least four frames.
- 10 ms is a hundredth of the recording's sample rate in frames, rounded down, and 30 ms is three
  times that. A recording that's shorter than 10 ms is judged whole.
- Near the start, 10 ms is compared with as much as there is before it. A recording that begins with
  sound begins with an attack. Nothing under -60 dB is an attack.

`position_spread` is counted from the nearest place where a grain fits, so it keeps its width at an
end of the recording and beside what's avoided. Take the distance from the grain's position to that
place, which is zero if it fits where it was aimed. The grain may come from every place that fits and
is within that distance plus the spread of its position, on either side, and all are equally likely.
If it fits nowhere, it's shortened before it begins, and its `is_shortened` is true.

`width` makes a cloud surround the listener, even from a mono recording. Try 0.02. It's rounded to the
recording's nearest frame, whatever the pitch and the output's sample rate, and a grain's `offset`
gives it in those frames. The two sides share everything else, and in a stereo recording each still
plays its own channel.
- The left side reads from `first_read()`, and the right side up to `last_read()`.
- A wide grain fits where both sides are in the recording and clear of what's avoided, which may lie
  between them. So it may be moved where a narrow one wouldn't be.
- If it fits nowhere at its whole length and whole width, the width gives way. The grain has just the
  place and the length that it would have at a width of 0, and its `offset` is the largest that fits
  from there, up to the width. So width never changes a grain's length, or which grains are skipped.

On one server core, bench/main.stet mixes a minute of about 245 voices at 48 kHz in 1 second from a
mono recording, and 1.6 from a stereo one. A wide grain costs as much to mix as a stereo one. Steering
an hour of 48 kHz stereo takes under 2 seconds when the cloud is made, as test/steering_speed.stet shows.
Placing each grain takes time in proportion to the clear stretches that steering left, about 0.3 ms
with 115,000 of them, so a long steered recording may not play densely in real time. Placing a wide
grain takes about 1.5 ms there, and allocates memory.

## What's proved
These hold for every call that returns. They leave out three jobs, which are only tested:
- Deciding whether and when each grain is due. A cloud with no grains would pass every proof.
- Reading a grain's values, such as its width and its fades, from your curves.
- Shaping a grain's sound between its first and last frames. A fade that dropped to silence halfway
  would pass too.

**What goes in**
- A recording holds just the samples that you gave it, with zero for those under 10^-15 in size, and a
  curve just its points. A cloud keeps the recording, the seed and every setting, and depends on nothing
  else but your changes.
- A recording, or a curve from `Curve.through`, is refused exactly when it's invalid. A cloud is
  refused exactly when a setting is out of range, as a `Curve.constant` of NaN is, or when steering
  leaves no run of four frames.

**Grains**

Frames are *clear* if they're in the recording, and aren't silence or an attack that you asked to avoid.
- Both sides of a grain read only clear frames, even to interpolate. Its sound depends on no frame
  outside `first_read()` to `last_read()`, nor on any in a gap between its two sides.
- No grain begins after the `duration` in force.
- No more grains sound at once than the voice limit, or than were sounding at the last change if
  that's more. A grain is skipped and counted exactly when it's due and no voice is free.
- A grain's `offset` is its width, to the recording's nearest frame, so long as both sides fit somewhere
  at its whole length. Otherwise it's the largest that fits from the grain's place, up to the width.
- Whatever its width, a grain is shortened exactly when no run of clear frames has room for one side.
  `shortened()` counts just those that began. How much length it keeps is only tested.
- A grain's `fade_in` and `fade_out` are the fractions that you asked for, of the length that it
  really has, even if it's shortened. They're rounded to the nearest frame, and are at least one.
- A place is always found for a grain. If it fits somewhere at its whole length and width, its place is
  no more than the spread further from its position than the nearest such place. Turning the position
  and the spread into frames, and that the grain then reads from that place, are only tested.
- The range of places that's worked out for a spread holds every such place, and a wider spread's range
  holds all of a narrower one's. That grains are drawn from the whole of that range is only tested.

**Changes**
- A change, a glide or a release keeps every grain that has begun just as it was, and the counts.
- `change` is refused exactly when a setting is out of range, or the seed, the steering or the
  output's sample rate is different. Otherwise the settings in force are the ones that you gave.
- A change or a glide that's refused leaves the cloud identical. So does handing it its own settings.
- A release makes the duration end now, and changes no other setting. If the duration has ended
  already, it does nothing.

**Steering**
- Steering takes away exactly the silence and the attacks that you asked to avoid, by the rules under
  Settings, and any run of under four frames that's left. core/levels.stet spells those rules out.
- 10 ms whose samples all have 0.1% less power than the limit for silence is avoided, and a recording
  whose samples all have 0.1% more has no silence.
- For both of those, turning your decibels into a power is only tested.

**The output**
- With the same changes on the same frames, the samples, the grains and the counts are identical
  however you divide the rest into blocks, and whether you list or mix the earlier ones.
- No grain is dropped from the mix early: each sample is the sum of all the grains that have begun and
  not yet had their whole `length`.
- A grain is exactly silent on its first and last frames.
- No sample is infinite or NaN.
- Once `is_finished()` is true, the counts are final and every later sample is zero, unless you change
  the cloud. While it's false, a grain is sounding or still to come, unless a bug makes the cloud panic
  first.

## What's only tested
- That grains follow their curves, including at rests and jumps: whether and when each is due, its
  length, position, pitch, gain, pan and fades. That includes finding the rests, and that every even
  burst begins with a grain.
- How starts and lengths are rounded to frames, and that an even cloud with just enough voices skips
  no grain. Drawn clouds up to a day in are compared with exact answers.
- When grains are due after a change, including after the duration was over. Drawn performances are
  compared with curves that are drawn in advance, and drawn rests with a plain release.
- That only the outcome of a frame's changes counts, that a change on frame 0 gives a new cloud's
  sound, and that no grain begins on the very frame of a release.
- That a glide moves just the curve that you name, the line that it takes, and which glides are refused.
- That values and places within a spread are equally likely and independent, and that a shortened
  grain fills a clear stretch, and which one.
- That changing the voice limit only changes which grains are skipped.
- That width never changes when a grain is due, its pitch, gain or pan, how long it lasts if it's
  shortened, or which grains are skipped. So is where a grain is placed if its width gives way.
- That a seed gives the same grains from one version to the next, for one seed.
- How a grain is interpolated, faded and panned between its ends, so also that its fades are gradual.
  That's compared with a plain version, whose right side plays from `offset` frames on, and a pure tone.
- That quiet samples and gains don't slow the mix, which test/quiet_speed.stet times.
- Which point, sample or setting a refusal names, and how long steering and changes take. A cloud's
  memory over hours of changes was measured by hand.

The frames that steered grains read are also compared with a slow model of the rules, which works in
decibels, on drawn recordings. So are the places and offsets that a position, its spread and a width
give, with a model that lists every place.

## What's checked at run time
These panic if they fail: that the block given to `fill` has an even size, that a cloud hasn't passed
2^56 frames, and, against a bug in the package, that the numbers worked out from valid settings, such
as a grain's length and speed or the burst that it's in, are in range.
