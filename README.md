# grains
This Stet package grows an evolving stereo texture, such as rain, a crowd or a drone, from one brief
recording. It cuts the recording into short snippets, called *grains*, fades each in and out, and
scatters them in time. The whole texture is called a *cloud*.

You give it samples, a seed, and curves that say how often grains begin, how long they last and where
they're taken from. It gives you blocks of sound, or the list of grains. It does no input or output of
its own, so your program loads the recording and plays or saves the result.

## Your first cloud
The quickest way to hear one is the demo, which grows twelve seconds from three chimes. Run these in
this folder, and open tmp/rain.wav in any player.

    stet build demo/main.stet -o tmp/demo
    tmp/demo --texture rain tmp/rain.wav

The second command prints:

    2891 grains, 94 skipped, 0 shortened

The other textures are `crowd` and `drone`, and demo/main.stet has the settings of all three. Add
`--from FILE.wav` to grow one from your own 16-bit recording.

To grow a cloud of your own, make a project and add this package to it.

    stet new first tool empty
    cd first
    stet add PATH/TO/THIS/FOLDER sound/grains

The program below saves a file, so allow that in package.stet, with the line `may edit cloud.au` under
`limits src/main.stet`. Then put the program in src/main.stet, and run `stet run src/main.stet`.

```stet
import io
import sound/grains { Cloud, Curve, Recording, Settings }

fn main() {
  // This is a second of a tone. Use your own samples, or Recording.stereo for interleaved ones.
  samples = List.filled_by(48_000, i => F32(0.5 * (F64(i) / 20.0).sin()))
  recording = Recording.mono(samples, 48_000)

  var cloud = Cloud(recording, Settings {
    seed: 7,
    density: Curve.through([(0.0, 5.0), (4.0, 300.0)]),  // (seconds, grains per second)
    length: Curve.constant(0.08),
    position: Curve.through([(0.0, 0.0), (5.0, 1.0)]),
    pitch_spread: Curve.constant(7.0),
    pan_spread: Curve.constant(1.0),
    gain: Curve.constant(0.2),
    avoid_silence_below: -50.0,
    voice_limit: 24,
    duration: 5.0,  // Without this, the cloud would never finish.
  })

  // Listing moves a cloud on, just as mixing does, so list a copy.
  var preview = copy cloud
  for grain in preview.next_grains(14_400) {
    Console.print("frame {grain.start} plays from {grain.source} at {grain.speed().to_fixed(2)}x")
  }

  var output = List<F32>()  // left, right, left, right
  while not cloud.is_finished() { output.append(cloud.next_block(512)) }
  Console.print("{output.size / 2} frames, {cloud.started()} grains, {cloud.skipped()} skipped")

  // The header of an AU file gives its own size, the sound's, 6 for floats, the rate and channels.
  var file = copy ".snd".bytes
  for field in [24, 4 * output.size, 6, 48_000, 2] { file.put_be32(u32(field)) }
  for sample in output { file.put_be32(sample.bits()) }
  io.save("cloud.au", file)
}
```

It prints the first few grains, and then the totals:

    frame 6016 plays from 1 at 1.06x
    frame 9396 plays from 1 at 1.09x
    frame 13327 plays from 673 at 1.04x
    244224 frames, 825 grains, 64 skipped

Open cloud.au in a player such as VLC or Audacity, to hear single notes thicken into a swarm. If you'd
rather have a WAV file, demo/wav.stet shows how to read and write one.

## A cloud
A frame is one moment of sound: a left and a right sample in the output. A grain takes up one *voice*
while it sounds. *Steering* keeps grains away from silence or sharp attacks, if you ask for it.

| Call | What it does |
|-|-|
| `Cloud(recording, settings)` | Makes a cloud at frame 0. It fails if a setting is out of range, or if steering leaves nothing to play. |
| `next_block(frames)` | Returns the next frames, as interleaved samples. |
| `fill(edit block)` | Writes them into your own buffer, whose size has to be even. |
| `next_grains(frames)` | Moves on without mixing, and returns the grains that begin. It's also how to seek forward. |
| `started()`, `skipped()`, `shortened()` | Count the grains so far. Only one that began counts as shortened. |
| `is_finished()` | Says whether nothing more will sound, unless you change the cloud. |
| `now`, `sample_rate()` | The output's next frame, and its rate. |

## Playing live
Between any two blocks, you can change a cloud without cutting off the grains that are sounding.

```stet
import sound/grains { Cloud, Curve, Recording, Settings }

fn main() {
  samples = List.filled_by(48_000, i => F32(0.5 * (F64(i) / 20.0).sin()))
  var cloud =
    Cloud(Recording.mono(samples, 48_000), Settings { seed: 7, gain: Curve.constant(0.1) })

  var block = [F32(0.0); 960]  // 10 ms
  while not cloud.is_finished() {
    // In a game or an instrument, these would follow the player.
    match cloud.now / 480 {
      100 => cloud.glide(:density, to: 300.0, seconds: 2.0)
      400 => cloud.change(Settings {
        ..cloud.settings(),
        pitch: Curve.constant(-12.0),
        voice_limit: 16,
      })
      600 => cloud.release()
      else => {}
    }

    cloud.fill(edit block)  // Send this to the speakers.
  }

  Console.print("{cloud.now} frames, {cloud.started()} grains, {cloud.skipped()} skipped")
}
```

It prints:

    292800 frames, 933 grains, 305 skipped

| Call | What it does |
|-|-|
| `settings()` | Returns the settings in force, with any glides and release. |
| `change(settings)` | Changes any of the curves, the voice limit and the duration, together. Times still count from the cloud's start. |
| `glide(setting, to, seconds)` | Takes one curve in a straight line from its value now to another, where it stays. Zero seconds is a jump. |
| `release()` | Makes the duration end now, unless it has ended already, so no grain begins on this frame or later. |

- A change applies from the next frame to be played. Grains that have begun keep their values and
  play to their end, and the counts go on. A change can wake a cloud that's finished.
- You get the grains of curves that jump from old to new at that frame's time, apart from rounding.
  So the gap under way goes on at the new density, and a new irregularity waits for the next gap.
- Of several changes on one frame, only the outcome counts. On frame 0, you get the cloud that those
  settings would have made.
- If you lower the voice limit below the number sounding, they all play on. New grains are skipped
  until fewer than the limit are sounding.
- If frames have gone by since the duration ended, a later one, or none, starts the rhythm afresh.
  If the density is zero from that frame on, the rest goes on until it rises. A glide that ran its
  course while the duration was over begins no burst.

A change that's refused leaves the cloud as it was. A value that's out of range fails with a
`CloudError`, as it does for a new cloud. A different seed, steering or output sample rate fails with
a `ChangeError`. So does a glide of something that isn't a curve, or one whose time is negative, isn't
a number or ends after 10^9 seconds.

## Settings
Only `seed` is required. Each of these is a `Curve`, which joins `(seconds, value)` points with
straight lines and is level outside them. A grain takes its values as it begins, and keeps them.

| Curve | Meaning | Range | Default |
|-|-|-|-|
| `density` | Grains per second | 0 to 1,000,000 | 20 |
| `irregularity` | 0 is evenly spaced, and 1 is like rain | 0 to 1 | 1 |
| `length` | Seconds | 0 to 600 | 0.1 |
| `position` | Where the middle of a grain's left side is in the recording | 0 to 1 | 0.5 |
| `pitch` | Semitones | -48 to 48 | 0 |
| `pan` | Left to right | -1 to 1 | 0 |
| `gain` | What samples are multiplied by | 0 to 1,000 | 1 |
| `fade_in`, `fade_out` | Fractions of the grain | 0.001 to 1 | 0.5 |
| `width` | Seconds of the recording by which a grain's right side is ahead of its left | 0 to 0.1 | 0 |
| `length_spread`, `gain_spread` | Random variation each way, as a fraction of the value | 0 to 1 | 0 |
| `position_spread`, `pitch_spread`, `pan_spread` | Random variation each way, in the value's units | 0 to 1, 48 and 2 | 0 |

| Number | Meaning | Default |
|-|-|-|
| `voice_limit` | The most grains that sound at once, from 1 up. One more is skipped and counted. | 64 |
| `avoid_silence_below` | Avoids any 10 ms that's quieter than this many dB of full scale, from -200 to 200. Try -50. | off |
| `avoid_attacks_above` | Avoids any 10 ms that's this many dB above the 30 ms before it, and the 10 ms after. It's from 0 to 200. Try 9. | off |
| `duration` | Seconds after which no grain begins, from 0 to 10^9. Those that are sounding play to their end. | none |
| `sample_rate` | The output's, from 1,000 to 768,000, as a recording's is | the recording's |

Every value within a spread is equally likely, whatever the grain's other values are. Fades are
fractions of the length that a grain really has, rounded to the nearest frame, and are at least one.

A grain begins on the frame nearest to when it's due, and on the later one if it's halfway, apart from
rounding. Its length is rounded down to a whole frame, unless it's whole apart from rounding, and is
at least 3 frames unless it's shortened. So an even cloud with a steady density and a steady length of
at least 3 frames skips no grain, so long as density times length is no more than the voice limit.

A rest is more than a microsecond in which the density is zero. The rhythm starts afresh after one,
just as when a cloud begins. An even cloud has a grain as soon as its density rises above zero, and an
irregular one waits a newly drawn gap, by its irregularity there. Grains that are sounding play on
through a rest. If the density only touches zero, the gap under way goes on.

Steering judges every 10 ms that lies wholly in the recording, whichever frame it begins on, by its
mean square over all channels. Grains read no frame of what's avoided, and may read any other run of
at least four frames.
- 10 ms is a hundredth of the recording's sample rate in frames, rounded down, and 30 ms is three
  times that. A recording that's shorter than 10 ms is judged whole.
- Near the start, 10 ms is compared with as much as there is before it. A recording that begins with
  sound begins with an attack. Nothing under -60 dB is an attack.

`position_spread` is counted from the nearest place where a grain fits, so it keeps its size at an
end of the recording and beside what's avoided. Take the distance from the grain's position to that
place, which is zero if it fits where it was aimed. The grain may come from every place that fits and
is within that distance plus the spread of its position, on either side, and all are equally likely.
If it fits nowhere, it's shortened before it begins, and its `is_shortened` is true.

`width` makes a cloud surround the listener, even from a mono recording. Try 0.02. It's rounded to the
recording's nearest frame, whatever the pitch and the output's sample rate, and a grain's `offset`
gives it in those frames. The two sides share everything else, and in a stereo recording each still
plays its own channel.
- The left side reads from `first_read()`, and the right side up to `last_read()`.
- A wide grain fits where both sides are in the recording and clear of what's avoided, which may lie
  between them. So it may be moved where a narrow one wouldn't be.
- If it fits nowhere at its whole length and whole width, the width gives way. The grain has just the
  place and the length that it would have at a width of 0, and its `offset` is the largest that fits
  from there, up to the width. So width never changes a grain's length, or which grains are skipped.

## Limits
**What it accepts**
- A recording needs from 4 to 2^38 frames, and samples within 10^10 of zero. Its sample rate is from
  1,000 to 768,000, and a stereo one needs an even number of samples.
- A curve needs at least one point, with finite values, and times in order from 0 to 10^9 seconds. No
  grain begins after that. The settings' own ranges are under Settings.
- It panics if the block that you give to `fill` has an odd size, or if a cloud passes 2^56 frames.

**What you may hear**
- The output isn't clipped or normalized, so turn `gain` down for a dense cloud.
- Pitch is changed by cubic interpolation with no filter. So a bright recording aliases if it's raised
  a long way, or if the output's sample rate is well below its own.
- A grain goes to wherever it fits whole, however far that is from its position. So one long stretch of
  sound, or one pair that's a width apart, can take every grain, and no count shows it.
- Steering counts a DC offset as sound, so take that out of your recording first.
- Steering judges both channels together, so a steady side can hide a hit on the other.
- A recording's sample that's under 10^-15 in size counts as zero, in steering too. So does a grain's
  gain on a side where, once it's panned, it's under 10^-18. That lets quiet sound mix as fast as loud.

**How long it takes,** on one server core
- bench/main.stet mixes a minute of about 245 voices at 48 kHz in 1 second from a mono recording, and
  1.6 from a stereo one. A wide grain costs as much to mix as a stereo one.
- Listing or seeking is slow with tens of thousands of voices sounding. With 40,000, it takes longer
  than the sound would take to play.
- Steering an hour of 48 kHz stereo takes under 2 seconds when the cloud is made.
- Placing a grain takes time in proportion to the clear stretches that steering left. With 115,000,
  that's about 0.3 ms, or 1.5 ms for a wide grain, which also allocates memory. So a long steered
  recording may not play densely in real time.
- A change takes about a microsecond, plus time in proportion to the points in the settings' curves,
  and it allocates memory. Neither its cost nor the cloud's size grows with the changes made or the
  time played.

## What's proved
These promises are proved for every call that returns.

1. **Blocks don't matter.** With the same recording and settings, and the same changes on the same
   frames, you get identical samples, grains and counts. That holds however you divide the output into
   blocks, and whether you list or mix the earlier ones.
2. **No grain reads outside the recording,** on either side, even to interpolate. Nor does it read the
   silence or the attacks that you asked to avoid.
3. **The voice limit holds.** No more grains sound at once than the limit, or than were sounding at the
   last change if that's more. A grain is skipped and counted exactly when it's due and no voice is
   free.
4. **No grain is cut off.** Each sample is the sum of all the grains that have begun and not yet had
   their whole `length`. A change, a glide or a release keeps those grains, and the counts, as they
   were.
5. **A grain is silent on its first and last frames,** and no sample is infinite or NaN.
6. **A cloud ends when it says.** No grain begins after the `duration` in force. Once `is_finished()` is
   true, the counts are final and every later sample is zero, unless you change the cloud.

These details are proved too.
- A recording, a curve from `Curve.through`, a cloud or a `change` is refused exactly when this page
  says. A refused change or glide leaves the cloud identical, and so does handing it its own settings.
- Steering takes away just what's described under Settings.
- A grain is shortened exactly when nothing that steering left has room for one side.
- A grain's `offset` is its whole width if both sides fit anywhere at its whole length. Otherwise it's
  the largest that fits from the grain's place, up to the width.
- A grain's `fade_in` and `fade_out` are the fractions that you asked for, even if it's shortened.

## What's only tested
The proofs leave out these jobs. Tests check them with examples, and most of them on drawn clouds too,
against slow models or exact answers.
- **Deciding whether and when each grain is due.** A cloud with no grains would pass every proof. This
  includes rests, the rhythm after a change, and that an even cloud with just enough voices skips none.
- **Turning your settings into a grain's values.** This includes reading the curves, turning seconds
  into frames and decibels into power, and drawing evenly from each spread.
- **Placing a grain near its position,** and how much of its length a shortened one keeps. The search
  for a place is proved, but what it's given and how its answer is used aren't.
- **Shaping a grain between its first and last frames,** by interpolating, fading and panning. A fade
  that dropped to silence halfway would pass every proof.
- **The effect of one setting on the others.** Width leaves a grain's time, length, pitch, gain and pan
  alone, the voice limit only changes which grains are skipped, and a glide moves just its own curve.
- **The details of changes and refusals.** These are a glide's line, which glides are refused, that
  only the outcome of a frame's changes counts, and what a refusal names.
- **Saved seeds.** Two clouds are pinned, so that a new version can't change their grains unnoticed.
- **Speed.** Scripts time steering, changes and quiet sound. The other times under Limits, and a
  cloud's memory over hours of changes, were measured by hand.

That the numbers worked out from valid settings, such as a grain's length and speed, are in range is
checked on every call. Only a bug in the package could make that panic.

## A map of the source
grains.stet is all that a program imports. Behind it, five modules in core/ have names that sound
alike, and this is how they differ.

| Module | Its job |
|-|-|
| timetable.stet | Turns the area under the density curve into a frame, for one burst. Nothing in it is random. |
| rhythm.stet | Draws the gaps between grains, as areas, and carries them over rests and changes. |
| plan.stet | Says when each grain is due and what it's like, as if there were no voice limit. A change makes a new plan. |
| schedule.stet | Goes through a plan's grains as the cloud plays, and gives each a voice or skips it. |
| timeline.stet | Defines what a plan should sound like, for the proofs to compare a cloud with. It never runs. |

| Elsewhere | What's there |
|-|-|
| core/recording.stet, curve.stet, settings.stet, grain.stet | The values that go in and come out. |
| core/steering.stet, places.stet | Finding the clear stretches of a recording, and choosing a place in them. |
| core/levels.stet, level_bounds.stet | The rules of steering, written out again for the proofs. They never run. |
| core/mixer.stet, blocks.stet | Turning a grain into samples, and adding up a block. |
| core/allowances.stet, streams.stet | Every allowance for rounding, and how a seed's random numbers are shared out. |
| core/*.tests, grains.tests | Tests of the module of the same name. |
| tests/ | Tests of the package as a user sees it, by subject. They share helpers.tests, and scenes.tests has a slow model of placing. |
| test/ | Scripts that time built programs at full size. They only run with `--scripts`. |
| proofs/ | Proofs that took a long search, which `stet prove` saves. |
| demo/, bench/ | The demo and the benchmark. |

NOTES.md has the rules that must always hold, and the finer ones that this page leaves out. A change
has to pass `stet prove --thorough` and `stet test --thorough --scripts`.
