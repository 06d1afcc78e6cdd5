# Reviews

## 2027-01-09, at e0c23fa
Three bugs: two of speed, and one stray grain. None breaks a proved rule. Settings that aren't named
below are the defaults, with seed 1. Times are from `stet build` on a Xeon core.

### What I tried
All but the demo went through a caller that added the package as README.md says.
- 80,000 drawn performances of even clouds, with rests, ties, changes, glides, releases and durations,
  up to a day in, against a model in exact fractions. Seven showed bug 3. Otherwise they agreed, but
  for a few frames, hours in, when a grain is due just as the density touches zero.
- 6,000 drawn mono and stereo recordings, with steering, width, extreme pitches and seeds, and odd
  blocks, against a plain model of the places, offsets, voice limit and samples. All agreed.
- The ends of the ranges, the end of time, a million glides, and timings with one setting changed.
- Both examples in README.md, and the demo on empty, tiny, cut-short and odd WAV files, and on its own
  output. Nothing panicked.

### Bugs
**1. A recording with a decayed tail mixes over ten times slower.**
- Input: 10 s of mono at 48 kHz, whose first sample is 0.5 and each later one the last times 0.999,
  in F32. That's a hit through a plain filter, and from 1.8 s on its samples are under 10^-38 but not
  zero. Use bench/main.stet's settings: density 2,560, position spread 0.5, pitch spread 12, pan
  spread 1 and voice limit 256. `fill` five minutes, in blocks of 128 frames.
- Right: about the time that any other recording takes. README.md gives a second for each minute, and
  float recordings from a filter or a reverb can end like this.
- Seen: 111 s, against 11 s with the samples under 10^-20 set to zero. Noise scaled to 10^-38 took
  4.3 s to mix 5 s, against 0.17 s at full scale, which leaves almost no time to spare when it's live.

**2. Listing or seeking takes minutes when very many grains overlap.**
- Input: 10 s of noise at 48 kHz, density 20,000, length 2, and a voice limit of 1,000,000 so that
  none is skipped. Call `next_grains(2_880_000)`, which is one minute.
- Right: 1,201,264 grains in about a second. Nothing is mixed, and with length 0.001 as many take
  0.4 s. README.md offers this call as the way to seek, and names no such cost.
- Seen: 165 s. Ten seconds take 1, 5.6 and 27 s at densities of 5,000, 10,000 and 20,000. So it only
  hurts with tens of thousands of voices, as in a cloud that's rendered offline.

**3. Lifting the duration just as a glide to zero density ends plays a stray grain.**
- Input: 1,000 frames of noise at 1,000 a second, irregularity 0 and density 10. Call `release()` on
  frame 100, and `glide(:density, to: 0.0, seconds: 0.1)` on frame 200. On frame 300, `change` just
  the duration to none.
- Right: no more grains, and `is_finished()` stays true. The duration was over from frame 100 to 300,
  and the density is zero from 300 on, so there's no burst. That's what happens if the glide and the
  change come on frames 300 and 400.
- Seen: `is_finished()` turns false, and a whole grain plays at full gain from frame 300. The same
  times do it at 48 kHz too.

### Named gaps, for the owner to decide
- **Width can silence a long steered recording.** NOTES.md's open question speaks only of a width
  that's almost as long as the recording, but one chance pair of clear stretches is enough. Take 10 s
  at 1,000 frames a second, silent but for ten 80-frame runs of 0.5, on 0, 1000, ... 8000 and 8176.
  Use `avoid_silence_below` -50, length 0.05 and position spread 1. At width 0 or 0.09, the 212 grains
  of 10 s are whole and come from 152 places. At 0.1, all are one frame long, from one place, and every
  sample is zero. Only `shortened()` shows it.
- **README.md's suggested values can leave only clicks.** With -50, 9 and width 0.02, on 42 ms bursts
  of noise twice a second at 48 kHz, every grain lasts 2 ms, against about 20 ms at width 0. With
  40 ms bursts they keep their length, but every offset is 0, and no count shows that the width was lost.
- **A wide cloud on a long steered recording can't play live.** With about 115,000 clear stretches and
  2,560 grains a second, one second took 4.0 s at width 0.01, and 1.1 s at width 0.
- **Raised grains alias at full level.** At 48 kHz, a 15 kHz tone with pitch 12 comes out as an 18 kHz
  tone that's just as loud.

## 2027-01-09, at 24ea2cc
One new bug, which leaves holes in an even cloud. It breaks no proved rule. The code is as it was for
the review above, so its three bugs are still open. Settings that aren't named are the defaults, with
seed 1.

### What I tried
I looked at what that review left out, through a caller that added the package.
- 20,000 drawn performances of irregular clouds, at four output rates, with drawn curves, changes,
  glides, releases and voice limits, against a model of every grain's time and values. They agreed,
  but for the rounding of a length in seven, and the earlier bug 3 in two.
- Even clouds with exactly as many voices as they need, at 22.05, 44.1 and 48 kHz. That found the bug.
- 2,000 drawn clouds of width 0 against a3f5a13, from before there was a width. 1,000 drawn clouds in
  plain, development, AVX2 and JavaScript builds. Eight tasks that mixed copies of one cloud at once.
  Every comparison had the same grains, and the same checksums of the samples' bits.
- 1,000 seeds, for repeated grains and for links between neighboring seeds or grains. There were none.
- 150 repeating patterns of changes, for a cost that grows, and an hour of glides before every block,
  for drift. There was neither. Also timings by block size, gain, pitch and the points in a curve.
- Steering on low notes, pulse waves, uneven syllables, a DC offset and a hit on one side.

### Bug
**An even cloud with exactly enough voices skips grains, and its sound drops out.**
- Input: one second of mono at 44.1 kHz whose samples are all 0.5, with irregularity 0, density 40,
  length 0.05 and voice limit 2. That's the usual overlap of two. Play 10 s.
- Right: 400 grains, none skipped, and a steady 0.353 on each side, as with a voice limit of 3. Grains
  are due every 1,102.5 frames and last exactly 2,205, so each is due just as the one two before it
  ends, and NOTES.md says that a voice is free by then. Rounding every half frame up, or every one
  down, would skip none. At 48 kHz none is skipped.
- Seen: 377 grains and 23 skipped, at uneven times. Each leaves a 50 ms dip to full silence, the first
  at frame 8819. The grain that's due at 5512.5 begins on 5513, but the one due at 7717.5 falls on
  7717, a frame before that voice is free.
- The default voice limit and length do it too: density 640 at 44.1 kHz skips 23 grains in 10 s. At
  48 kHz, density 1,280 with length 0.05 skips 93.

### More on the earlier bugs
- Bug 1 needs no odd recording. With its settings on plain noise, call
  `glide(:gain, to: 0.0, seconds: 0.1)` before every 10 ms block, as a program that follows a fader
  would. About 8 s later, the inaudible cloud mixes five times slower for two seconds.
- In an irregular cloud, bug 3 changes the later rhythm. Take its input with irregularity 1, and change
  the density to 10 on frame 400. Grains begin on 485, 540 and 594, but on 473, 528 and 582 if the
  glide, which is never heard, takes 0.099 s.

### Named gaps, for the owner to decide
- **Rounding a length up can cost a quarter of the grains.** At 44.1 kHz, irregularity 0, density 16,
  length 0.125 and voice limit 2 skip 39 of 160 grains, since 5,512.5 frames become 5,513. Mending the
  bug above needn't mend this, and README.md doesn't say to allow a spare voice.
- **One long stretch can take every grain, and no count shows it.** At 1,000 frames a second, take 19
  runs of 200 frames of 0.5 and a last of 260, each followed by 100 of silence. Avoid silence below
  -50, and sweep the position from 0 to 1. Lengths of 0.19 and 0.27 play all 20 runs, but 0.25 plays
  only the last, wherever the position is. Speech could stick on its longest word like this.
- **A small DC offset hides silence.** At 48 kHz, take 0.5 s of tone and 1.5 s of silence, with position
  spread 1 and `avoid_silence_below` -50. No grain plays the silence. Add 0.004 to every sample, and
  917 of 1,202 grains play only that.
- **A steady left side hides a hit on the right.** With a tone of 0.3 on the left, and a hit of 0.6 out
  of silence on the right, `avoid_attacks_above` 9 lets grains read the hit, even at pan 1, where it's
  all that's heard. Steering judges the two channels together.
