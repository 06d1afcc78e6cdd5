# Reviews

## 2027-01-09, at e0c23fa
Three bugs: two of speed, and one stray grain. None breaks a proved rule. Settings that aren't named
below are the defaults, with seed 1. Times are from `stet build` on a Xeon core.

### What I tried
All but the demo went through a caller that added the package as README.md says.
- 80,000 drawn performances of even clouds, with rests, ties, changes, glides, releases and durations,
  up to a day in, against a model in exact fractions. Seven showed bug 3. Otherwise they agreed, but
  for a few frames, hours in, when a grain is due just as the density touches zero.
- 6,000 drawn mono and stereo recordings, with steering, width, extreme pitches and seeds, and odd
  blocks, against a plain model of the places, offsets, voice limit and samples. All agreed.
- The ends of the ranges, the end of time, a million glides, and timings with one setting changed.
- Both examples in README.md, and the demo on empty, tiny, cut-short and odd WAV files, and on its own
  output. Nothing panicked.

### Bugs
**1. A recording with a decayed tail mixes over ten times slower.**
- Input: 10 s of mono at 48 kHz, whose first sample is 0.5 and each later one the last times 0.999,
  in F32. That's a hit through a plain filter, and from 1.8 s on its samples are under 10^-38 but not
  zero. Use bench/main.stet's settings: density 2,560, position spread 0.5, pitch spread 12, pan
  spread 1 and voice limit 256. `fill` five minutes, in blocks of 128 frames.
- Right: about the time that any other recording takes. README.md gives a second for each minute, and
  float recordings from a filter or a reverb can end like this.
- Seen: 111 s, against 11 s with the samples under 10^-20 set to zero. Noise scaled to 10^-38 took
  4.3 s to mix 5 s, against 0.17 s at full scale, which leaves almost no time to spare when it's live.

**2. Listing or seeking takes minutes when very many grains overlap.**
- Input: 10 s of noise at 48 kHz, density 20,000, length 2, and a voice limit of 1,000,000 so that
  none is skipped. Call `next_grains(2_880_000)`, which is one minute.
- Right: 1,201,264 grains in about a second. Nothing is mixed, and with length 0.001 as many take
  0.4 s. README.md offers this call as the way to seek, and names no such cost.
- Seen: 165 s. Ten seconds take 1, 5.6 and 27 s at densities of 5,000, 10,000 and 20,000. So it only
  hurts with tens of thousands of voices, as in a cloud that's rendered offline.

**3. Lifting the duration just as a glide to zero density ends plays a stray grain.**
- Input: 1,000 frames of noise at 1,000 a second, irregularity 0 and density 10. Call `release()` on
  frame 100, and `glide(:density, to: 0.0, seconds: 0.1)` on frame 200. On frame 300, `change` just
  the duration to none.
- Right: no more grains, and `is_finished()` stays true. The duration was over from frame 100 to 300,
  and the density is zero from 300 on, so there's no burst. That's what happens if the glide and the
  change come on frames 300 and 400.
- Seen: `is_finished()` turns false, and a whole grain plays at full gain from frame 300. The same
  times do it at 48 kHz too.

### Named gaps, for the owner to decide
- **Width can silence a long steered recording.** NOTES.md's open question speaks only of a width
  that's almost as long as the recording, but one chance pair of clear stretches is enough. Take 10 s
  at 1,000 frames a second, silent but for ten 80-frame runs of 0.5, on 0, 1000, ... 8000 and 8176.
  Use `avoid_silence_below` -50, length 0.05 and position spread 1. At width 0 or 0.09, the 212 grains
  of 10 s are whole and come from 152 places. At 0.1, all are one frame long, from one place, and every
  sample is zero. Only `shortened()` shows it.
- **README.md's suggested values can leave only clicks.** With -50, 9 and width 0.02, on 42 ms bursts
  of noise twice a second at 48 kHz, every grain lasts 2 ms, against about 20 ms at width 0. With
  40 ms bursts they keep their length, but every offset is 0, and no count shows that the width was lost.
- **A wide cloud on a long steered recording can't play live.** With about 115,000 clear stretches and
  2,560 grains a second, one second took 4.0 s at width 0.01, and 1.1 s at width 0.
- **Raised grains alias at full level.** At 48 kHz, a 15 kHz tone with pitch 12 comes out as an 18 kHz
  tone that's just as loud.
