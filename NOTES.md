# Notes

## Rules that must always hold
1. The same recording, settings and seed, with the same changes on the same frames, always give me the
   same samples, grains and counts, however I divide the output into blocks.
2. No grain reads outside my recording, on either side.
3. If I ask to avoid silence or attacks, neither side of a grain reads them, wherever in the
   recording they fall. Steering takes away nothing else.
4. A grain is skipped and counted exactly when my voice limit's worth of others are sounding, or more,
   so one that has begun is never cut off. No more than the limit sound at once, unless I lower it
   below the number sounding.
5. A perfectly even cloud with a steady density and a steady length of at least 3 frames skips no
   grain, so long as density times length is no more than my voice limit.
6. Every grain fades in from silence and out to silence, over the fractions that I asked for, even
   when it's shortened.
7. No sample is infinite or NaN.
8. Widening my position spread never takes away a place that a grain could come from.
9. Width never changes when a grain is due, how long it lasts, its pitch, gain or pan, or which grains
   are skipped.
10. Every burst of an even cloud begins with a grain, whatever came before its rest, unless there's no
    free voice or the duration is over.
11. No grain is due in a rest, whether that comes from the duration, from a density of zero, or from
    one straight after the other. A grain that's due in the last half frame before the density stops
    belongs to its burst, and plays on the rest's first frame, unless the duration ends there too. A
    glide that outlasts the lifting of the duration by more than rounding begins a burst.
12. Once a cloud is finished, nothing more sounds unless I change it.
13. A change never alters a grain that has begun. One that's refused, or that hands a cloud the
    settings that it already has, leaves the cloud just as it was, to the last bit.
14. Neither a change's cost nor a cloud's memory grows with the changes made or the time played.

## Other rules
- "Apart from rounding" means within about one part in 10^15 of a time or a length, or two for a
  steady run of grains. Late in a cloud whose curves have varied, it can grow to a thousandth of a frame
  and a thousandth of a gap.
- A burst that holds a whole number of even grains, apart from rounding, has none as its rest begins.
- A zero density of just a microsecond, apart from rounding, isn't a rest. A spike that takes no time
  isn't a burst, and doesn't end a rest. The same goes for density that lasts only a rounding error
  before or after a change.
- Irregularity is read as a grain begins, and sets the gap after it.
- A voice is free on the frame after its grain's last.
- A grain that's shortened to 1 or 2 frames is silent.
- A grain that fits nowhere fills one of the clear stretches that are at least half as long as the
  longest, rounded down to a whole frame. Its position and spread choose among them by their middles.
- Levels within 0.000002 dB are equal, so one that misses a limit only by rounding isn't past it.
- A grain's listed gain is never rounded to zero.
- Panning keeps the power constant, so a centered grain is 3 dB down on each side. A stereo
  recording's sides stay apart, and pan sets their balance.
- At a jump in a curve, the later value applies. A point is reached on the frame nearest to it, and on
  the earlier one in a tie, so a grain that's due at a jump takes the later value.
- A grain that's due in the half frame before a change begins on that change's frame, so it takes the
  new values.
- A glide starts from the value that a grain on that frame would take. Its curve has just its own two
  points, so whatever the old curve held, earlier or later, is gone from the settings.
- A change may give the output's sample rate as a number or as none, so long as it's the same rate.
- A change that's wrong in several ways is refused for a value that's out of range first.
- A duration that's already past ends the cloud on the frame of the change that sets it.
- After 10^9 seconds, a release does nothing and every glide is refused.
