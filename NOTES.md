# Notes

## Open questions
- **Is a level that misses a limit only by rounding past that limit?** No: levels within 0.000002 dB
  count as equal. As an F32, one sample of 0.01 among nine zeros is 0.0000002 dB below -50, and the
  owner's example of that has it read, though the rule taken to the letter would avoid it.
- **What if a grain is too long for the recording, or for every part that it's steered to?** SPEC.md
  doesn't say. It's shortened before it begins, so it still fades in and out, and it's counted.
- **What if steering leaves nothing of the recording?** The cloud is refused, and doesn't quietly
  play what the user asked to avoid.
- **Should raised grains be filtered?** They aren't, so they can alias. A filter would be slower, and
  each grain would need more room in the recording.
- **Does a long steered recording have to play densely in real time?** SPEC.md says that a recording
  is brief, so each grain looks through every clear stretch. README.md has the cost.

## Rules that must always hold
1. I get the same samples, the same grains and the same counts however I divide them into blocks.
2. No grain reads outside my recording.
3. No more grains sound at once than my voice limit.
4. A grain that has begun is never cut off. One that finds no free voice is skipped and counted, and
   no other is.
5. Every grain fades in from silence and out to silence.
6. If I ask to avoid silence or attacks, no grain reads them, wherever in the recording they fall.
7. Steering takes away nothing else.
8. The same recording, curves and seed always give me the same cloud.
9. If I stop as soon as a cloud is finished, I lose none of its sound.
10. No sample is infinite or NaN.
11. Widening my position spread never takes away a place that a grain could come from.
12. Every burst of an even cloud begins with a grain, whatever came before its rest, unless there's no
    free voice or the duration is over.
13. A grain's fades are the fractions that I asked for, even when it's shortened.

## Other rules
- A grain begins on the frame nearest to when it's due.
- A burst that holds a whole number of even grains, apart from rounding, has none as its rest begins.
- A zero density of just a microsecond, apart from rounding, isn't a rest. A spike that takes no time
  isn't a burst, and doesn't end a rest.
- Irregularity is read as a grain begins, and sets the gap after it.
- Changing the voice limit only changes which grains are skipped. The others stay as they were.
- A voice is free on the frame after its grain's last.
- A grain lasts at least 3 frames, unless it's shortened. One that's shortened to 1 or 2 is silent.
- A grain that fits nowhere fills one of the clear stretches that are at least half as long as the
  longest, rounded down to a whole frame. Its position and spread choose among them by their middles.
- Preparing a steered recording of an hour takes only seconds.
- Panning keeps the power constant, so a centered grain is 3 dB down on each side. A stereo
  recording's sides stay apart, and pan sets their balance.
- A recording needs at least 4 frames, and samples within 10^10 of zero.
- A curve's times are from 0 to 10^9 seconds, and no grain begins after that. At a jump, the later
  value applies. A point is reached on the frame nearest to it, and on the earlier one in a tie, so a
  grain that's due at a jump takes the later value.
