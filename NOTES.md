# Notes

## Open questions
- **What if a grain is too long for the recording, or for every part that it's steered to?** SPEC.md
  doesn't say. It's shortened before it begins, so it still fades in and out, and it's counted.
- **What if steering leaves nothing of the recording?** The cloud is refused, and doesn't quietly
  play what the user asked to avoid.

## Rules that must always hold
1. I get the same samples, the same grains and the same counts however I divide them into blocks.
2. No grain reads outside my recording.
3. No more grains sound at once than my voice limit.
4. A grain that has begun is never cut off. One that finds no free voice is skipped and counted, and
   no other is.
5. Every grain fades in from silence and out to silence.
6. If I ask to avoid silence or attacks, no grain plays them.
7. The same recording, curves and seed always give me the same cloud.
