# Notes

## Open questions
- **A 32-bit counter that falls may have wrapped or been reset, and the counter alone can't say which.** A reading may carry the counter's uptime, which settles it. Without one, a fall counts as a wrap only if that gives a rate at most a quarter above one that the link has just been seen to carry. Any other fall leaves a gap. So a real wrap in a real burst can be lost, which seemed better than a false burst. Is a quarter the right margin?
- **What should happen when there's nothing left to shave?** Dropping old blocks would lose totals and peaks, so new readings are refused until someone unpins or forgets a period.
- **What is a "true rate"?** Counters only give averages, so it's taken to be the average over one step. The bytes between two readings are spread evenly over the time between them.

## Rules that must always hold
1. A block's total and its peak stay exact, however often it's shaved.
2. Every true rate lies within the range that's reported for it.
3. A period that I've pinned never loses bits.
4. A counter reset never appears as a burst.
5. The file never grows.
6. A crash or a power cut, even during compaction, never costs me history that was already saved.
