# Notes

## Open questions
- **A 32-bit counter that falls may have wrapped or been reset, and the counter alone can't say which.** A reading may carry the counter's uptime, which settles it. Without one, a fall counts as a wrap only if that gives a rate at most a quarter above one that the link has just been seen to carry. Any other fall leaves a gap. So a real wrap in a real burst can be lost, which seemed better than a false burst. Is a quarter the right margin?
- **What should happen when there's nothing left to shave?** Dropping old blocks would lose totals and peaks, so new readings are refused until someone unpins or forgets a period.
- **What is a "true rate"?** Counters only give averages, so it's taken to be the average over one step. The bytes between two readings are spread evenly over the time between them.

## Rules that must always hold
1. A block's total and its peak stay exact, however often it's shaved.
2. Every true rate lies within the range that's reported for it.
3. A period that I've pinned never loses bits.
4. A counter reset never appears as a burst.
5. The file never grows.
6. A crash or a power cut, even during compaction, never costs me history that was already saved.

## Other rules
- A step is a gap, with no rate, if any part of it lies between two readings that are more than a step and a half apart, or that show a reset, an unclear fall or a rise faster than the link, or that left the counter time to wrap unseen.
- A chart's rates and a block's peak are those of the measured steps. A total also has the bytes that certainly passed during gaps, which `blocks` lists as unplaced. A gap that crosses blocks shares them by time.
- A link may seem a sixteenth and one second faster than its speed before a rise counts as impossible.
- A counter that falls, and then leaps back to its old value or above, is taken to have given one false reading, unless the uptime confirms a restart. The leap is a gap, and its bytes aren't counted.
- With no uptime, a reset can't be seen if the counter has already passed its old value by the next reading.
- After 10,000 steps with no reading, a link starts afresh, and the bytes in between aren't counted. Changing a link's counter width counts as a reset.
- A step only appears once a reading has reached its end.
- A reading is refused if it's more than ten minutes in the future, or if its line has no newline.
- A pin protects every block that it touches, and may be in the future. It can't bring back bits that are already gone. `forget` spares pinned blocks, but `verify --drop-damaged` can't.
- Each doubling of a block's age costs it one bit. Each halving of its peak below the link's speed costs half a bit, up to four. Age is counted from the file's newest reading, and a link's unfinished block is never shaved or forgotten.
- A file takes at most one link for every two pages, and only the links and pins that its catalog has room for. Links can't be removed.
- A long `record` or `forget` saves as it goes, so a crash may leave it partly done. A `create` that's killed leaves a file that has to be deleted.
