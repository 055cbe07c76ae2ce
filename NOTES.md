# Notes

## Open questions
- **Should an uptime that runs on vouch for a wrap?** It used to, and a counter that was cleared while its agent ran on then showed as a burst, against rule 4. A real wrap in a surge gives the very same readings, so both now leave a gap. That has a price on 32-bit links with uptimes. The one in test/years.py loses the rate of 1% of its steps and about 3% of its bytes, and most of its sudden surges to nearly full speed. If some pollers' uptimes always restart with the counter, an option on the link could trust those. False peaks that are already stored stay as they are.
- **Should a first reading of 0 be trusted?** A link that begins at 0, or starts afresh at 0 after 10,000 silent steps, hasn't fallen, as the ticket says. But if that 0 was a poll with no answer, the counter's whole value is then measured as a burst, provided that the link could have carried it. That's the one exception to rule 7. Closing it would cost each link that really begins at 0 its first traffic.
- **Can a device give a false count that isn't 0?** One alone is caught as a rebound. But on a 1G link that stands at 30000000000, each of the cases below adds about 30 GB that never passed. They're judged as the ticket says. The alternative is to treat every fall like one to 0, which would lose true traffic after real resets.
  - It reads 5 twice, or 0 and then 5, and returns. The return is a burst.
  - It reads 5 with a restarted uptime, and returns. That's a burst too, and if the uptime only restarts at the return, the bytes are unplaced. Rule 8 takes such counts to be true.
  - It repeats an older count, as from a cache. That's taken for a reset, so the whole count is unplaced, even though a rebound follows.
- **Should a few seconds' rate vouch for a wrap?** The margin of a quarter goes by the last two readings, however close together. If a repeated poll catches a two-second spike of 40 Mbit/s, a 32-bit counter's reset in the next five minutes can show as 34 Mbit/s, beside a step of 0.35. Ignoring short intervals would stop that, but a link that's polled twice in quick succession would then lose most of its wraps.
- **Which day gets the bytes after a long outage?** They're shared by time, so a device that returns after three days, with an uptime of 200 s and a count of 3 GB, gives each day 1 GB. If rule 8 is meant of each day's total, they could all go in those 200 s. That would be wrong where only the agent restarted then.
- **Does rule 6 have to hold on a failing disk too?** If the first copy of the catalog is damaged, the sync that mends it fails, and a power cut then garbles the second in the next run, the file can't be opened. A run can't tell which of two equal copies is really on the disk. Numbering the copies would tell it, but changes the file's format.
- **What counts if a link is changed from 64 to 32 bits while it reads 0?** If its value before the fall doesn't fit in 32 bits, any new value is less, even if the counter only ran on. So it counts no bytes, as at any change of width, where the ticket's rule would count them all.

## Rules that must always hold
1. A block's total and its peak stay exact, however often it's shaved.
2. Every true rate lies within the range that's reported for it.
3. A period that I've pinned never loses bits.
4. A counter reset never appears as a burst.
5. The file never grows.
6. A crash or a power cut, even during compaction, never costs me history that was already saved.
7. A counter that falls to 0 and reads 0 for a while, however long, never gives me a burst or a false peak.
8. A restarted uptime never adds bytes to a total that the link may not have carried.

## Other rules
- A step is a gap, with no rate, if any part of it lies between two readings that are more than a step and a half apart, or that show a reset, an unclear fall or a rise faster than the link, or that left the counter time to wrap unseen.
- A true rate is the average over one step. The bytes between two readings are spread evenly over the time between them.
- Even if the uptime runs on, a fall counts as a wrap only if that gives a rate at most a quarter above one that the link has just been seen to carry. Any other fall leaves a gap, in which the new count is unplaced if the link could have carried it.
- When a counter falls to exactly 0, whatever its width or the uptimes, every interval is a gap, up to and including the one in which it leaves 0, in this run of `record` or a later one. The fall counts no bytes, and is never a wrap. Leaving for the old value or more counts none either. Leaving for less counts the new value as unplaced, if the link could have carried it in that interval.
- `record` reports such a fall as one reset, a return to the old value or more as one rebound, and nothing else for that stretch, not even a late reading or a change of width.
- A file from the first version may have a link at 0, with no record of its fall. It's taken to have fallen if the file holds any of its bytes since it last started afresh. Leaving 0 is then a rebound, whatever the value.
- Outside such a stretch, if the uptime shows a restart but the counter hasn't fallen, the interval is a gap and one reset. Only the rise counts, as unplaced, and nothing does if the link couldn't have carried it.
- When no shaving could make room for a link's new blocks, `record` shaves nothing more and stops, until someone unpins or forgets a period. Some bits may be left even then, since links don't share pages, and a long run stores about half a page of exact blocks at once.
- A chart's rates and a block's peak are those of the measured steps. A total also has the bytes that were counted during gaps, which `blocks` lists as unplaced. Those include a late reading's wrap, if it's within the margin. A gap that crosses blocks shares them by time.
- A link may seem a sixteenth and one second faster than its speed before a rise counts as impossible.
- A counter that falls to more than 0, and then leaps back to its old value or above, is taken to have given one false reading, unless the uptime shows a restart since the reading before the fall. The leap is a gap, and its bytes aren't counted. But if the fall came straight after a gap or the first reading, and as a wrap would have a rate within a quarter of the leap's, the link is taken to be busy, and the leap is a rise. That doesn't apply to a fall to nearly 0, which is 1/256 of the wrap's bytes or less.
- Unless the uptime shows it, a reset can't be seen if the counter has already passed its old value by the next reading.
- After 10,000 steps with no reading, a link starts afresh, and the bytes in between aren't counted. Those of the step that it left unfinished are unplaced. Changing a link's counter width counts as a reset.
- A step only appears once a reading has reached its end.
- A reading is refused if it's more than ten minutes in the future, or if its line has no newline.
- A pin protects every block that it touches, and may be in the future. It can't bring back bits that are already gone. `forget` spares pinned blocks, but `verify --drop-damaged` can't.
- Each doubling of a block's age costs it one bit. Each halving of its peak below the link's speed costs half a bit, up to four. Age is counted from the file's newest reading, and a link's unfinished block is never shaved or forgotten.
- A file takes at most one link for every two pages, and only the links and pins that its catalog has room for. Links can't be removed.
- A long `record` or `forget` saves as it goes, so a crash may leave it partly done. A `create` that's killed leaves a file that has to be deleted.
