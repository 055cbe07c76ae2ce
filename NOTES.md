# Notes

## Open questions
None.

## Rules that must always hold
1. A block's total and its peak stay exact, however often it's shaved.
2. Every true rate lies within the range that's reported for it.
3. A period that I've pinned never loses bits.
4. A counter reset never appears as a burst. On a link whose uptime I trust, that rests on my promise.
5. The file never grows.
6. A crash or a power cut, even during compaction, never costs me history that was already saved.
7. A counter that falls to 0 and reads 0 for a while, however long, never gives me a burst or a false peak.
8. A restarted uptime never adds bytes to a total that the link may not have carried. That's about a whole gap, and not each day's share of it.
9. A reset that the uptime shows never appears as a burst, on any link.
10. If I trust a link's uptime, each wrap to more than 0 is measured exactly, given true, timely readings with uptimes and no time to wrap unseen.
11. One unreadable sector costs me at most the page that it's in.
12. However much has been shaved, the true mean, 95th percentile, peak and count above each lie within the range that `usage` reports.
13. `usage` never changes the file.
14. Straight after a rename, `blocks` and `chart` give for the new name exactly what they gave for the old.
15. A refused rename changes nothing, and after a crash the link has either its old name or its new one.
16. No command acts on just one of two values that I gave for an option.
17. A poll that's waiting for input never holds up another, or undoes what another command saved.
18. A damaged page never stops another link's readings from being saved.

README.md's limits give the exceptions that the owner has accepted.

## Other rules
- A step is a gap, with no rate, if any part of it lies between two readings that are more than a step and a half apart, or that show a reset, an unclear fall or a rise faster than the link, or that left the counter time to wrap unseen.
- A true rate is the average over one step. The bytes between two readings are spread evenly over the time between them.
- By default, even if the uptime runs on, a fall counts as a wrap only if that gives a rate at most a quarter above one that the link has just been seen to carry, over at least half of the fall's interval or half a step. Any other fall leaves a gap, in which the new count is unplaced if the link could have carried it.
- On a link with `--trust-uptime`, a fall to more than 0 whose reading has an uptime that shows no restart is a wrap, at any rate that the link could have carried. The reading before needs no uptime, and the rise after is no rebound. If the reading is late, or there was time to wrap unseen, it's a gap with that wrap's bytes unplaced.
- No wrap raises the rate that later falls are compared with.
- An uptime shows a restart if it's less than the last reading's, or no more than the time since that reading.
- When a counter falls to exactly 0, whatever its width or the uptimes, every interval is a gap, up to and including the one in which it leaves 0, in this run of `record` or a later one. The fall counts no bytes, and is never a wrap. Leaving for the old value or more counts none either. Leaving for less counts the new value as unplaced, if the link could have carried it in that interval.
- `record` reports such a fall as one reset, a return to the old value or more as one rebound, and nothing else for that stretch, not even a late reading or a change of width.
- A file from the first version may have a link at 0, with no record of its fall. It's taken to have fallen if the file holds any of its bytes since it last started afresh. Leaving 0 is then a rebound, whatever the value.
- Outside such a stretch, if the uptime shows a restart but the counter hasn't fallen, the interval is a gap and one reset. Only the rise counts, as unplaced, and nothing does if the link couldn't have carried it.
- When no shaving could make room for a link's new blocks, `record` shaves nothing more and stops, until someone unpins or forgets a period. Some bits may be left even then, since links don't share pages, and a long run stores about half a page of exact blocks at once.
- A chart's rates and a block's peak are those of the measured steps. A total also has the bytes that were counted during gaps, which `blocks` lists as unplaced. Those include a late reading's wrap, if it's within the margin. A gap that crosses blocks shares them by time.
- A link may seem a sixteenth and one second faster than its speed before a rise counts as impossible.
- A counter that falls to more than 0, and then leaps back to its old value or above, is taken to have given one false reading, unless the uptime shows a restart since the reading before the fall. That's the leap's own uptime, or the fall's if the leap has none. The leap is a gap, and its bytes aren't counted. But if no rise was measured between the fall and the last gap or the first reading, and as a wrap would have a rate within a quarter of the leap's, the link is taken to be busy, and the leap is a rise. That doesn't apply to a fall to nearly 0, which is 1/256 of the wrap's bytes or less.
- Unless the uptime shows it, a reset can't be seen if the counter has already passed its old value by the next reading.
- After 10,000 steps with no reading, a link starts afresh, and the bytes in between aren't counted. Those of the step that it left unfinished are unplaced. Changing a link's counter width counts as a reset.
- A step only appears once a reading has reached its end.
- A reading is refused if it's more than ten minutes in the future, or if its line has no newline. One UTF-8 byte-order mark at the very start of the input is skipped.
- A pin protects every block that it touches, and may be in the future. It can't bring back bits that are already gone. `forget` spares pinned blocks, but `verify --drop-damaged` can't.
- Each doubling of a block's age costs it one bit. Each halving of its peak below the link's speed costs half a bit, up to four. Age is counted from the file's newest reading, and a link's unfinished block is never shaved or forgotten.
- A page or a copy of the catalog that gives an input/output error when it's read is damaged, like one whose checksum is wrong. Apart from `record`, a command that needs such a page stops until `verify --drop-damaged` gives it up. Any other system error stops the command, and drops nothing.
- `record` only meets a damaged page if it reads it. It reads the last page of each link that it's given, every page when it has to shave, and maybe earlier ones of a link that reads 0. A bad line is reported even if its link is left out.
- An unreadable page that has been given up is never used again, so `status` shows one page fewer in all.
- A file takes at most one link for every two pages, and only the links and pins that its catalog has room for. Links can't be removed.
- `record` gathers input for up to half a second without the file, and then saves it as a batch. Past 1 MiB in all, a batch holds the file until half a second of silence. Other commands may run between batches, and a crash may keep just the earlier ones. A link that was left out is tried again in each batch.
- A long `record` or `forget` saves as it goes, so a crash may leave it partly done. A `create` that's killed leaves a file that has to be deleted.
- `usage` takes days as three small letters, and a day may be listed twice. `mon-mon` is just Monday. Hours may end at `24:00` or `00:00`, but can't start at `24:00`. A zone's name is case-sensitive.
- A month gets its `usage` rows even if the days and hours choose none of its steps. If the clocks go back into the month before, each step goes by the month that they show. With `--monthly`, a period in which no step starts has no rows.
- `usage` takes the date 1970-01-01 in any zone, and counts that day's steps from before 1970 in UTC as not recorded.
- A fraction of a second in a time option is dropped.
- `usage` needs a page if a chosen step lies within the period that `verify` would give for it.
- A pin on one link follows that link through a rename, and `status` shows it with the new name. It doesn't cover a link that later takes the old name.
- A rename that's refused, or is to the link's own name, saves nothing, so an older file keeps its format. Like any command that may write, it still needs a writable file, and first mends a damaged or outdated copy of the catalog.
- If OLD is unknown and NEW is taken too, `rename` names OLD. An OLD that isn't a valid name is just an unknown link.
