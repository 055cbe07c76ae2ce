# Notes

README.md explains the terms that are used here.

## Open questions
None.

## Rules that must always hold
1. A block's total and its peak stay exact, however often it's shaved.
2. However much has been shaved, every true figure lies within the range that's reported for it. That covers each rate, and `usage`'s mean, 95th percentile, peak and count above.
3. A period that I've pinned never loses bits.
4. A counter reset never appears as a burst, and a counter that falls to 0 never gives me a burst or a false peak, however long it reads 0. On a link whose uptime I trust, a reset that the uptime doesn't show rests on my promise.
5. A restarted uptime never adds bytes to a total that the link may not have carried. That's about a whole gap, and not each day's share of it.
6. If I trust a link's uptime, each wrap to more than 0 is measured exactly, given true, timely readings with uptimes and no time to wrap unseen.
7. The file never grows.
8. A crash or a power cut, even during compaction, never costs me history that was already saved.
9. One unreadable sector costs me at most the page that it's in, and a damaged page never stops another link's readings from being saved.
10. A poll that's waiting for input never holds up another, or undoes what another command saved.
11. `usage` never changes the file.
12. A rename happens whole or not at all. Straight after one, `blocks` and `chart` give for the new name exactly what they gave for the old. A refused one changes nothing, and after a crash the link has either name.
13. No command acts on just one of two values that I gave for an option.

README.md's limits give the exceptions that the owner has accepted.

## Other rules

### Steps and gaps
- A step only appears once a reading has reached its end.
- A chart's rates are those of the measured steps.
- When a link starts afresh, the bytes since its last reading aren't counted. Those of the step that it left unfinished are unplaced.

### Counters
- A link may seem a sixteenth and one second faster than its speed before a rise counts as impossible.
- An uptime shows a restart if it's less than the last reading's, or no more than the time since that reading. Unless it does, a reset can't be seen if the counter has already passed its old value by the next reading.
- After a fall that isn't taken for a wrap, the new count is unplaced, if the link could have carried it. The bytes of a rise or a wrap are unplaced if the reading is late, or there was time to wrap unseen.
- No wrap raises the rate that later falls are compared with.
- With `--trust-uptime`, only the fall's own reading needs an uptime, and the rise after such a wrap is no rebound.
- A fall to exactly 0 counts no bytes and is never a wrap, whatever the width or the uptimes. The gap runs up to and including the interval in which the counter leaves 0, in this run of `record` or a later one. Leaving for the old value or more counts nothing. Leaving for less counts the new value as unplaced, if the link could have carried it in that interval.
- `record` reports such a fall as one reset, a return to the old value or more as one rebound, and nothing else for that stretch, not even a late reading or a change of width.
- A file from the first version may have a link at 0, with no record of its fall. It's taken to have fallen if the file holds any of its bytes since it last started afresh. Leaving 0 is then a rebound, whatever the value.
- Outside such a stretch, if the uptime restarts and the counter hasn't fallen, the rise is only counted if the link could have carried it.
- A counter that falls to more than 0, and then leaps back to its old value or above, is taken to have given one false reading, unless the uptime shows a restart since the reading before the fall. That's the leap's own uptime, or the fall's if the leap has none. The leap is a gap, and its bytes aren't counted. But if no rise was measured between the fall and the last gap or the first reading, and as a wrap would have a rate within a quarter of the leap's, the link is taken to be busy, and the leap is a rise. That doesn't apply to a fall to nearly 0, which is 1/256 of the wrap's bytes or less.

### Recording
- A reading is refused if it's more than ten minutes in the future, or if its line has no newline. One UTF-8 byte-order mark at the very start of the input is skipped.
- `record` gathers input for up to half a second without the file, and then saves it as a batch. Past 1 MiB in all, a batch holds the file until half a second of silence. Other commands may run between batches.
- A long `record` or `forget` saves as it goes, so a crash may leave it partly done. A `create` that's killed leaves a file that has to be deleted.

### Shaving, pins and room
- Each doubling of a block's age costs it one bit. Each halving of its peak below the link's speed costs half a bit, up to four. Age is counted from the file's newest reading, and a link's unfinished block is never shaved or forgotten.
- A pin protects every block that it touches, and may be in the future. It can't bring back bits that are already gone, or save a block from `verify --drop-damaged`.
- When no shaving could make room for a link's new blocks, `record` shaves nothing more and stops, until someone unpins or forgets a period. Some bits may be left even then, since links don't share pages, and a long run stores about half a page of exact blocks at once.
- A file takes at most one link for every two pages, and only the links and pins that its catalog has room for. Links can't be removed.

### Damage
- Only an input/output error makes a page or a copy of the catalog count as unreadable. Any other system error stops the command, and drops nothing.
- `record` only meets a damaged page if it reads it. It reads the last page of each link that it's given, every page when it has to shave, and maybe earlier ones of a link that reads 0.
- A link that `record` left out is tried again in each batch, and its bad lines are still reported.
- `usage` needs a page if a chosen step lies within the period that `verify` would give for it.
- Once an unreadable page has been given up, `status` shows one page fewer in all.

### Times, and `usage`
- A fraction of a second in a time option is dropped.
- `usage` takes days as three small letters, and a day may be listed twice. `mon-mon` is just Monday. Hours may end at `24:00` or `00:00`, but can't start at `24:00`. A zone's name is case-sensitive.
- A month gets its `usage` rows even if the days and hours choose none of its steps. If the clocks go back into the month before, each step goes by the month that they show. With `--monthly`, a period in which no step starts has no rows.
- `usage` takes the date 1970-01-01 in any zone, and counts that day's steps from before 1970 in UTC as not recorded.

### Renaming
- `status` shows a pin on a renamed link with the new name. The pin doesn't cover a link that later takes the old name.
- A rename that's refused, or is to the link's own name, saves nothing, so an older file keeps its format. It does need a writable file, and first mends a damaged or outdated copy of the catalog.
- If OLD is unknown and NEW is taken too, `rename` names OLD. An OLD that isn't a valid name is just an unknown link.
