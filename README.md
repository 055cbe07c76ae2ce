# fade

`fade` keeps years of network traffic in one file that never grows. It's meant for an office, such as a school district's, that wants a long history of its links on one small disk.

Your own poller reads each link's byte counter every few minutes, and gives the readings to `fade`, which works out the rates. New history is exact. As the file fills, old and quiet days become less precise, but each day's total and peak stay exact. Every answer is a range, so you can see how much precision is left.

## Recording your first readings

Build the program with `stet build -o tmp/fade`, and put `tmp/fade` on your PATH. Then run the examples in order, in an empty folder.

First make a file, and add a *link* to it. A link is one counter, so each direction of a connection is a link of its own. This one runs at 100 Mbit/s, and has a counter of 32 bits. A *reading* is a line with a time, a link's name and its count of bytes.

```sh
fade create traffic.fade --size 64M
fade link traffic.fade north.in --speed 100M --counter 32
fade record traffic.fade <<END
2027-01-04T08:00:00Z north.in 3000000000
2027-01-04T08:05:00Z north.in 3900000000
2027-01-04T08:10:00Z north.in 580032704
2027-01-04T08:15:00Z north.in 1200
2027-01-04T08:20:00Z north.in 450001200
END
```
```text
5 readings recorded, 1 wrap, 1 unclear fall
```

That line is the *tally*. The count fell twice. A counter falls when it *wraps*, by passing its highest value and going on from 0, or when it's *reset*, as by a reboot. At 08:10, a wrap fits the traffic just before, so it's taken for one. At 08:15, a wrap would mean a sudden burst of nearly 100 Mbit/s. That's probably a reset, but the readings can't show which, so it's an *unclear fall* and gets no rate.

```sh
fade chart traffic.fade north.in --from 2027-01-04T08:00:00Z --to 2027-01-04T08:20:00Z
```
```text
start                 mean bit/s    peak bit/s    bits   █ mean ▒ maybe ─ peak · maybe
2027-01-04T08:00:00Z  24.0M..24.0M  24.0M..24.0M  exact  ████████████████████████████
2027-01-04T08:05:00Z  26.0M..26.0M  26.0M..26.0M  exact  ██████████████████████████████
2027-01-04T08:10:00Z  not measured
2027-01-04T08:15:00Z  12.0M..12.0M  12.0M..12.0M  exact  ██████████████
```

Time is cut into *steps*, which are five minutes long by default, and a step's rate is its average. A step whose rate is known is *measured*, and any other is a *gap*. Steps are stored in *blocks*, which are a day long by default. Each block has a total, and a *peak*, which is its busiest measured step.

```sh
fade blocks traffic.fade north.in
```
```text
start,total_bytes,unplaced_bytes,peak_bytes,peak_at,measured_steps,bits
2027-01-04T00:00:00Z,2325001200,1200,975000000,2027-01-04T08:05:00Z,3,exact
```

The counter showed 1,200 bytes after its fall, so the link carried at least those during the gap. Such bytes are *unplaced*: they're in the block's total, but in no step's rate.

## How history fades

Each step's rate is stored as a short code. When the file runs out of room, `record` *shaves* the last bits off the codes, in old and quiet blocks first, and each bit that's lost makes a range about twice as wide. A *pin* keeps a period from being shaved, as for an investigation.

This example pins one day, and then puts five years of made-up traffic in a file of just 1 MiB.

```sh
fade create years.fade --size 1M
fade link years.fade school --speed 100M --counter 64
fade link years.fade depot --speed 1G --counter 64
fade pin years.fade case-17 --from 2021-02-02 --to 2021-02-03
awk 'BEGIN {
  for (step = 0; step <= 1826 * 288; step++) {
    time = 1609459200 + 300 * step
    printf "%.0f school %.0f\n%.0f depot %.0f\n", time, school, time, depot
    is_busy = step % 288 >= 14 * 12 && step % 288 < 22 * 12
    school += (is_busy ? 60 + step * 7 % 31 : 1 + step % 3) * 37500000
    depot += (100 + step * 11 % 97) * 37500000
  }
}' | fade record years.fade
fade chart years.fade school --from 2021-02-01T13:00:00Z --to 2021-02-01T16:00:00Z --every 1h
```
```text
1,051,778 readings recorded
start                 mean bit/s    peak bit/s    bits   █ mean ▒ maybe ─ peak · maybe
2021-02-01T13:00:00Z  1.95M..2.26M  2.93M..3.33M  5      █
2021-02-01T14:00:00Z  70.0M..80.1M  90.0M..90.0M  5      ███████████████████████▒▒▒▒───
2021-02-01T15:00:00Z  69.1M..80.1M  79.1M..90.0M  5      ███████████████████████▒▒▒▒···
```

That day's codes have 5 bits left, so the true mean of the hour from 14:00 is somewhere from 70.0 to 80.1 Mbit/s. In the bars, "maybe" is the stretch from a range's low end to its high end. The whole day's mean and peak are still exact, apart from being rounded outward to three digits, and the pinned day after it has lost nothing.

```sh
fade chart years.fade school --from 2021-02-01 --to 2021-02-03 --every 24h
```
```text
start                 mean bit/s    peak bit/s    bits   █ mean ▒ maybe ─ peak · maybe
2021-02-01T00:00:00Z  26.3M..26.4M  90.0M..90.0M  5      █████████─────────────────────
2021-02-02T00:00:00Z  26.3M..26.4M  90.0M..90.0M  exact  █████████─────────────────────
```

## Finding the links that need upgrading

`usage` ranks the links by how full they are in the hours that matter to you.

```sh
fade usage years.fade --from 2025-10-01 --to 2025-12-01 --monthly \
  --zone America/Chicago --days mon-fri --hours 08:00-15:30
```
```text
period   link    speed  mean bit/s    p95 bit/s     p95/speed  peak bit/s    time above    measured  bits
2025-10  school  100M   65.2M..65.4M  88.9M..89.4M  88%..90%   90.0M..90.0M  48.2h..53.1h  100%      10
2025-10  depot   1.00G  147M..149M    191M..193M    19%..20%   195M..196M    0h..0h        100%      9
2025-11  school  100M   74.9M..75.1M  88.9M..89.2M  88%..90%   90.0M..90.0M  48.2h..53.3h  100%      10
2025-11  depot   1.00G  147M..149M    191M..193M    19%..20%   195M..196M    0h..0h        100%      9
```

Each link has a row for the whole period, or with `--monthly` for each local month. Links go by the high end of their 95th percentile as a share of their speed, and then by name, with the unmeasured ones last.

A step is chosen if it starts in the period and, on the zone's clock, in the days and hours. By default that's every hour of every day, in UTC. A bare date is the start of that local day. An hour that the clocks repeat counts twice, and one that they skip doesn't count. Days may be like `wed,sat-mon`. Hours leave out their end, and may pass midnight, as in `22:00-02:00`, where each step still goes by its own day.

The figures are of the chosen steps that were measured, so a gap is never a zero, and unplaced bytes count nowhere.

- `p95` is the 95th percentile. Of n rates it's the kth smallest, where k is 0.95 × n rounded up.
- `time above` adds up the steps whose rate is more than `--above` percent of the speed, by default 80.
- `measured` is the share of the chosen steps that have a rate.
- `bits` is the fewest left in any of those steps' blocks.

`--csv` gives whole numbers, with rates in bits per second and `above` in steps. It quotes a name that has a comma or a quote in it.

## Feeding it from a poller

Poll at least once a step, and give `record` lines of `TIME LINK COUNTER [UPTIME]`. You can run it once for each poll, or keep it running on a pipe. It skips a reading that isn't after its link's last, so after a crash just run it again.

`record` leaves the file free while it waits for input. By the time that its input has been silent for two seconds, it has saved the whole lines that it was given. When more comes, it carries on from whatever the file then holds, and it prints one tally at the end. Once its input has passed 1 MiB, it holds the file for as long as more keeps coming.

### Uptimes

`UPTIME` is the seconds since the counter or the agent that reports it last restarted, whether the device did or not. Give it if you can, because a restart that it shows is never taken for a wrap or a rise. If it restarts and the counter hasn't fallen, that's a gap in which only the counter's rise is counted. By default, an uptime that runs on settles nothing, since a counter can be cleared while its agent keeps running.

With `link --trust-uptime`, you promise that the link's uptime always restarts with its counter. A fall to more than 0 with an uptime that runs on is then a wrap, at any rate that the link could have carried, so surges keep their bytes and peaks. Running `link` without the option turns it off. Changing it is no reset, and only affects later readings.

### The tally's words

| Words | What happened | Does it get a rate? |
|-|-|-|
| wrap | The count fell, and as a wrap that's at most a quarter faster than the traffic just before, or a trusted uptime ran on. | Yes |
| reset | The uptime restarted, or the counter's width was changed, or the count fell to 0 or in a way that no wrap at the link's speed explains. | No |
| unclear fall | The count fell, and that may have been either a reset or a wrap during a surge. | No |
| rebound | The count fell and then leapt back to its old value or above, so the low count is taken to be false. The leap adds no bytes. | No |
| impossible jump | The count rose by more than the link could have carried. That adds no bytes. | No |
| possible unseen wrap | The link is fast enough that its counter could have gone all the way round once more between the readings. | No |
| late reading | The reading came more than a step and a half after the last. | No |
| old reading skipped | The reading wasn't after its link's last, so it was ignored. | No |

A poller may write 0 when a device doesn't answer. A counter that falls to 0 leaves a gap until it has left 0 again.

## Looking after the file

The file keeps blocks in *pages*, each of which holds some blocks of one link. Its *catalog* lists the links, the pins and those pages, and the file has two copies of it. After shaving, the smaller blocks are packed into fewer pages, which is called *compaction*.

### Renaming a link

```sh
fade rename traffic.fade north.in adams.in
fade status traffic.fade
```
```text
64.0 MiB, with steps of 5m in blocks of 24h
1 of 5208 pages in use

link      bit/s  counter  stored   last reading
adams.in  100M   32-bit   1.1 KiB  2027-01-04T08:20:00Z
```

It's still the same link, with its history, speed, counter width, trust in its uptime, pins and place in `status`. The next reading under the new name carries on from the last one, with no reset or gap, and `usage` shows the new name even for old months. Renaming works in a full file, and with a damaged page.

The old name is unknown from then on, so change it in the poller too. It's also free for another link, so two links can swap names through a third. A name is 1 to 64 ASCII letters, digits or signs, and case matters. Links are never merged, so a name that another link has is refused. Renaming a link to its own name changes nothing.

### Damaged pages

A page is *damaged* if it holds the wrong bytes, or the disk can't read it. `verify` lists such pages, and `verify --drop-damaged` gives them up, along with their blocks.

```sh
fade verify traffic.fade
```
```text
no page is damaged
```

If a link's last page is damaged, `record` names that link once on standard error, leaves its readings out of the tally, and saves all the others. Give that link's readings again after `verify --drop-damaged`, before any newer ones. Shaving passes over a damaged page, and doesn't drop it. A run that meets one says so, and exits with 3 even if lines were bad too, or with 4 if the file is full.

## All the commands

| Command | What it does |
|-|-|
| `create FILE --size 64M [--step 5m] [--block 24h]` | Makes the file, and sets the length of its steps and blocks. |
| `link FILE NAME --speed 1G --counter 64 [--trust-uptime]` | Adds or changes a link. |
| `rename FILE OLD NEW` | Gives a link another name. |
| `record FILE [READINGS]` | Adds readings, by default from standard input. |
| `chart FILE LINK [--from T] [--to T] [--every 1h] [--csv]` | Shows the ranges of the mean and peak rates in bits per second, and in CSV of the bytes too. |
| `usage FILE --from T --to T [--zone NAME] [--days LIST] [--hours HH:MM-HH:MM] [--above PERCENT] [--monthly] [--link LINK] [--csv]` | Ranks the links by how full they are in the chosen hours. |
| `blocks FILE LINK` | Lists each block's total, its peak step and the bits it has left, as CSV. |
| `pin FILE NAME --from T --to T [--link LINK]`, `unpin FILE NAME` | Stops a period from fading, or lets it fade again. |
| `forget FILE --before T` | Deletes old blocks that aren't pinned. It refuses a time that's more than ten minutes in the future. |
| `verify FILE [--drop-damaged]` | Finds damaged pages, or gives them up. |
| `status FILE` | Shows the space in use, the links and the pins. |

A time is seconds since 1970, or RFC 3339 as in the examples, and an option also takes a date such as 2027-01-04. An option refuses a number of 4, 6, 8 or 12 digits, which looks like a year or a date with no dashes. Days are in UTC, unless you give `usage` a zone, and `--to` isn't included.

Every command refuses an option that's given twice. So to pin two links, or two periods, make two pins.

| Exit code | What it means |
|-|-|
| 1 | Some lines were bad, and the rest were recorded. |
| 2 | The command was refused. |
| 3 | The file is unreadable or damaged. |
| 4 | The file is so full of pins and totals that shaving can't make room. |

## Limits

### Wraps and resets

- With no uptime, or one that runs on and isn't trusted, a 32-bit counter's reset can pass for a wrap, at up to a quarter above the rate just before it.
- A fall is only compared with that rate if the rate was measured over at least half of the time between the fall's two readings, or half a step. So a true wrap that follows two polls in quick succession leaves a gap, in which only the new count is counted. A link that's always polled that way can lose most of its wraps.
- A wrap in a surge of more than that quarter can't be told from a reset, unless the link trusts its uptime. It leaves a gap, as do the wraps that follow until a rise has been measured, so a 32-bit counter can miss a day's real peak. Use a 64-bit counter where you can.
- On a link that trusts its uptime, a counter that's cleared while the uptime runs on can show as a burst, at up to the link's speed, and add up to 4.3 GB if it has 32 bits. So can a false low count that isn't 0, and the return from it. Such peaks and totals stay when the option is turned off.

### Zeros and false counts

- A port that was reset to 0 and stays idle shows as not measured.
- A link's first reading is trusted even if it's 0, and so is the first after 10,000 steps with none. If the device hadn't answered that poll, its next count can show as a burst.
- A false count that isn't 0 can add its whole value to a total. The return from it can show as a burst if it came with a restarted uptime, or straight after another false count or a gap, or if it passed for a wrap.
- If a link is changed from 64 to 32 bits while it reads 0, and its count before the fall doesn't fit in 32, leaving 0 counts nothing.

### Bytes in gaps

- Where there are gaps, a total and a chart's `bytes_high` cover only the bytes that were counted, and the link may have carried more.
- A gap's bytes are shared among its days by time, even days when the device was off. A restarted uptime adds no bytes to the gap as a whole, but one day's share may be more than that day carried.

### Polls that have to wait

- Polls that are waiting for the file run in any order, and readers that overlap can keep them waiting. Any reading that isn't after its link's last is skipped, even if it was never recorded, so a poll that's overtaken is lost.
- A poll waits while `usage` works out its figures, but not while it prints them.
- `record` can take more than two seconds to save, if it has to wait for the file or shave a large one.

### `usage`

- `usage` goes by each link's present speed, even for old months. After an upgrade, the months before it look emptier than they were, in their share, their rank and their time above.
- A 32-bit link whose surges are gaps can look quiet in `usage`.
- The zones' rules are built into the program. If a zone changes its rules, build it again with a newer Stet.
- `usage` takes about 1 GB of memory for a year of 1-second steps.

### Room in the file

- Large pins cost other days their bits, without warning.
- A damaged page can't be shaved, so the file is full a little sooner until it's dropped.

### Crashes and failing disks

- A crash or a power cut loses nothing that was saved. But a damaged copy of the catalog, then a failed sync and then a power cut can lose the whole file, so keep a backup.
- An unreadable sector costs the page that it's in. Apart from `record`, commands that need the page stop until `verify --drop-damaged` gives it up, and the file never uses it again. So if a whole disk has gone away for a while, wait for it before you drop anything.
- An unreadable copy of the catalog is written again. If it stays unreadable, the file goes on with one copy, which a power cut during a save could tear.
- `verify` doesn't report a damaged copy of the catalog, or a sector that can't be written. Such a sector can stop recording.

### Other versions

- Files from earlier versions open as they are. Once this version has written to one, a version from before `link --trust-uptime` can't read it. Every version since then can.

## How it works

src/main.stet runs each command, and the other modules in src/ do the work. Each begins by saying what it's for.

- For `record`, `input` reads lines, `batches` takes them a batch at a time, and `recorder` gathers them into blocks. `met_damage` says what a damaged page does to a run.
- `counter` and `meter` turn readings into steps. To follow one reading, start at the top of src/meter.stet.
- `scale` gives each step a nested logarithmic code, `planes` lays the codes out so that shaving is truncation, and `block` adds the exact total and peak.
- `fading` chooses the bits to shave. `history` makes each change to the file, through the copy-on-write `pages` of a `fixed_file`.
- `chart` works out a chart's rows. `schedule` chooses steps by the clock, `usage` works out their figures, and `ranking` orders the links.
- A module refuses a command by failing with a case from `refusal`.

A module's tests are beside it, src/commands/ tests whole commands by subject, and the scripts in test/ try the built program. Run `stet prove` and `stet test --scripts` to check them all.

On a four-core machine, five years of 100 links (53 million readings, 1.6 GB of text) went into a 64 MiB file in about 20 s, with 14 MB of memory. The busiest link's oldest school days kept 9 bits. One more poll of all the links took under 10 ms, and so did a five-year chart. `usage` ranked all the links over the five years in 2 s, with 22 MB.

## What's proved, and what's only tested

A rule that's *proved* has been checked by Stet's prover for every input. One that's *only tested* has been tried on examples and generated inputs. Each rule is proved of one stage of the program, whenever that stage finishes. That a command hands each stage what you typed, and saves or prints its answer, is only tested.

These are the short answers for the promises in SPEC.md.

- **Do each block's total and peak stay exact?** It's proved that a new block has the total and the peak of its steps, and that shaving and compaction change neither. That every block reaches the disk and comes back as it was written is only tested.
- **Does every true rate lie within its range?** This is proved of a chart's rows and of `usage`'s figures, given the link's blocks, however much they were shaved. Finding those blocks and printing the ranges are only tested. A gap has no rate, and the rates are only as true as the readings.
- **Does a pinned period keep its bits?** It's proved that compaction and `forget` write back unchanged each pinned block that they read. That reading a page gives all of its blocks is only tested. A pin can't save a damaged page.
- **Can a reset appear as a burst?** It's proved that a reset counts no more bytes than the link carried, or else a rate at most a quarter above the one just before it. The exception is a reset that a trusted uptime doesn't show. Carrying a link's state from one run of `record` to the next is only tested.
- **Can the file grow?** It's proved that once the file is made, every write goes through one function. That the write doesn't pass the end of the file is checked there, on every call.
- **Do old and quiet blocks fade first?** This is only tested.

The rest of this section gives the details, with the code that has each stage's claims. The longer arguments are in src/proofs/.

**Readings** (`Meter.advance`, `reset_is_no_burst`, `reset_magnifies_no_spike`, `rise_after_restart_is_measured`)

A poll is *on time* if it's within a step and a half of the last. A *good* poll is on time, on a link that kept to its speed, with no reset, restart or change of width, and no time to wrap unseen. A link *starts afresh* after 10,000 steps with no reading.

- A reset counts no more bytes than the link carried, or else a rate at most a quarter above the one measured just before it. The exception is a reset that a trusted uptime doesn't show.
- Unless a trusted uptime runs on, a fall only gets a rate if an earlier rate *vouches* for it: the fall, as a wrap, is at most a quarter faster, and the earlier rate lasted at least half as long, or half a step. Straight after a rise, such a fall has at most four times that rise's bytes. No fall raises the rate that vouches for the next.
- A restart that the uptime shows gets no rate, and nor does a poll that isn't on time.
- If a counter wasn't reset and the link kept to its speed, any rate that's given between two readings comes from just the bytes that it carried, wraps included.
- A good poll does get a rate if it's a rise, or a wrap to more than 0 that's vouched for, unless it follows a fall that left a gap.
- After a restart that the uptime shows, to a count above 0, a good poll that's a rise gets its rate and its bytes. The exception is one whose own uptime shows no restart since the reading before that one.
- If a link trusts its uptime and keeps to its speed, a wrap to more than 0 with an uptime that ran on counts just its bytes, and isn't taken for a false count, unless the link changed its width or starts afresh. It gets a rate just when the poll is on time and there was no time to wrap unseen.
- Steady traffic ends a gap, however busy the link is: if the next two polls are good, and are a wrap and then a rise, the rise gets a rate. Neither's rate may be more than a quarter above the other's, and the wrap has to end at a count above 1/256 of its bytes.
- When a counter falls to 0, no interval gets a rate from that fall up to the one in which it leaves 0, however long that takes, unless the link starts afresh first.
- Whatever the uptimes, no more bytes are counted between two readings than the link carried, if the counter ran on, or was reset and the uptime shows it. On leaving 0, that's what it carried since the count before the fall.

These are only tested: reading lines, telling the return from a false count that isn't 0 from real traffic, carrying a link's state from one run to the next, and finding a fall to 0 in an older file.

**Steps and blocks** (`Meter.advance`, `Track.advance`, `Block`, `Layout.pack`)
- An interval's bytes are shared among its steps by time, with none lost or added, and a gap makes a gap of every step that it touches.
- Each step goes in its own place in its own block. Every counted byte is in one block's total or in the unfinished step.
- A block's total is the sum of its steps and its unplaced bytes, and its peak is its largest step. Each measured step lies in its range, and just the gaps have none. No shaving changes any of that.
- Until a block is shaved, each range is a single amount, and reopening the block gives back just what it was made from.
- Packing blocks into pages keeps them all, in order, and a page's bytes decode to the same blocks.

These are only tested: that no byte is lost or counted twice where one run of `record` takes over from the last, and that `record` passes each of its blocks on to be stored.

**Charts** (`chart.each_row`, `Traffic`)
- Given a link's blocks in order, each row has the right number of measured steps, and its ranges hold their true sum and peak. So do the mean and peak rates that are worked out from it.

These are only tested: finding a period's blocks in order, cutting the period into rows, a row's unplaced bytes, that a row of whole blocks is exact, how narrow the other ranges are, and printing them.

**Usage** (`usage.measure`, `run`)
- Given a link's blocks and a set of steps, the number of those that were measured is right. Their true mean, 95th percentile, peak and count above each lie in their range, however much was shaved. There are no figures just when none was measured.
- `usage` never writes to the file, or opens it for writing.

These are only tested: choosing and counting the steps, finding their blocks, that no range is wider than a chart's steps give, that unshaved figures and whole blocks' mean and peak are exact, `bits`, the order of the rows, printing them, and that the file is closed first.

**Pins, compaction and `forget`** (`History`)
- When compaction rewrites pages, it writes every block that it has just read from them, with the same total and peak, and ranges that are still true. A block with a pinned second in it, or an unfinished one, is unchanged.
- When `forget` rewrites pages, it keeps just the blocks that are pinned, unfinished or too new, unchanged.
- `forget` never acts on a time that's more than ten minutes ahead of the clock.
- When `record` rewrites a link's last page, it writes the new blocks, and all the earlier ones that it read from that page, unchanged.
- Only those three and `verify --drop-damaged` call the code that replaces pages, and only `unpin` removes a pin.

These are only tested: that `verify --drop-damaged` drops just the damaged pages, that changing a link with `link` keeps its history, that reading pages gives all of their blocks, that compaction and `forget` reach every page that they should, which blocks fade first, that shaving makes room, that readings are only refused when it can't, and that a damaged page stops no other link's readings, and stays where it is.

**Waiting for input** (`batches.record`)
- Before `record` waits for another batch of input, it has saved the catalog since the last line that it took in.

These are only tested: that the save has all of those lines, that it comes within two seconds, that the file is then free, and that other commands' changes are kept.

**Renaming** (`History.rename_link`, `rename`)
- A rename to a valid name is refused just when no link has the old name, or another has the new one.
- It changes nothing in the catalog but that name, in the link and in its pins. The new name finds the link that the old one did, and every block that was pinned still is.
- One that's refused, or is to the same name, leaves the catalog as it was and saves no new one.

These are only tested: that a rename is saved, that `blocks` and `chart` then print the same, that readings carry on, that it works in a full file or with a damaged page, and that a crash leaves the old name or the new.

**The file** (`Pages`, `FixedFile`)
- A page that's in use is never written over. What's proved is that only pages on the free list are written, and that the list only grows once a catalog has been saved.
- A save syncs the pages to the disk first, and then each of the catalog's two copies. No command writes a copy until it has synced everything else.
- Once the file is made, every write goes through one function. That it doesn't pass the end of the file is checked there, on every call.

Every page's checksum is checked when it's read. These are only tested: that the free list has no page that's in use or was given up as unreadable, when the file is opened or later, that a page comes back from the disk as it was written, that filling its last sector stays inside it, telling an unreadable sector from other errors, that one costs at most a page, and surviving kills, power cuts and runs at the same time.

test/years.py tries all the stages together. It compares five years of made-up traffic with what the built program reports.
