# Reviews

Each finding below has since been mended, or accepted by the owner as one of README.md's limits.

## 2027-01-08, of 90aee90

### What I tried
All of this was on the built program. It found only what's listed below.

- About 700 random small files, checked against a separate model of their true traffic. They had odd steps and blocks, uneven polls, outages and resets, and mixed `record`, `pin`, `unpin`, `forget` and `rename`, often until full. I compared `blocks`, `chart`, and `usage` in ten zones.
- 200 kills of `record` in a file that had to shave, 79 of `rename`, three runs of `record` at once, and a poller that stalls for 100 s.
- Wrong bytes in each sector of a file in turn. Files that were cut short, lengthened, linked, or replaced while in use. Closed outputs, and the program piped into itself.
- Odd names, speeds, times and row lengths.
- Five years of 100 links, in 64M and 6M, with hourly blocks and with a large pin, and a year of 1-second steps.

### Bugs

**1. Piping the program into its own `record` can hang for good, and stops all later polls.** Here a poller gets its links from `status`:

    fade create h --size 1M
    fade link h a --speed 1G --counter 64
    fade status h | awk '/-bit/ {print 1799000000, $1, 5}' | fade record h

It should record the reading and end, or at the least give up and free the file. README.md says that `record` holds the file until its input ends, but this follows its advice of one run for each poll, and sometimes works.

It hung in 44 runs of 50. Begin with `(sleep 1; fade status h) |` to see it reliably. `status` then says "waiting for the lock on h", and was still waiting when I killed it after 40 s. A later, ordinary `record` waits too, so nothing is recorded for any link until someone kills the pipeline.

**2. A restart that the uptime shows is taken for a false count, if the next reading has no uptime.** On the same new link, record:

    2027-01-04T08:00:00Z a 100000000 1000
    2027-01-04T08:05:00Z a 200000000 1300
    2027-01-04T08:10:00Z a 50000000 60
    2027-01-04T08:15:00Z a 950000000

The day's total should be 1050000000, and its peak 900000000. NOTES.md says that a leap back is no rebound if "the uptime shows a restart since the reading before the fall", and the uptime of 60 does.

`record` reports "1 reset, 1 rebound", and `blocks` gives a total of 150000000 and a peak of 100000000. With an uptime of 360 on the last line, both are right.

### For the owner to decide
I saw each of these, and each may be deliberate. The limits that you've already accepted in README.md aren't repeated.

1. **Should `usage` warn when a 32-bit link's gaps are its surges?** I gave two 100M links the same 28 days: 20M, with 95M in every tenth step. The 64-bit one has a 95th percentile of 95M, and 67 hours above. The 32-bit one shows `20.0M..20.0M`, 11.5 hours, "91%" measured and `exact`, and ranks last. README.md says that such a link can miss a day's peak, but not that a link that needs upgrading can look quiet. With `--trust-uptime` and uptimes, it's right.
2. **Should skipping a reading that was never recorded be an error?** README.md says that `record` skips "readings that it already has", but it skips all that aren't after the link's last. One new poll, and then the 500 readings before it, gave "500 old readings skipped" and exit 0. So after a crash, a full file or a damaged page, the missed readings can never be added if a live poll gets in first.
3. **Should one link's damaged page stop the other links' polls?** With wrong bytes in the last page of one of three links, `record` exits with 3 and saves none of the poll's three readings. That lasts until `verify --drop-damaged`. Unless the poller keeps its readings, one sector then costs more than the one page of rule 11.
4. **Should `forget` refuse a time in the future?** `--before 2026100208`, meant as 08:00 on 2 October 2026, is read as seconds, in 2034. It deleted all ten finished days, where one was meant. Likewise `pin --from 2026` and `--from 202610` mean moments in 1970.
5. **Should anything warn that pins are costing the rest of the history its bits?** With 441 days of 100 links pinned in 64M, five years went in with exit 0. The link that I checked had no bits left in 1,295 of its 1,385 other days, and 6 in its newest. With no pin, its oldest kept 7. That `record` also took 105 s, against 18 s.
6. **Should `verify` report a damaged copy of the catalog?** With the first copy overwritten, it says "no page is damaged". The next write mends it unseen, so an early sign of a failing disk is lost.
7. **Does `usage` have to fit a small machine when steps are short?** One link's year of 1-second steps, in a 64M file, took 1 GB of memory.

## 2027-01-08, a second look, of c870672

The code hasn't changed since the review above, so its bugs and questions are still open.

### What I tried
I looked where that review didn't, on the built program. It found only what's listed below.

- About 1,700 power cuts, rebuilt from the real writes of `record` while it shaved, `forget`, `rename` and `pin`, with unsynced sectors kept, lost or garbled. Also an error in each of their writes and syncs. Nothing saved was lost, and running the command again gave the same totals and peaks.
- Each sector of a small file in turn giving input/output errors through 40 days of recording, first on reads, and then on writes too.
- 120 files written by three earlier versions, half of them full of pins, and then read, renamed and recorded in by this one.
- Polls that queue for the file, repeated options, odd ways to write options and paths, signals, and a full disk under the output.
- Two years of 1,000 links in 64M, five years of 300 in 16M, and five years given one link at a time. Each took under a minute.

### Bugs

**1. Polls that wait for the file run in any order, and the overtaken ones are thrown away.** Here one slow poll holds the file while five more arrive, in order and a second apart:

    fade create h --size 1M
    fade link h a --speed 1G --counter 64
    sleep 7 | fade record h &
    for i in 1 2 3 4 5; do
      sleep 1; echo $((1799000100 + 300*i)) a ${i}000000 | fade record h &
    done
    wait; fade blocks h a

The day should have 4000000 bytes in 4 measured steps, as it does without the slow poll. README.md says to run `record` once for each poll, that a poll "waits", and that it only skips readings that it already has.

None of 20 runs gave that, and 10 had no block at all. An overtaken poll says "1 old reading skipped" and exits with 0, and it can never be recorded afterward. On a link that already has history, those steps become a gap, so their peak is lost.

`usage` alone can cause it. With 10 links, 180 days of 1-second steps and a poll each second, five runs of `usage` cost 17 of 40 polls. It takes a hold of more than a step, so with 5-minute steps it needs something like a stalled poller. Unlike in question 2 above, nothing has failed, and the user gave every reading in order.

**2. `pin` with two `--link` options silently pins only the last.** Each direction is a link of its own, so this is a natural way to pin one school:

    fade pin h case --from 2025-01-01 --to 2025-01-02 --link north.in --link north.out

It should pin both, or be refused with exit 2, since a period that I've pinned never loses bits (rule 3).

It printed nothing and exited with 0, and only `status` shows that `north.in` was left out. After I recorded 694 days of both links in 256K, that day was `exact` for `north.out`, and had 2 bits left for `north.in`. Likewise, a second `--from` and `--to` silently replace the first period.

**3. The return from one false low count is a burst, if the fall passed for a wrap.** On a link with `--speed 100M --counter 32`, and no `--trust-uptime`, record:

    2027-01-04T08:00:00Z a 2200000000
    2027-01-04T08:05:00Z a 3200000000
    2027-01-04T08:10:00Z a 1000
    2027-01-04T08:15:00Z a 3700000000

The last interval should be a gap with no bytes, and the day's peak at most 1094968296, which is the supposed wrap. NOTES.md says that a fall to more than 0 and a leap back to the old value or above are one false reading, and neither of its exceptions applies. README.md only allows such a burst on a trusted link, with a restarted uptime, or straight after another false count or a gap.

`record` reports "1 wrap" and no rebound. `blocks` gives a peak of 3699999000, and the chart shows an `exact` 98.6M on a link that ran at 26.6M or less. With 2700000000 on the first line, it does find the rebound. This needs a false count just when a wrap is nearly due, so it should be rare.

### For the owner to decide

1. **Should a sector that can't be written stop all recording for good?** When a sector failed writes as well as reads, 17 of a 128K file's 32 sectors did that: those that began a copy of the catalog, and those in a page that was free. From then on each `record` exited with 3 and "the system reported an error", while `verify` said "no page is damaged", and `--drop-damaged` didn't help. NOTES.md lets such an error stop a command, but rule 11 suggests that one bad sector costs only a page. When just reads failed, it never cost more.
2. **Should readers be able to keep a poll waiting without end?** With two loops of `usage` that overlapped, as two dashboards might, a `record` waited 44 s, until both loops had ended, though one `usage` took about 4 s. That also leads to bug 1.
