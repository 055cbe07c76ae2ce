# Reviews

## 2027-01-08, of 90aee90

### What I tried
All of this was on the built program. It found only what's listed below.

- About 700 random small files, checked against a separate model of their true traffic. They had odd steps and blocks, uneven polls, outages and resets, and mixed `record`, `pin`, `unpin`, `forget` and `rename`, often until full. I compared `blocks`, `chart`, and `usage` in ten zones.
- 200 kills of `record` in a file that had to shave, 79 of `rename`, three runs of `record` at once, and a poller that stalls for 100 s.
- Wrong bytes in each sector of a file in turn. Files that were cut short, lengthened, linked, or replaced while in use. Closed outputs, and the program piped into itself.
- Odd names, speeds, times and row lengths.
- Five years of 100 links, in 64M and 6M, with hourly blocks and with a large pin, and a year of 1-second steps.

### Bugs

**1. Piping the program into its own `record` can hang for good, and stops all later polls.** Here a poller gets its links from `status`:

    fade create h --size 1M
    fade link h a --speed 1G --counter 64
    fade status h | awk '/-bit/ {print 1799000000, $1, 5}' | fade record h

It should record the reading and end, or at the least give up and free the file. README.md says that `record` holds the file until its input ends, but this follows its advice of one run for each poll, and sometimes works.

It hung in 44 runs of 50. Begin with `(sleep 1; fade status h) |` to see it reliably. `status` then says "waiting for the lock on h", and was still waiting when I killed it after 40 s. A later, ordinary `record` waits too, so nothing is recorded for any link until someone kills the pipeline.

**2. A restart that the uptime shows is taken for a false count, if the next reading has no uptime.** On the same new link, record:

    2027-01-04T08:00:00Z a 100000000 1000
    2027-01-04T08:05:00Z a 200000000 1300
    2027-01-04T08:10:00Z a 50000000 60
    2027-01-04T08:15:00Z a 950000000

The day's total should be 1050000000, and its peak 900000000. NOTES.md says that a leap back is no rebound if "the uptime shows a restart since the reading before the fall", and the uptime of 60 does.

`record` reports "1 reset, 1 rebound", and `blocks` gives a total of 150000000 and a peak of 100000000. With an uptime of 360 on the last line, both are right.

### For the owner to decide
I saw each of these, and each may be deliberate. The limits that you've already accepted in README.md aren't repeated.

1. **Should `usage` warn when a 32-bit link's gaps are its surges?** I gave two 100M links the same 28 days: 20M, with 95M in every tenth step. The 64-bit one has a 95th percentile of 95M, and 67 hours above. The 32-bit one shows `20.0M..20.0M`, 11.5 hours, "91%" measured and `exact`, and ranks last. README.md says that such a link can miss a day's peak, but not that a link that needs upgrading can look quiet. With `--trust-uptime` and uptimes, it's right.
2. **Should skipping a reading that was never recorded be an error?** README.md says that `record` skips "readings that it already has", but it skips all that aren't after the link's last. One new poll, and then the 500 readings before it, gave "500 old readings skipped" and exit 0. So after a crash, a full file or a damaged page, the missed readings can never be added if a live poll gets in first.
3. **Should one link's damaged page stop the other links' polls?** With wrong bytes in the last page of one of three links, `record` exits with 3 and saves none of the poll's three readings. That lasts until `verify --drop-damaged`. Unless the poller keeps its readings, one sector then costs more than the one page of rule 11.
4. **Should `forget` refuse a time in the future?** `--before 2026100208`, meant as 08:00 on 2 October 2026, is read as seconds, in 2034. It deleted all ten finished days, where one was meant. Likewise `pin --from 2026` and `--from 202610` mean moments in 1970.
5. **Should anything warn that pins are costing the rest of the history its bits?** With 441 days of 100 links pinned in 64M, five years went in with exit 0. The link that I checked had no bits left in 1,295 of its 1,385 other days, and 6 in its newest. With no pin, its oldest kept 7. That `record` also took 105 s, against 18 s.
6. **Should `verify` report a damaged copy of the catalog?** With the first copy overwritten, it says "no page is damaged". The next write mends it unseen, so an early sign of a failing disk is lost.
7. **Does `usage` have to fit a small machine when steps are short?** One link's year of 1-second steps, in a 64M file, took 1 GB of memory.
