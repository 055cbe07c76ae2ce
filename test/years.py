#!/usr/bin/env python3
"""Records five years of five links in a small file with the built program, $PROGRAM, and compares
what it reports with the traffic that was made up. The counters wrap and are reset, and the first
runs are killed partway."""
import csv
import os
import random
import subprocess
import time
from fractions import Fraction
from math import ceil, floor

START = 1609459200  # 2021-01-01
STEP = 300
DAY = 288
DAYS = 1826
SIZE = 5 << 19
PINNED_DAYS = range(59, 66)  # the first week of March 2021
BUSY_PERCENT = 30  # the middle of a school day's load

# Each link's speed, its counter's width, and whether its poller gives the uptime.
LINKS = {
    "uplink": (10**10, 64, False),
    "high": (10**9, 64, True),
    "middle": (10**8, 32, True),
    "depot": (10**8, 32, False),
    "annex": (10**8, 32, True),
}
TRUSTED = "annex"  # Its uptime always restarts with its counter, so only resets leave gaps.

# Chicago's clocks, for `time.localtime`. The program inherits this, and has to ignore it.
os.environ["TZ"] = "CST6CDT,M3.2.0,M11.1.0"
time.tzset()


def fade(*arguments):
    return subprocess.check_output([os.environ["PROGRAM"], *map(str, arguments)], text=True)


def rows(*arguments):
    return list(csv.DictReader(fade(*arguments).splitlines()))


class GapRule:
    """Says which steps NOTES.md leaves as gaps, for a link that keeps to its speed."""

    def __init__(self, width):
        self.modulus, self.pace, self.fall, self.was_gap = 2**width, 0, None, True

    def is_gap(self, before, after, shows_restart):
        seen, has_fallen = (after - before) % self.modulus, after < before
        is_reset = shows_restart or (has_fallen and 4 * seen > 5 * self.pace)
        is_rebound = self.fall and after >= self.fall["count"] and 4 * seen > 5 * self.fall["pace"]
        if is_rebound and self.fall["follows_gap"]:
            wrapped = (before - self.fall["count"]) % self.modulus
            is_rebound = 4 * max(seen, wrapped) > 5 * min(seen, wrapped) or before <= wrapped // 256
        may_rebound = is_reset and not shows_restart
        fall = {"count": before, "pace": self.pace, "follows_gap": self.was_gap}
        self.fall = fall if may_rebound else None
        self.was_gap = is_reset or is_rebound
        if self.was_gap:
            self.pace = 0
            return True
        self.pace = min(self.pace, seen) if has_fallen else seen
        return False


def poll(name, truth, gaps):
    """Yields a link's readings, and adds each step's bytes to `truth`, or None for a reset.
    The steps that have to be gaps go in `gaps`. Every other reset leaves the uptime running,
    unless that's trusted."""
    speed, width, gives_uptime = LINKS[name]
    rng, rule = random.Random(name), GapRule(width)
    count, uptime = 2**width - 10**9, 10**6
    for step in range(DAYS * DAY + 1):
        yield f"{START + step * STEP} {name} {count} {uptime if gives_uptime else ''}\n"
        is_school_time = (step // DAY + 4) % 7 < 5 and 96 <= step % DAY < 192
        is_backup_time = step % (30 * DAY) < 48
        load = (0.75 if is_backup_time else 0.3 if is_school_time else 0.01) * rng.uniform(0.8, 1.2)
        amount = int((0.95 if rng.random() < 0.001 else load) * speed * STEP / 8)
        before, is_reset = count, step % 5003 == 5002
        restarts = is_reset and (step % 2 == 0 or name == TRUSTED)
        count = amount // 10 if is_reset else (count + amount) % 2**width
        uptime = STEP // 10 if restarts else uptime + STEP
        truth.append(None if is_reset else amount)
        if is_reset if name == TRUSTED else rule.is_gap(before, count, restarts and gives_uptime):
            gaps.add(step)


def school_steps():
    """Returns each local month's steps in school hours."""
    months = {}
    for step in range(DAYS * DAY):
        clock = time.localtime(START + step * STEP)
        chosen = months.setdefault(time.strftime("%Y-%m", clock), [])
        if clock.tm_wday < 5 and (8, 0) <= (clock.tm_hour, clock.tm_min) < (15, 30):
            chosen.append(step)
    return months


def figures(amounts, speed):
    rising = sorted(amounts)
    return {
        "mean": Fraction(8 * sum(rising), len(rising) * STEP),
        "p95": Fraction(8 * rising[ceil(Fraction(95 * len(rising), 100)) - 1], STEP),
        "peak": Fraction(8 * rising[-1], STEP),
        "above": sum(800 * amount > BUSY_PERCENT * speed * STEP for amount in rising),
    }


def check_usage(name, truth, gaps, steps):
    """Each range holds the truth, and lies within what the chart's `steps` give."""
    command = ["usage", "h", "--from", START, "--to", START + DAYS * DAY * STEP, "--csv"]
    command += ["--link", name, "--above", BUSY_PERCENT]
    school = "--zone America/Chicago --days mon-fri --hours 08:00-15:30 --monthly".split()
    found = rows(*command) + rows(*command, *school)
    periods = {"all": range(DAYS * DAY), **school_steps()}
    assert [row["period"] for row in found] == list(periods)

    speed = LINKS[name][0]
    for row, chosen in zip(found, periods.values()):
        measured = [step for step in chosen if step not in gaps]
        assert (int(row["steps"]), int(row["measured_steps"])) == (len(chosen), len(measured)), row
        if not measured:
            continue
        lows = figures([int(steps[step]["bytes_low"]) for step in measured], speed)
        highs = figures([int(steps[step]["bytes_high"]) for step in measured], speed)
        amounts = [truth[step] for step in measured]
        exact = None if None in amounts else figures(amounts, speed)  # if no reset passed for a wrap
        for figure in lows:
            low, high = int(row[f"{figure}_low"]), int(row[f"{figure}_high"])
            assert floor(lows[figure]) <= low <= high <= ceil(highs[figure]), (figure, row)
            assert exact is None or low <= exact[figure] <= high, (figure, row)
            if row["period"] == "all" and figure in ("mean", "peak"):
                assert high - low <= 1, (figure, row)


def check(name, truth, gaps):
    steps = rows("chart", "h", name, "--every", "5m", "--csv")
    assert len(steps) == DAYS * DAY
    for step, (row, amount) in enumerate(zip(steps, truth)):
        assert (row["measured_steps"] == "0") == (step in gaps), (name, row)
        if step in gaps:
            assert row["mean_high"] == row["peak_high"] == "", (name, row)
        elif amount is None:
            assert LINKS[name][1] == 32, (name, row)
            assert int(row["bytes_low"]) <= 1.25 * truth[step - 1], (name, row)
        else:
            assert int(row["bytes_low"]) <= amount <= int(row["bytes_high"]), (name, row)
            assert int(row["mean_low"]) * STEP <= 8 * amount <= int(row["mean_high"]) * STEP
            assert int(row["peak_low"]) * STEP <= 8 * amount <= int(row["peak_high"]) * STEP
            if step // DAY in PINNED_DAYS:
                assert row["bytes_low"] == row["bytes_high"], (name, row)

    check_usage(name, truth, gaps, steps)

    blocks = rows("blocks", "h", name)
    assert len(blocks) == DAYS and 0 < int(blocks[3]["bits"]) < int(blocks[3 + 7 * 255]["bits"])
    for day, block in enumerate(blocks):
        measured = [s for s in range(day * DAY, (day + 1) * DAY) if steps[s]["measured_steps"] == "1"]
        if any(truth[step] is None for step in measured):
            continue  # A reset passed for a wrap, and was checked above.
        busiest = max(measured, key=truth.__getitem__)
        placed = int(block["total_bytes"]) - int(block["unplaced_bytes"])
        assert placed == sum(truth[step] for step in measured), (name, block)
        assert int(block["peak_bytes"]) == truth[busiest], (name, block)
        assert block["peak_at"] == steps[busiest]["start"], (name, block)


truths = {name: ([], set()) for name in LINKS}
with open("readings", "w") as readings:
    for lines in zip(*(poll(name, *truths[name]) for name in LINKS)):
        readings.writelines(lines)

fade("create", "h", "--size", SIZE)
for name, (speed, width, _) in LINKS.items():
    trust = ["--trust-uptime"] if name == TRUSTED else []
    fade("link", "h", name, "--speed", speed, "--counter", width, *trust)
fade("pin", "h", "case", "--from", "2021-03-01", "--to", "2021-03-08")
inode = os.stat("h").st_ino

for _ in range(5):
    run = subprocess.Popen([os.environ["PROGRAM"], "record", "h", "readings"])
    time.sleep(0.2)
    run.kill()
    run.wait()
    fade("verify", "h")

print(fade("record", "h", "readings"), end="")
assert (os.stat("h").st_size, os.stat("h").st_ino) == (SIZE, inode)
for name in LINKS:
    check(name, *truths[name])
