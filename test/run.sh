#!/bin/sh
# Tries the built program, $PROGRAM, at its limits. It runs in an empty folder.
set -eu

# The fastest link, flat out, with the longest steps and blocks. Its total passes 2^64.
"$PROGRAM" create fast --size 1M --step 1h --block 1440h
"$PROGRAM" link fast core --speed 4T --counter 64
python3 -c '
for hour in range(8 * 1440 + 1): print(3600 * hour, "core", hour * 18 * 10**14 % 2**64)
' | "$PROGRAM" record fast
total=20736000000000000000
rate=4000000000000
"$PROGRAM" chart fast core --every 11520h --csv | grep -q ",$total,$total,$rate,$rate,$rate,$rate,"
"$PROGRAM" usage fast --from 0 --to 9999-12-31 --above 100 --csv \
  | grep -qx "all,core,$rate,70389504,11520,$rate,$rate,$rate,$rate,$rate,$rate,0,0,exact"

# Once a usage has begun to print more than a pipe holds, a poll doesn't have to wait for it.
"$PROGRAM" usage fast --from 0 --to 3000-01-01 --monthly | {
  read -r header
  echo "$((3600 * 11521)) core 1" | timeout 20 "$PROGRAM" record fast
  test "$(wc -l)" -eq 12360
}

# The smallest file fills up if everything is pinned, and goes on once it's unpinned.
"$PROGRAM" create small --size 64K
"$PROGRAM" link small wan --speed 1G --counter 64
"$PROGRAM" pin small all --from 1970-01-01 --to 1971-01-01
python3 -c '
for step in range(100 * 288 + 1): print(300 * step, "wan", step**3)
' > readings
code=0
"$PROGRAM" record small readings 2> errors || code=$?
test $code -eq 4
grep -q "it's full" errors
test "$("$PROGRAM" blocks small wan | grep -vc exact)" -eq 1

"$PROGRAM" unpin small all
"$PROGRAM" record small readings
"$PROGRAM" chart small wan --every 2400h --csv | grep -q ",23887872000000,23887872000000,"
test "$(wc -c < small)" -eq 65536
