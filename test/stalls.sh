#!/bin/sh
# Gives the built program, $PROGRAM, real pipes that stall. It runs in an empty folder.
set -eu

fade() { timeout 30 "$PROGRAM" "$@"; }

fade create h --size 1M
fade link h wan --speed 1G --counter 64

# A poller stalls within a line, on a named pipe.
mkfifo pipe
fade record h pipe > tally &
{
  printf '0 wan 5\n300 wan 9'
  sleep 2
  fade status h > status
  echo 00
} > pipe
wait $!
grep -q "00:00:00Z" status
grep -qx "2 readings recorded" tally
fade blocks h wan | grep -q ",895,"

# One stalls after more than 1 MiB.
{
  python3 -c 'for step in range(2, 100_002): print(300 * step, "wan", 900 * step)'
  fade pin h case --from 0 --to 1
  echo "30000600 wan 90001800"
} | fade record h | grep -qx "100,001 readings recorded"
fade unpin h case

# One gets its links from the file that it records in.
(sleep 1; fade status h) | awk '/-bit/ {print 30000900, $1, 90002700}' | fade record h \
  | grep -qx "1 reading recorded"
