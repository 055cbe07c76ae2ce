#!/bin/sh
# Tries the built program, $PROGRAM, on a real disk. It runs in an empty folder.
set -eu

"$PROGRAM" create traffic.fade --size 1M
"$PROGRAM" link traffic.fade north.in --speed 100M --counter 32
"$PROGRAM" status traffic.fade | grep -q north.in
test "$(wc -c < traffic.fade)" -eq 1048576
