#!/bin/sh
# Gives the built program, $PROGRAM, real system errors as it reads. It runs in an empty folder.
set -eu

if ! strace -o /dev/null true 2> /dev/null; then
  echo "it needs strace" > "$SKIP_FILE"
  exit 0
fi

# Runs a command whose Nth read of h gives an error, and checks its exit code and what it prints.
# The first four reads are of the two copies of the catalog.
check() {
  error=$1 read=$2 expected=$3 text=$4 code=0
  shift 4
  strace -f -o trace -P h -e inject=/^pread:error="$error":when="$read" "$PROGRAM" "$@" \
    > output 2>&1 || code=$?
  grep -q INJECTED trace
  test $code -eq "$expected"
  grep -q "$text" output
}

"$PROGRAM" create h --size 64K --block 1h
"$PROGRAM" link h wan --speed 1G --counter 64
printf '0 wan 5\n300 wan 900\n' | "$PROGRAM" record h
echo '600 wan 1000' > poll

for read in 1 2 3 4; do
  check EIO $read 0 "1 of 10 pages in use" status h
  check ENOMEM $read 3 "the system reported an error" status h
done

check ESTALE 5 3 "the system reported an error" verify h --drop-damaged
check EIO 5 3 "a page is damaged" record h poll
check EIO 5 3 "damaged: wan" verify h
check EIO 5 0 "dropped: wan" verify h --drop-damaged
"$PROGRAM" record h poll
