#!/bin/sh
# Has strace hide a live run from a cleanup, and kill the tester at its system calls.
set -eu
. "$(dirname "$0")/strace_helpers.sh"

mkdir share

# A cleanup that can't see a live run's process, as in a container, still leaves it alone.
"$PROGRAM" check share > out &
pid=$!
trap 'kill -KILL "$pid"' EXIT
until ls share/*/*-document > /dev/null 2>&1; do kill -0 "$pid"; done
kill -STOP "$pid"
strace -o /dev/null -P "/proc/$pid/stat" -e inject=all:error=ENOENT \
  "$PROGRAM" clean share > cleaned || [ $? = 1 ]
grep -q 'still going' cleaned
kill -CONT "$pid"
wait "$pid"
trap - EXIT

# The tester is killed at one of its system calls, and so is the first cleanup after it.
for call in pwrite64 unlinkat kill; do
  for count in 1 2 30; do
    if strace -o /dev/null -e trace=$call -e inject=$call:signal=KILL:when=$count \
      "$PROGRAM" check share > out; then exit 1; fi
    [ -n "$(ls -A share)" ]
    strace -o /dev/null -e trace=unlinkat -e inject=unlinkat:signal=KILL:when=2 \
      "$PROGRAM" clean share > out || true
    "$PROGRAM" clean share > out
    [ -z "$(ls -A share)" ]
  done
done
