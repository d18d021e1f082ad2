#!/bin/sh
# Stops and kills the real tester, and checks what cleanup then removes.
set -eu

mkdir share
echo figures > share/budget

# Starts a check, and freezes it once it has a file in its subfolder. Sets pid, run and own.
start_frozen() {
  "$PROGRAM" check share > out 2> err &
  pid=$!
  for _ in $(seq 1000); do
    kill -STOP "$pid"
    sleep 0.05
    own=$(ls -d share/will-saves-work-*/*-document 2> /dev/null) && run=$(dirname "$own") && return
    kill -CONT "$pid"
    sleep 0.01
  done
  echo "the check never made a file"
  exit 1
}

# A failure mustn't leave a frozen process behind.
trap '[ $? = 0 ] || kill -KILL "$pid"' EXIT

echo "A run that's still going is left alone, and cleans up when it's told to stop."
start_frozen
if "$PROGRAM" clean share > cleaned; then exit 1; fi
grep -q 'still going' cleaned
[ -d "$run" ]
kill -TERM "$pid"
kill -CONT "$pid"
code=0
wait "$pid" || code=$?
[ "$code" = 143 ]
[ ! -s out ]
[ "$(ls -A share)" = budget ]

echo "The next check cleans up after a crash."
start_frozen
kill -KILL "$pid"
wait "$pid" || true
"$PROGRAM" check share > out 2> err
grep -q 'removed will-saves-work-' err
[ "$(ls -A share)" = budget ]

echo "What other people put in a crashed run's subfolder stays, and no link is followed."
start_frozen
kill -KILL "$pid"
wait "$pid" || true
stem=$(echo "$own" | sed 's/-[0-9]*-document$//')-9999
echo mine > "$run/notes"
echo mine > "$stem-document"
ln -s ../budget "$stem-backup"
ln share/budget "$stem-undo"
mkfifo "$stem-lock"
if "$PROGRAM" clean share > cleaned; then exit 1; fi
[ "$(ls -A "$run" | wc -l)" = 5 ]
[ "$(cat "$run/notes" "$stem-document" "$stem-backup" | tr '\n' ' ')" = 'mine mine figures ' ]

echo "A link that has a run's name isn't entered."
mv "$run" elsewhere
touch "elsewhere/$(basename "$stem")-draft"
ln -s ../elsewhere "$run"
if "$PROGRAM" clean share > cleaned; then exit 1; fi
[ "$(ls -A elsewhere | wc -l)" = 6 ]
[ -L "$run" ]
