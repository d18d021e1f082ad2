#!/bin/sh
# Checks a real folder with real writers. It runs in an empty folder, on an ordinary local disk.
set -eu

expect_exit() {
  expected=$1
  shift
  code=0
  "$@" > out 2> err || code=$?
  [ "$code" = "$expected" ] || { echo "$*: exited with $code, not $expected: $(cat err)"; exit 1; }
}

expect_line() { grep -qE -- "$1" out || { echo "expected '$1' in:"; cat out; exit 1; }; }

# A name that could be taken for an option, or for two words.
share='-new share'
mkdir -- "$share"
echo figures > "./$share/budget"

cat > needs.json <<'END'
{"applications": [
  {"name": "Letters", "needs": ["whole_for_readers", "survives_kill"]},
  {"name": "Register", "needs": ["one_writer", "survives_kill", "saves_after_kill"]}
]}
END
expect_exit 0 "$PROGRAM" check --needs needs.json -- "$share"
expect_line '^== Letters: recommended: rename$'
expect_line '^== Register: recommended: flock-rename$'
expect_line '^  overwrite +ok +FAIL +FAIL +ok +FAIL +FAIL +ok +ok +ok$'
expect_line '^  undo-copy +ok +FAIL +ok +ok +FAIL +ok +ok +ok +ok$'
expect_line '3\. second writer: take a lock file: fails, .*EEXIST'
[ ! -s err ]
[ "$(ls -A -- "$share")" = budget ]

# Far more applications than an office has.
{
  echo '{"applications": ['
  for n in $(seq 999); do echo "{\"name\": \"App $n\", \"needs\": [\"survives_kill\"]},"; done
  echo '{"name": "Payroll", "needs": ["survives_power_cut"]}]}'
} > many.json
expect_exit 1 "$PROGRAM" check --needs many.json -- "$share"
[ "$(grep -c '^== App .*: recommended: rename$' out)" = 999 ]
expect_line '^== Payroll: NOT CONFIRMED'
expect_exit 1 "$PROGRAM" check --needs many.json --brief -- "$share"
{ printf 'App %s\tyes\trename\n' $(seq 999); printf 'Payroll\tno\tnot confirmed\n'; } | cmp - out
[ ! -s err ]
[ "$(ls -A -- "$share")" = budget ]

expect_exit 3 "$PROGRAM" judge missing --needs needs.json
expect_exit 2 "$PROGRAM" check . --needs missing.json
expect_exit 3 "$PROGRAM" check missing
expect_exit 3 "$PROGRAM" check needs.json
