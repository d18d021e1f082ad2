#!/bin/sh
# Judges the longest save and recovery with real writers, in ways that differ only in where they
# flush the folder. The argument says how many ways.
set -eu

ways=${1:-1}
mkdir share
echo figures > share/budget

judge() {
  code=0
  "$PROGRAM" judge share --needs longest.json "$@" > out 2> err || code=$?
  [ "$code" = 1 ] || { echo "judge $*: exited with $code, not 1: $(cat err)"; exit 1; }
}

flushes() { for _ in $(seq "$1"); do printf '"flush the folder", '; done; }
{
  echo '{"applications": ['
  for n in $(seq "$ways"); do
    cat <<END
{"name": "App $n", "needs": ["one_writer", "survives_kill", "saves_after_kill", "keeps_hard_links"],
 "steps": ["take a whole-file lock", $(flushes "$n") "create a draft",
  "copy in the first half of the document", "copy in the second half of the document", "close it",
  "rename the draft to the undo copy", "open the document", "empty it", "write the first half",
  "write the second half", "close it", "remove the undo copy", $(flushes $((27 - n)))
  "give up the lock"],
 "recovery": [$(flushes 34) "open the document", "empty it",
  "copy in the first half of the undo copy", "copy in the second half of the undo copy",
  "close it", "remove the undo copy"]},
END
  done
  echo '{"name": "Notes", "needs": ["survives_kill"], "method": "overwrite"}]}'
} > longest.json
judge
[ "$(grep -c '^== App .*: fits$' out)" = "$ways" ]
grep -qx "== Notes: DOESN'T FIT" out
judge --brief
{ printf 'App %s\tyes\t-\n' $(seq "$ways"); printf 'Notes\tno\tsurvives_kill\n'; } | cmp - out
[ ! -s err ]
[ "$(ls -A share)" = budget ]
