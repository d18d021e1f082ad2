#!/bin/sh
# Plays folders that refuse system calls, or say yes and do nothing, by having strace answer them.
# Run it in an empty folder, with the built program's path in PROGRAM.
set -eu

mkdir share

# Arguments: the fault, the application's one need, and the headline that it should get.
expect_advice() {
  echo "{\"applications\": [{\"name\": \"App\", \"needs\": [\"$2\"]}]}" > needs.json
  strace -f --seccomp-bpf -o /dev/null -e trace="${1%%:*}" -e inject="$1" \
    "$PROGRAM" check share --needs needs.json > out || [ $? = 1 ]
  grep -qxF "== App: $3" out || { echo "with $1, expected '$3' in:"; cat out; exit 1; }
  [ -z "$(ls -A share)" ]
}

nothing='NO METHOD meets its needs here'
expect_advice flock:retval=0 one_writer 'recommended: range-lock-rename'
expect_advice linkat:retval=0 keeps_previous 'recommended: exchange'
expect_advice renameat,renameat2:retval=0 survives_kill "$nothing"
expect_advice renameat,renameat2:error=EACCES keeps_symbolic_links 'recommended: overwrite'
expect_advice ftruncate:retval=0 keeps_hard_links "$nothing"
expect_advice ftruncate:error=EOPNOTSUPP times_show_changes 'recommended: rename'
expect_advice ftruncate:error=EOPNOTSUPP keeps_previous 'recommended: link-backup'
expect_advice utimensat:retval=0 millisecond_times "$nothing"
expect_advice fchmod,fchmodat:error=ENOSYS whole_for_readers 'recommended: rename'
expect_advice fsync:error=EIO survives_kill 'recommended: unflushed-rename'
expect_advice fsync:error=EIO survives_power_cut "$nothing"
