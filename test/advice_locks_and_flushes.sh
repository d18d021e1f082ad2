#!/bin/sh
# Checks the advice for real folders whose locks or flushes don't work.
set -eu
. "$(dirname "$0")/strace_helpers.sh"

expect_advice flock:retval=0 one_writer 'recommended: range-lock-rename'
expect_advice fsync:error=EIO survives_kill 'recommended: unflushed-rename'
expect_advice fsync:error=EIO survives_power_cut "$nothing"
