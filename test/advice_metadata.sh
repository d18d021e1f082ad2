#!/bin/sh
# Checks the advice for real folders that can't set times or permissions.
set -eu
. "$(dirname "$0")/strace_helpers.sh"

expect_advice utimensat:retval=0 millisecond_times "$nothing"
expect_advice fchmod,fchmodat:error=ENOSYS whole_for_readers 'recommended: rename'
