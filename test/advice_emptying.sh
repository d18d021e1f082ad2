#!/bin/sh
# Checks the advice for real folders that can't empty a file.
set -eu
. "$(dirname "$0")/strace_helpers.sh"

expect_advice ftruncate:retval=0 keeps_hard_links "$nothing"
expect_advice ftruncate:error=EOPNOTSUPP times_show_changes 'recommended: rename'
expect_advice ftruncate:error=EOPNOTSUPP keeps_previous 'recommended: link-backup'
