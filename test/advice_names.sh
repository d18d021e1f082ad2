#!/bin/sh
# Checks the advice for real folders whose links or renames don't work.
set -eu
. "$(dirname "$0")/strace_helpers.sh"

expect_advice linkat:retval=0 keeps_previous 'recommended: exchange'
expect_advice renameat,renameat2:retval=0 survives_kill "$nothing"
expect_advice renameat,renameat2:error=EACCES keeps_symbolic_links 'recommended: overwrite'
