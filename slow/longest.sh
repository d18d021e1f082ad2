#!/bin/sh
# Judges ten of the longest ways. Run it in an empty folder, with the built program's path in PROGRAM.
exec sh "$(dirname "$0")/../test/longest.sh" 10
