#!/bin/sh
# Runs the built program, $PROGRAM, on a real disk. It starts in an empty folder.
set -eu

"$PROGRAM" log init
test -f log/logger
"$PROGRAM" --help | grep -q usage
