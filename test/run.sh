#!/bin/sh
# Runs the built program, $PROGRAM, in an empty folder.
set -e

"$PROGRAM" night --effort 1
test "$(head -c 2 night/results.ppm)" = P6
