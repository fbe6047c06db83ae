#!/bin/sh
# Runs the built program, $PROGRAM, in an empty folder.
set -e

"$PROGRAM" night
test "$(head -c 2 night/village.ppm)" = P6
