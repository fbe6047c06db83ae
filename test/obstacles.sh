#!/bin/sh
# Runs the built program, $PROGRAM, in an empty folder.
set -e

small="--gang 1 --frames 3 --directions 1 --scale 8"
sunna="1. Sunna the fidget: reindeer, with Runa, caught at 00:00"

# Takes a pattern for the complaint, and options. The search would take minutes, so the refusal has
# to come before it.
expect_refusal() {
  pattern=$1 code=0
  shift
  ls -AilR --full-time out far > before
  timeout 20 "$PROGRAM" out $small --effort 1000 "$@" > said 2> complaint || code=$?
  test $code = 3
  test ! -s said
  test "$(wc -l < complaint)" = 1
  grep -q "$pattern" complaint
  ls -AilR --full-time out far | diff before -
}

# Takes the number of pictures that --clean should delete.
expect_clean() {
  "$PROGRAM" out $small --effort 1 --clean > said 2>&1
  printf 'Old pictures deleted: %s\n%s\n' "$1" "$sunna" | diff - said
}

# A folder is only in the way of a run that saves its name.
mkdir -p out/tove.ppm far
"$PROGRAM" out $small --effort 1 > said
echo "$sunna" | diff - said
expect_refusal "tove.ppm.* is a folder" --seed 2 --clean
expect_clean 10

mkdir out/sprites/sunna-dance-wall-shadow.ppm
expect_refusal "sunna-dance-wall-shadow.ppm.* is a folder" --wall caught --layers

# The sheets have moved to a larger disk.
mv out/sprites far
ln -s ../far/sprites out/sprites
expect_refusal "sprites.* is a link" --clean

rm out/sprites
echo "a file" > out/sprites
expect_refusal "sprites.* isn't a folder" --clean
