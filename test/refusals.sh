#!/bin/sh
# Runs the built program, $PROGRAM, in an empty folder.
set -e

small="--seed 4 --gang 2 --frames 3 --directions 1 --scale 8"
echo "P1 1 3 111" > post

# The search would take minutes, so the refusal has to come before it.
expect_refusal() {
  ls -AilR night > before
  code=0
  timeout 20 "$PROGRAM" night --effort 1000 $small --silhouette "night/$1" > said 2>&1 || code=$?
  test $code = 3
  echo "shadows: saving ${1##*/} would replace a silhouette, so move it or use another folder" |
    diff - said
  ls -AilR night | diff before -
  cmp post "night/$1"
}

# A silhouette takes the place of each file that a real run saves, alone and then among the others.
"$PROGRAM" earlier --effort 1 $small > ranking
set -- $(cd earlier && ls -d ./*.* ./*/*)
test $# = 19
for file; do
  rm -rf night
  mkdir -p "night/${file%/*}"
  cp post "night/$file"
  expect_refusal "$file"

  cp -R earlier/. night
  cp post "night/$file"
  expect_refusal "$file"
done

# Only this run's files count, and only the silhouettes that it was given. Runa is just a friend.
small="--gang 1 --effort 2 --frames 3 --directions 1 --scale 8"
mkdir sprites
for _ in $(seq 20); do echo '..........#####'; done > sprites/sunna-dance.ppm
sed '$s/$/#/' sprites/sunna-dance.ppm | tee results.ppm > runa.ppm
code=0
"$PROGRAM" . $small --silhouette sprites/sunna-dance.ppm > ranking 2> said || code=$?
test $code = 3
test ! -s ranking
grep -q sunna-dance.ppm said
"$PROGRAM" out $small --silhouette results.ppm > ranking
echo "1. Sunna the fidget: results, all alone, caught at 01:57" | diff - ranking
"$PROGRAM" . $small --silhouette runa.ppm > ranking
echo "1. Sunna the fidget: runa, all alone, caught at 01:57" | diff - ranking
