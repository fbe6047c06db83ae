#!/bin/sh
# Runs the built program, $PROGRAM, in an empty folder.
set -e

small="--seed 4 --gang 2 --frames 3 --directions 1 --scale 8"
echo "P1 1 3 111" > post

# The search would take minutes, so the refusal has to come before it.
expect_refusal() {
  ls -AilR night > before
  code=0
  timeout 20 "$PROGRAM" night --effort 1000 $small --silhouette "night/$1" > said 2>&1 || code=$?
  test $code = 3
  echo "shadows: saving ${1##*/} would replace a silhouette, so move it or use another folder" |
    diff - said
  ls -AilR night | diff before -
  cmp post "night/$1"
}

# A silhouette takes the place of each file that a real run saves, alone and then among the others.
"$PROGRAM" earlier --effort 1 $small > ranking
set -- $(cd earlier && ls -d ./*.* ./*/*)
test $# = 19
for file; do
  rm -rf night
  mkdir -p "night/${file%/*}"
  cp post "night/$file"
  expect_refusal "$file"

  cp -R earlier/. night
  cp post "night/$file"
  expect_refusal "$file"
done
