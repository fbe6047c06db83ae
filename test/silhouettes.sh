#!/bin/sh
# Runs the built program, $PROGRAM, in an empty folder.
set -e

small="--gang 1 --effort 1 --frames 3 --directions 1 --scale 8"
echo "P1 1 3 111" > post

# A silhouette survives in the place of each kind of file, even when it's named through a link.
for file in village.ppm sunna.ppm sprites/sunna-yawn.ppm sprites/sheets.json; do
  rm -rf night
  mkdir -p night/sprites
  cp post "night/$file"
  ln -sf "night/$file" link
  code=0
  "$PROGRAM" night --silhouette link $small 2> complaint || code=$?
  test $code = 3
  grep -q "would replace a silhouette" complaint
  cmp post "night/$file"
done

# Under any other name, it's welcome in the folder.
"$PROGRAM" . --silhouette post $small > ranking
grep -q ": post, " ranking
