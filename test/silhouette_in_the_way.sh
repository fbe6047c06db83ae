#!/bin/sh
# A run is refused if it would save over a silhouette that it was given, and only then.
. "$(dirname "$0")/helpers.sh"

draw_pole > pole

# Takes a file of out/, puts the silhouette there, and gives it to a run with the other arguments.
try_at() {
  place=out/$1
  shift
  mkdir -p "${place%/*}"
  cp pole "$place"
  expect_refusal 3 "$(would_replace "$place")" out --silhouette "$place" "$@"
  cmp pole "$place"
}

# It takes the place of each file that a real run saves, alone and then among the others.
pair="--seed 4 --gang 2 --frames 3 --directions 1 --scale 8"
"$PROGRAM" pair $pair --effort 1 > ranking
test "$(count $(saved_in pair))" = 19
for file in $(saved_in pair); do
  rm -rf out
  try_at "$file" $pair
  cp -R pair/. out
  try_at "$file" $pair
done

# The wall sheets and the layers are protected too.
extras="--wall caught --wall 00:00 --wall 02:59 --layers"
"$PROGRAM" earlier $small --effort 1 $extras > ranking
test "$(count $(saved_in earlier))" = 60
for file in $(saved_in earlier); do
  rm -r out
  try_at "$file" $small $extras
done

# It's found in the place of each kind of file, even when it's named through a link.
for file in village.ppm sunna.ppm sprites/sunna-yawn.ppm sprites/sheets.json; do
  rm -r out
  mkdir -p out/sprites
  cp pole "out/$file"
  ln -sf "out/$file" link
  expect_refusal 3 "$(would_replace "$file")" out $small --silhouette link
  cmp pole "out/$file"
done

# It's reported before any other obstacle, though it's the last to be saved.
reset() { rm -r out && cp -R earlier out; }
reset
rm out/results.ppm
mkdir out/results.ppm
try_at sprites/sunna-dance.ppm $small
try_at sprites/sunna-dance.ppm $small --clean

# A link to one counts too, unless it leads out of the folder and --clean takes it away.
reset
cp pole out/pole
ln -sf pole out/results.ppm
expect_refusal 3 "$(would_replace results.ppm)" out $small --silhouette out/pole --clean
ln -sf ../pole out/results.ppm
expect_refusal 3 "$(would_replace results.ppm)" out $small --silhouette pole
"$PROGRAM" out $small --effort 1 --silhouette pole --clean > ranking
cmp pole out/pole

# Under any other name, it's welcome in the folder.
mkdir home
cd home
draw_pole > pole
"$PROGRAM" . $small --effort 1 --silhouette pole > ranking
grep -q ": pole, " ranking

# Only this run's files count, and only the silhouettes that it was given. Runa is just a friend.
matte=sprites/sunna-yawn-wall-matte.ppm
draw_post | tee results.ppm runa.ppm sprites/sunna-dance.ppm > $matte
post_named() { echo "1. Sunna the fidget: $1, all alone, caught at 01:57"; }
expect_refusal 3 "$(would_replace sunna-dance.ppm)" . $small --silhouette sprites/sunna-dance.ppm
expect_output "$(post_named results)" out $small --effort 2 --silhouette results.ppm
expect_output "$(post_named runa)" . $small --effort 2 --silhouette runa.ppm

# A layer's name is only in the way of a run that saves layers.
expect_refusal 3 "$(would_replace $matte)" . $small --silhouette $matte --wall 00:00 --layers
expect_output "$(post_named sunna-yawn-wall-matte)" \
  . $small --effort 2 --silhouette $matte --wall 00:00
draw_post | cmp - $matte
