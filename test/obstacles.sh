#!/bin/sh
# Runs the built program, $PROGRAM, in an empty folder.
set -e

small="--gang 1 --frames 3 --directions 1 --scale 8"
sunna="1. Sunna the fidget: reindeer, with Runa, caught at 00:00"

# Takes a pattern for the complaint, and options. The search would take minutes, so the refusal has
# to come before it.
expect_refusal() {
  pattern=$1 code=0
  shift
  ls -AilR --full-time out far > before
  timeout 20 "$PROGRAM" out $small --effort 1000 "$@" > said 2> complaint || code=$?
  test $code = 3
  test ! -s said
  test "$(wc -l < complaint)" = 1
  grep -q "$pattern" complaint
  ls -AilR --full-time out far | diff before -
}

# Takes the number of pictures that --clean should delete.
expect_clean() {
  "$PROGRAM" out $small --effort 1 --clean > said 2>&1
  printf 'Old pictures deleted: %s\n%s\n' "$1" "$sunna" | diff - said
}

# A folder is only in the way of a run that saves its name.
mkdir -p out/tove.ppm far
"$PROGRAM" out $small --effort 1 > said
echo "$sunna" | diff - said
expect_refusal "tove.ppm.* is a folder" --seed 2 --clean
expect_clean 10

mkdir out/sprites/sunna-dance-wall-shadow.ppm
expect_refusal "sunna-dance-wall-shadow.ppm.* is a folder" --wall caught --layers

# The sheets have moved to a larger disk.
mv out/sprites far
ln -s ../far/sprites out/sprites
expect_refusal "sprites.* is a link" --clean

rm out/sprites
echo "a file" > out/sprites
row='..........#####'
{ for _ in $(seq 19); do echo "$row"; done; echo "$row#"; } > out/post.ppm
expect_refusal "sprites.* isn't a folder" --clean

# That left the drawing, and so does a run that's given it.
post="1. Sunna the fidget: post, all alone, caught at 01:57"
"$PROGRAM" other $small --effort 2 --silhouette out/post.ppm > said
echo "$post" | diff - said
rm out/sprites out/results.ppm out/village.ppm
mv out/sunna.ppm out/old.ppm
"$PROGRAM" out $small --effort 2 --clean --silhouette out/post.ppm > said
printf 'Old pictures deleted: 1\n%s\n' "$post" | diff - said

# Each kind of obstacle takes the place of each file that a real run saves.
"$PROGRAM" earlier $small --effort 1 --wall caught --layers > said
reset() { rm -rf out && cp -R earlier out; }
echo "P1 1 3 111" > far/post
set -- $(cd earlier && ls -d ./*.* ./*/*)
test $# = 60
reset
for file; do
  file=out/${file#./}
  mv "$file" aside
  mkdir "$file"
  expect_refusal "$file.* is a folder" --wall caught --layers --clean
  rmdir "$file"
  mkfifo "$file"
  expect_refusal "$file.* is a pipe" --wall caught --layers
  for target in lost . "$PWD/far/post" "${file##*/}"; do
    ln -sfn "$target" "$file"
    expect_refusal "$file.* is a link" --wall caught --layers
  done

  mv -T aside "$file"
done

# --clean takes a link away, unless it isn't a picture, leads to a silhouette or is behind a link.
rm -r out
mkdir -p out/sprites
ln -s ../far out/results.ppm
ln -s lost out/sprites/sunna-yawn.ppm
expect_refusal "results.ppm.* is a link" --clean --silhouette out/results.ppm/post
ln -s lost out/sprites/sheets.json
expect_refusal "sheets.json.* is a link" --clean
rm out/sprites/sheets.json
mv out/sprites out/keep
ln -s keep out/sprites
expect_refusal "sunna-yawn.ppm.* is a link" --clean
rm out/sprites
mv out/keep out/sprites
mkfifo out/village.ppm
expect_clean 3

# A link for sprites/ has to lead to a folder inside FOLDER, and may take any way there.
mv out/sprites out/keep
ln -s out/keep hop
ln -s keep out/hop.ppm
for target in lost sprites results.ppm . .. ../far "$PWD/far" keep/../../far; do
  ln -sfn "$target" out/sprites
  expect_refusal "sprites.* is a link"
  expect_refusal "sprites.* is a link" --clean
done

ln -sfn hop.ppm out/sprites
expect_refusal "hop.ppm.* is a link .*--clean" --clean
"$PROGRAM" out $small --effort 1 > said
rm out/hop.ppm
for target in keep "$PWD/out/keep" ../out/keep ../hop; do
  rm out/keep/*
  ln -sfn "$target" out/sprites
  expect_clean 3
  cmp earlier/sprites/sunna-dance.ppm out/keep/sunna-dance.ppm
done

# A silhouette is reported first, though it's the last to be saved.
reset
rm out/results.ppm
mkdir out/results.ppm
cp far/post out/sprites/sunna-dance.ppm
expect_refusal "saving sunna-dance.ppm would replace" --silhouette out/sprites/sunna-dance.ppm

# A link to one counts too, unless it leads out of the folder and --clean takes it away.
reset
cp far/post out/post
ln -sf post out/results.ppm
expect_refusal "saving results.ppm would replace" --silhouette out/post --clean
ln -sf ../far/post out/results.ppm
expect_refusal "saving results.ppm would replace" --silhouette far/post
"$PROGRAM" out $small --effort 1 --silhouette far/post --clean > said
cmp far/post out/post
