#!/bin/sh
# A run is refused for a folder, a link or a pipe that's where it has to save, and only then.
. "$(dirname "$0")/helpers.sh"

# A folder is only in the way of a run that saves its name.
mkdir -p out/tove.ppm far
expect_output "$sunna" out $small --effort 1
expect_refusal 3 "*tove.ppm* is a folder*" out $small --seed 2 --clean
expect_clean 10 "$sunna" out $small --effort 1

mkdir out/sprites/sunna-dance-wall-shadow.ppm
expect_refusal 3 "*sunna-dance-wall-shadow.ppm* is a folder*" out $small --wall caught --layers

# The sheets have moved to a larger disk.
mv out/sprites far
ln -s ../far/sprites out/sprites
expect_refusal 3 "*sprites* is a link*" out $small --clean

rm out/sprites
echo "a file" > out/sprites
draw_post > out/post.ppm
expect_refusal 3 "*sprites* isn't a folder*" out $small --clean

# That left the drawing, and so does a run that's given it.
post="1. Sunna the fidget: post, all alone, caught at 01:57"
expect_output "$post" other $small --effort 2 --silhouette out/post.ppm
rm out/sprites out/results.ppm out/village.ppm
mv out/sunna.ppm out/old.ppm
expect_clean 1 "$post" out $small --effort 2 --silhouette out/post.ppm

# Each kind of obstacle takes the place of each file that a real run saves.
"$PROGRAM" earlier $small --effort 1 --wall caught --layers > said
draw_pole > far/pole
test "$(count $(saved_in earlier))" = 60
rm -r out
cp -R earlier out
for name in $(saved_in earlier); do
  file=out/$name
  mv "$file" aside
  mkdir "$file"
  expect_refusal 3 "*$file* is a folder*" out $small --wall caught --layers --clean
  rmdir "$file"
  mkfifo "$file"
  expect_refusal 3 "*$file* is a pipe*" out $small --wall caught --layers
  for target in lost . "$PWD/far/pole" "${file##*/}"; do
    ln -sfn "$target" "$file"
    expect_refusal 3 "*$file* is a link*" out $small --wall caught --layers
  done

  mv -T aside "$file"
done

# --clean takes a link away, unless it isn't a picture, leads to a silhouette or is behind a link.
rm -r out
mkdir -p out/sprites
ln -s ../far out/results.ppm
ln -s lost out/sprites/sunna-yawn.ppm
expect_refusal 3 "*results.ppm* is a link*" out $small --clean --silhouette out/results.ppm/pole
ln -s lost out/sprites/sheets.json
expect_refusal 3 "*sheets.json* is a link*" out $small --clean
rm out/sprites/sheets.json
mv out/sprites out/keep
ln -s keep out/sprites
expect_refusal 3 "*sunna-yawn.ppm* is a link*" out $small --clean
rm out/sprites
mv out/keep out/sprites
mkfifo out/village.ppm
expect_clean 3 "$sunna" out $small --effort 1

# A link for sprites/ has to lead to a folder inside FOLDER, and may take any way there.
mv out/sprites out/keep
ln -s out/keep hop
ln -s keep out/hop.ppm
for target in lost sprites results.ppm . .. ../far "$PWD/far" keep/../../far; do
  ln -sfn "$target" out/sprites
  expect_refusal 3 "*sprites* is a link*" out $small
  expect_refusal 3 "*sprites* is a link*" out $small --clean
done

ln -sfn hop.ppm out/sprites
expect_refusal 3 "*hop.ppm* is a link *--clean*" out $small --clean
"$PROGRAM" out $small --effort 1 > said
rm out/hop.ppm
for target in keep "$PWD/out/keep" ../out/keep ../hop; do
  rm out/keep/*
  ln -sfn "$target" out/sprites
  expect_clean 3 "$sunna" out $small --effort 1
  cmp earlier/sprites/sunna-dance.ppm out/keep/sunna-dance.ppm
done

# Of two obstacles, it names sprites/, or else the one that would be saved first. Sunna enters
# before Ante, who would win.
start_with_folders() { rm -r out && mkdir -p "$@"; }
start_with_folders out/results.ppm
echo "a file" > out/sprites
draw_post > out/old.ppm
expect_refusal 3 "*sprites* isn't a folder*" out $small --clean
start_with_folders out/sprites/sunna-skid.ppm out/sprites/sunna-sprint-wall-shadow.ppm
expect_refusal 3 "*sunna-sprint-wall-shadow.ppm* is a folder*" out $small --wall caught --layers
start_with_folders out/sprites/ante-sprint.ppm out/sprites/sunna-dance.ppm
expect_refusal 3 "*sunna-dance.ppm* is a folder*" out --gang 2 --frames 3 --directions 1 --scale 8
