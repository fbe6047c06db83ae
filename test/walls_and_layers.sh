#!/bin/sh
# Runs the built program, $PROGRAM, in an empty folder.
set -e

repeat() { for _ in $(seq "$1"); do echo "$2"; done; }
count() { echo $#; }

# Prints the values of a field in a folder's guide, on one line.
field() { sed -n "s/^ *\"$2\": //p" "$1/sprites/sheets.json" | tr -d '",' | paste -s -d ' ' -; }
for_each_action() { repeat 7 "$1" | paste -s -d ' ' -; }

"$PROGRAM" pair --gang 2 --effort 1 --frames 3 --directions 2 --scale 8 --layers > said
diff - said << END
1. Ante the dreamer: spruce, on Pekka's shoulders, caught at 01:20
2. Sunna the fidget: reindeer, with Runa, caught at 00:00
END
test "$(count pair/sprites/*.ppm)" = 56
test -z "$(field pair time)"

small="--gang 1 --frames 3 --directions 1 --scale 8"
row='..........#####'
{ repeat 19 "$row"; echo "$row#"; } > post.txt
both="--wall caught --wall 00:00 --wall 02:59 --layers"
"$PROGRAM" both $small --effort 2 --silhouette post.txt $both > said
echo "1. Sunna the fidget: post, all alone, caught at 01:57" | diff - said
test "$(count both/sprites/*.ppm)" = 56
test "$(count $(field both file))" = 14
test "$(field both time)" = "$(for_each_action '01:57 00:00 02:59')"
test "$(field both caught)" = "$(for_each_action 'true false true')"

# The options change neither the ranking nor any other picture.
"$PROGRAM" plain $small --effort 2 --silhouette post.txt | diff - said
test "$(count plain/sprites/*.ppm)" = 7
for file in plain/*.ppm plain/sprites/*.ppm; do cmp "$file" "both/${file#plain/}"; done

# Each new file is protected. The search would take minutes, so the refusal has to come before it.
for file in both/sprites/*.ppm; do
  rm -rf night
  mkdir -p night/sprites
  name=${file##*/}
  cp post.txt "night/sprites/$name"
  ls -AilR night > before
  code=0
  timeout 20 "$PROGRAM" night $small --effort 1000 --silhouette "night/sprites/$name" $both \
    > said 2>&1 || code=$?
  test $code = 3
  echo "shadows: saving $name would replace a silhouette, so move it or use another folder" |
    diff - said
  ls -AilR night | diff before -
done

# A layer's name is only in the way of a run that saves layers.
matte=sprites/sunna-yawn-wall-matte.ppm
mkdir sprites
cp post.txt $matte
code=0
"$PROGRAM" . $small --effort 2 --silhouette $matte --layers --wall 00:00 > said 2> complaint ||
  code=$?
test $code = 3
test ! -s said
grep -q sunna-yawn-wall-matte.ppm complaint
"$PROGRAM" . $small --effort 2 --silhouette $matte --wall 00:00 > said
echo "1. Sunna the fidget: sunna-yawn-wall-matte, all alone, caught at 01:57" | diff - said
cmp post.txt $matte

# There can be eight rows, and a rival can be caught in the first minute.
{ repeat 20 "$row"; repeat 9 .; echo '#'; } > post.txt
"$PROGRAM" eight $small --effort 2 --silhouette post.txt --wall caught --wall 00:00 --wall caught \
  --wall 00:59 --wall 01:00 --wall 02:00 --wall 02:59 --wall 00:01 > said
echo "1. Sunna the fidget: post, all alone, caught at 00:00" | diff - said
test "$(field eight time)" = "$(for_each_action '00:00 00:00 00:00 00:59 01:00 02:00 02:59 00:01')"
test "$(field eight caught | tr ' ' '\n' | sort -u)" = true
