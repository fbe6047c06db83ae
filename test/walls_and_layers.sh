#!/bin/sh
# --wall and --layers add their sheets and their parts of the guide, and change nothing else.
. "$(dirname "$0")/helpers.sh"

# Prints the values of a field in a folder's guide, on one line.
field() { sed -n "s/^ *\"$2\": //p" "$1/sprites/sheets.json" | tr -d '",' | paste -s -d ' ' -; }
for_each_action() { repeat 7 "$1" | paste -s -d ' ' -; }

"$PROGRAM" pair --gang 2 --effort 1 --frames 3 --directions 2 --scale 8 --layers > said
diff - said << END
1. Ante the dreamer: spruce, on Pekka's shoulders, caught at 01:20
2. Sunna the fidget: reindeer, with Runa, caught at 00:00
END
test "$(count pair/sprites/*.ppm)" = 56
test -z "$(field pair time)"

draw_post > post.txt
post="1. Sunna the fidget: post, all alone, caught at 01:57"
both="--wall caught --wall 00:00 --wall 02:59 --layers"
expect_output "$post" both $small --effort 2 --silhouette post.txt $both
test "$(count both/sprites/*.ppm)" = 56
test "$(count $(field both file))" = 14
test "$(field both time)" = "$(for_each_action '01:57 00:00 02:59')"
test "$(field both caught)" = "$(for_each_action 'true false true')"

# The options change neither the ranking nor any other picture.
expect_output "$post" plain $small --effort 2 --silhouette post.txt
test "$(count plain/sprites/*.ppm)" = 7
for file in plain/*.ppm plain/sprites/*.ppm; do cmp "$file" "both/${file#plain/}"; done

# There can be eight rows, and a rival can be caught in the first minute.
{ repeat 20 "$post_row"; repeat 9 .; echo '#'; } > post.txt
"$PROGRAM" eight $small --effort 2 --silhouette post.txt --wall caught --wall 00:00 --wall caught \
  --wall 00:59 --wall 01:00 --wall 02:00 --wall 02:59 --wall 00:01 > said
echo "1. Sunna the fidget: post, all alone, caught at 00:00" | diff - said
test "$(field eight time)" = "$(for_each_action '00:00 00:00 00:00 00:59 01:00 02:00 02:59 00:01')"
test "$(field eight caught | tr ' ' '\n' | sort -u)" = true
