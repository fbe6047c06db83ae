#!/bin/sh
# Runs the built program, $PROGRAM, in an empty folder.
set -e

# Attempts silhouette $2, saves in folder $1, and expects the ranking to say $3.
attempt() {
  "$PROGRAM" "$1" --silhouette "$2" --gang 1 --effort 2 --frames 3 --directions 1 --scale 8 > said
  echo "1. Sunna the fidget: $3" | diff - said
}

repeat() { for _ in $(seq "$1"); do echo "$2"; done; }
dot_below() { repeat 9 .; echo '#'; }
row='..........#####'

# One mark is a speck beside 101, and changes no picture. Beside 100 it's part of the drawing.
{ repeat 19 "$row"; echo "$row#"; } > post.txt
attempt clean post.txt "post, all alone, caught at 01:57"
dot_below >> post.txt
attempt out post.txt "post, all alone, caught at 01:57"
diff -r clean out
{ repeat 20 "$row"; dot_below; } > post.txt
attempt out post.txt "post, all alone, caught at 00:00"

# A twig that's only joined by its corners stays.
{
  repeat 2 "$row"
  for gap in ...... ..... .... ... .. . ''; do echo "$row$gap#"; done
  repeat 10 "$row"
  echo "$row#"
  dot_below
} > post.txt
attempt out post.txt "post, all alone, caught at 01:14"

# Two patches that are drawn apart stay apart.
wide='####################'
{ repeat 20 "$wide"; repeat 10 ....................; repeat 50 "$wide"; } > apart.txt
"$PROGRAM" out --silhouette apart.txt --gang 1 --effort 1 --frames 3 --directions 1 --scale 8 > said
echo "1. Sunna the fidget: apart, all alone, caught at 01:30" | diff - said

# A picture loses its specks too.
cat > cat.pbm << END
P1
44 38
10000000000000000000000000000000000000000000
00000000000000000000000000000000000000000001
00000000000000000000000000000000000000000000
00000000000000000000000000000000000000000000
00000000001100000011000000000000000000000000
00000000001100000011000000000000000000000000
00000000001111001111000000000000000000000000
00000000001111001111000000000000000000000000
00000000001111111111000000000000000000000000
00000000001111111111000000000000000000000000
00000000001111111111000000000000000000000000
00000000001111111111000000000000000000000000
00000000000011111100000000000000000000000000
00000000000011111100000000000000000000000000
00000000000011111111000000000000001100000000
00000000000011111111000000000000001100000000
00000000000011111111110000000000000011000000
00000000000011111111110000000000000011000000
00000000000011111111111100000000000011000000
00000000000011111111111100000000000011000000
00000000000011111111111100000000000011000000
00000000000011111111111100000000000011000000
00000000000011111111111111000000000011000000
00000000000011111111111111000000000011000000
00000000000011111111111111000000001100000000
00000000000011111111111111000000001100000000
00000000000011111111111111000011110000000000
00000000000011111111111111000011110000000000
00000000001111111111111111111100000000000000
00000000001111111111111111111100000000000000
00000000000000000000000000000000000000000000
00000000000000000000000000000000000000000000
00000000000000000000000000000000000000000000
00000000000000000000000000000000000000000000
00000000000000000000000000000000000000000000
00000000000000000000000000000000000000000000
00100000000000000000000000000000000000000010
01000000000000000000000000000000000000000000
END
attempt out cat.pbm "cat, with Runa, caught at 00:58"
