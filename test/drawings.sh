#!/bin/sh
# Supplied drawings lose their specks and nothing else, and get the rankings that they should.
. "$(dirname "$0")/helpers.sh"

# Attempts silhouette $2, saves in folder $1, and expects the ranking to say $3.
attempt() {
  expect_output "1. Sunna the fidget: $3" "$1" $small --effort 2 --silhouette "$2"
}

dot_below() { repeat 9 .; echo '#'; }

# One mark is a speck beside 101, and changes no picture. Beside 100 it's part of the drawing.
draw_post > post.txt
attempt clean post.txt "post, all alone, caught at 01:57"
dot_below >> post.txt
attempt out post.txt "post, all alone, caught at 01:57"
diff -r clean out
{ repeat 20 "$post_row"; dot_below; } > post.txt
attempt out post.txt "post, all alone, caught at 00:00"

# A twig that's only joined by its corners stays.
{
  repeat 2 "$post_row"
  for gap in ...... ..... .... ... .. . ''; do echo "$post_row$gap#"; done
  repeat 10 "$post_row"
  echo "$post_row#"
  dot_below
} > post.txt
attempt out post.txt "post, all alone, caught at 01:14"

# Two patches that are drawn apart stay apart.
wide='####################'
{ repeat 20 "$wide"; repeat 10 ....................; repeat 50 "$wide"; } > apart.txt
expect_output "1. Sunna the fidget: apart, all alone, caught at 01:30" \
  out $small --effort 1 --silhouette apart.txt

# A thin neck holds two blocks together.
wide='##############################'
{ repeat 30 "$wide"; repeat 7 '.........#'; repeat 83 "$wide"; } > neck.txt
expect_output "1. Sunna the fidget: neck, all alone, caught at 02:30" \
  out $small --effort 1 --silhouette neck.txt

# Blue is dark, and orange is light.
{
  echo "P3 18 20 255"
  { repeat 19 "$post_row..."; echo "$post_row#.."; } | sed 's/[.]/255 165 0 /g; s/#/0 0 255 /g'
} > blue_post.ppm
attempt out blue_post.ppm "blue post, all alone, caught at 01:57"

# Three rivals take two drawings in turn, whatever marks those are drawn with.
echo XXXXXXXXXXXXXXXXXXXXXXXXXXXX > floor.txt
draw_post | tr '.#' ' @' > post.txt
expect_output "1. Ante the dreamer: post, all alone, caught at 02:15
2. Lasse the daredevil: floor, all alone, caught at 00:00
3. Sunna the fidget: floor, all alone, caught at 00:00" \
  out --gang 3 --effort 1 --frames 3 --directions 1 --scale 8 \
  --silhouette floor.txt --silhouette post.txt

# A picture loses its specks too.
cat > cat.pbm << END
P1
44 38
10000000000000000000000000000000000000000000
00000000000000000000000000000000000000000001
00000000000000000000000000000000000000000000
00000000000000000000000000000000000000000000
00000000001100000011000000000000000000000000
00000000001100000011000000000000000000000000
00000000001111001111000000000000000000000000
00000000001111001111000000000000000000000000
00000000001111111111000000000000000000000000
00000000001111111111000000000000000000000000
00000000001111111111000000000000000000000000
00000000001111111111000000000000000000000000
00000000000011111100000000000000000000000000
00000000000011111100000000000000000000000000
00000000000011111111000000000000001100000000
00000000000011111111000000000000001100000000
00000000000011111111110000000000000011000000
00000000000011111111110000000000000011000000
00000000000011111111111100000000000011000000
00000000000011111111111100000000000011000000
00000000000011111111111100000000000011000000
00000000000011111111111100000000000011000000
00000000000011111111111111000000000011000000
00000000000011111111111111000000000011000000
00000000000011111111111111000000001100000000
00000000000011111111111111000000001100000000
00000000000011111111111111000011110000000000
00000000000011111111111111000011110000000000
00000000001111111111111111111100000000000000
00000000001111111111111111111100000000000000
00000000000000000000000000000000000000000000
00000000000000000000000000000000000000000000
00000000000000000000000000000000000000000000
00000000000000000000000000000000000000000000
00000000000000000000000000000000000000000000
00000000000000000000000000000000000000000000
00100000000000000000000000000000000000000010
01000000000000000000000000000000000000000000
END
attempt out cat.pbm "cat, with Runa, caught at 00:58"
