#!/bin/sh
# --clean deletes the old pictures, and spares everything else.
. "$(dirname "$0")/helpers.sh"

quick="$small --effort 1"

# A new gang replaces the old one, and the folder ends up as a new one would without --clean.
expect_clean 0 "$sunna" out $quick --layers --wall caught
tove="1. Tove the show-off: reindeer, with Ylva, caught at 00:00"
expect_clean 59 "$tove" out $quick --seed 2
test "$(count out/*.* out/sprites/*)" = 11
expect_output "$tove" fresh $quick --seed 2
diff -r fresh out

expect_refusal 2 "*wall*" out $small --clean --wall 03:00
expect_refusal 1 "*missing.txt*" out $small --clean --silhouette missing.txt
echo "#$(repeat 999 . | tr -d '\n')#" > out/hair.ppm
expect_refusal 1 "*too thin*" out $small --clean --silhouette out/hair.ppm
rm out/hair.ppm

# Without --clean, Tove's pictures stay beside Sunna's.
expect_output "$sunna" out $quick
expect_clean 18 "$sunna" out $quick

# Pictures go whoever made them, and nothing else does.
rm -r out
mkdir -p out/album.ppm/sprites out/sprites/more
printf 'P3\n1 1\n255\n10 20 30\n' > picture
kept="out/notes.txt out/BIG.PPM out/mine.ppm.bak out/album.ppm/a.ppm out/album.ppm/sprites/b.ppm
  out/sprites/more/c.ppm top.ppm"
for file in $kept out/mine.ppm out/sprites/old-matte.ppm; do cp picture "$file"; done
expect_clean 2 "$sunna" out $quick
for file in $kept; do cmp picture "$file"; done
test ! -e out/mine.ppm
test ! -e out/sprites/old-matte.ppm
expect_clean 2 "$sunna" out/album.ppm $quick

# Links go, and what they lead to stays. FOLDER may be a link, and a name needn't be UTF-8.
mkdir -p night/sprites far
cp picture far/a.ppm
ln -s ../far/a.ppm night/results.ppm
ln -s ../../far night/sprites/far.ppm
ln -s lost night/dangling.ppm
mkfifo night/pipe.ppm
cp picture "night/$(printf 'b\377d').ppm"
ln -s night shortcut
expect_clean 5 "$sunna" shortcut $quick
cmp picture far/a.ppm
test "$(count night/* night/sprites/*)" = 12

# A silhouette stays, with the link that it's named by. Any other link to it goes.
rm -r night
mkdir night
draw_pole | tee pole > night/drawing.ppm
ln -s drawing.ppm night/pole.ppm
ln -s drawing.ppm night/other.ppm
ranking=$("$PROGRAM" plain $quick --silhouette pole)
expect_clean 1 "$ranking" night $quick --silhouette night/pole.ppm
cmp pole night/pole.ppm
test ! -L night/other.ppm

# So does every link on the way to it, even if that way goes in and out of the folder.
rm -r night
mkdir -p night/album
cp pole night/album/drawing
ln -s album night/album.ppm
ln -s album night/other.ppm
ln -s album.ppm/drawing night/mid.ppm
ln -s "$PWD/shortcut/mid.ppm" far/hop
ln -s ../far/hop night/top.ppm
ln -s ../night/top.ppm far/pole
expect_clean 1 "$ranking" night $quick --silhouette far/pole
expect_clean 10 "$ranking" night $quick --silhouette far/pole

# The way may end outside the folder, and its names needn't be UTF-8.
odd=$(printf 'b\377d.ppm')
ln -s .. "night/$odd"
expect_clean 13 "$ranking" night $quick --silhouette "night/$odd/pole"

# A silhouette may come through a pipe, which has no path to keep.
piped=$(echo "$ranking" | sed s/pole/stdin/)
cat pole | expect_clean 11 "$piped" night $quick --silhouette /dev/stdin

# The search would take minutes. By then the pictures are gone, and so are their guide's entries.
"$PROGRAM" fresh --effort 1000 --clean > early &
trap 'kill $!; wait' EXIT
for _ in $(seq 200); do
  if test -s early; then break; fi
  sleep 0.1
done
echo "Old pictures deleted: 10" | diff - early
test "$(echo fresh/* fresh/sprites/*)" = "fresh/sprites fresh/sprites/sheets.json"
echo "[]" | diff - fresh/sprites/sheets.json
