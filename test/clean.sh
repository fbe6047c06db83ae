#!/bin/sh
# Runs the built program, $PROGRAM, in an empty folder.
set -e

small="--gang 1 --frames 3 --directions 1 --scale 8"
sunna="1. Sunna the fidget: reindeer, with Runa, caught at 00:00"
count() { echo $#; }

# Takes the number of pictures that a run should delete, its ranking, and its arguments.
expect_clean() {
  printf 'Old pictures deleted: %s\n%s\n' "$1" "$2" > expected
  shift 2
  "$PROGRAM" "$@" $small --effort 1 --clean > said 2>&1
  diff expected said
}

# Takes an exit code, a word of the complaint, and the options that are at fault.
expect_refusal() {
  expected=$1 word=$2 code=0
  shift 2
  ls -AilR out > before
  "$PROGRAM" out $small --effort 1 --clean "$@" > said 2> complaint || code=$?
  test $code = "$expected"
  test ! -s said
  grep -q "$word" complaint
  ls -AilR out | diff before -
}

# A new gang replaces the old one, and the folder ends up as a new one would without --clean.
expect_clean 0 "$sunna" out --layers --wall caught
tove="1. Tove the show-off: reindeer, with Ylva, caught at 00:00"
expect_clean 59 "$tove" out --seed 2
test "$(count out/*.* out/sprites/*)" = 11
"$PROGRAM" fresh $small --effort 1 --seed 2 > said
echo "$tove" | diff - said
diff -r fresh out

expect_refusal 2 wall --wall 03:00
expect_refusal 1 missing.txt --silhouette missing.txt

# Without --clean, Tove's pictures stay beside Sunna's.
"$PROGRAM" out $small --effort 1 > said
echo "$sunna" | diff - said
expect_clean 18 "$sunna" out

# Pictures go whoever made them, and nothing else does.
rm -r out
mkdir -p out/album.ppm/sprites out/sprites/more
printf 'P3\n1 1\n255\n10 20 30\n' > picture
kept="out/notes.txt out/BIG.PPM out/mine.ppm.bak out/album.ppm/a.ppm out/album.ppm/sprites/b.ppm
  out/sprites/more/c.ppm top.ppm"
for file in $kept out/mine.ppm out/sprites/old-matte.ppm; do cp picture "$file"; done
expect_clean 2 "$sunna" out
for file in $kept; do cmp picture "$file"; done
test ! -e out/mine.ppm
test ! -e out/sprites/old-matte.ppm
expect_clean 2 "$sunna" out/album.ppm

# Links go, and what they lead to stays. FOLDER may be a link, and a name needn't be UTF-8.
mkdir -p night/sprites far
cp picture far/a.ppm
ln -s ../far/a.ppm night/results.ppm
ln -s ../../far night/sprites/far.ppm
ln -s lost night/dangling.ppm
mkfifo night/pipe.ppm
cp picture "night/$(printf 'b\377d').ppm"
ln -s night shortcut
expect_clean 5 "$sunna" shortcut
cmp picture far/a.ppm
test "$(count night/* night/sprites/*)" = 12

# A link can't take the place of sprites/, to have another folder's pictures deleted.
rm -r night/sprites
ln -s ../far night/sprites
code=0
"$PROGRAM" night $small --effort 1 --clean > said 2> complaint || code=$?
test $code = 3
cmp picture far/a.ppm

# A silhouette stays, with the link that it's named by. Any other link to it goes.
rm -r night
mkdir night
echo "P1 1 3 111" | tee post > night/drawing.ppm
ln -s drawing.ppm night/post.ppm
ln -s drawing.ppm night/other.ppm
ranking=$("$PROGRAM" plain $small --effort 1 --silhouette post)
expect_clean 1 "$ranking" night --silhouette night/post.ppm
cmp post night/post.ppm
test ! -L night/other.ppm

# So does every link on the way to it, even if that way goes in and out of the folder.
rm -r night
mkdir -p night/album
cp post night/album/drawing
ln -s album night/album.ppm
ln -s album night/other.ppm
ln -s album.ppm/drawing night/mid.ppm
ln -s "$PWD/shortcut/mid.ppm" far/hop
ln -s ../far/hop night/top.ppm
ln -s ../night/top.ppm far/post
expect_clean 1 "$ranking" night --silhouette far/post
expect_clean 10 "$ranking" night --silhouette far/post

# The way may end outside the folder, and its names needn't be UTF-8.
odd=$(printf 'b\377d.ppm')
ln -s .. "night/$odd"
expect_clean 13 "$ranking" night --silhouette "night/$odd/post"

# A silhouette may come through a pipe, which has no path to keep.
cat post | expect_clean 11 "$(echo "$ranking" | sed s/post/stdin/)" night --silhouette /dev/stdin

# The search would take minutes. By then the pictures are gone, and so are their guide's entries.
"$PROGRAM" fresh --effort 1000 --clean > early &
trap 'kill $!; wait' EXIT
for _ in $(seq 200); do
  if test -s early; then break; fi
  sleep 0.1
done
echo "Old pictures deleted: 10" | diff - early
test "$(echo fresh/* fresh/sprites/*)" = "fresh/sprites fresh/sprites/sheets.json"
echo "[]" | diff - fresh/sprites/sheets.json
