#!/bin/sh
# A silhouette or a link that turns up after the checks still gets nothing saved over or outside.
. "$(dirname "$0")/helpers.sh"

draw_pole > pole

# Runs a command between a run's checks and its search, and then expects exit code $1. The run waits
# there to print the count for --clean, since its output is a pipe that's full.
during_search() {
  expected=$1 code=0
  shift
  rm -rf out pipe mine.ppm
  mkdir -p out/sprites
  cp pole mine.ppm
  touch out/old.ppm
  mkfifo pipe
  exec 3<> pipe
  dd if=/dev/zero of=pipe bs=4096 count=1000 oflag=nonblock 2> /dev/null || true
  timeout 120 "$PROGRAM" out $small --effort 1 --clean --silhouette mine.ppm \
    > pipe 2> complaint 3>&- &
  exec 4< pipe 3>&-
  while test -e out/old.ppm; do
    kill -0 $!
    sleep 0.05
  done

  "$@"
  tr -d '\000' <&4 > said
  exec 4<&-
  wait $! || code=$?
  test $code = "$expected"
}

expect_spared() {
  cmp pole "out/$1"
  echo "Old pictures deleted: 1" | diff - said
  would_replace "$1" | diff - complaint
}

# The silhouette is moved to each file that a real run saves, and the run stops on reaching it.
cp pole mine.ppm
"$PROGRAM" plain $small --effort 1 --silhouette mine.ppm > ranking
test "$(count $(saved_in plain))" = 11
for file in $(saved_in plain); do
  during_search 3 mv mine.ppm "out/$file"
  expect_spared "$file"
done

# It may get there in other ways. An editor saves it as a new file, under the name that was given.
link_and_delete() { ln mine.ppm "$1" && rm mine.ppm; }
move_and_replace() { mv mine.ppm "$1" && echo '#' > mine.ppm; }
edit_and_link() { cp pole draft && mv draft mine.ppm && ln mine.ppm "$1"; }
for way in "ln mine.ppm" "ln -s ../mine.ppm" link_and_delete move_and_replace edit_and_link; do
  during_search 3 $way out/village.ppm
  expect_spared village.ppm
done

# A copy isn't protected, and nor is a new file that might get a deleted silhouette's inode.
delete_and_copy() { rm mine.ppm && cp pole out/village.ppm; }
for change in "cp mine.ppm out/village.ppm" "rm mine.ppm" delete_and_copy; do
  during_search 0 $change
  tail -n +2 said | diff ranking -
  diff -r plain out
done

# A link that's made too late to be refused still can't have anything saved outside the folder.
mkdir far
link_sprites() { rmdir out/sprites && ln -s ../far out/sprites; }
for change in link_sprites "ln -s ../../far/new out/sprites/sheets.json"; do
  during_search 3 $change
  test -z "$(ls -A far)"
done
