#!/bin/sh
# A seed repeats, every picture is a whole PPM, and a real search finds good disguises.
. "$(dirname "$0")/helpers.sh"

options="--gang 1 --effort 2 --frames 3 --directions 2 --scale 16"

# Where a program can be held to one core, the repeat is, since the work is shared among cores.
one_core=""
if taskset -c 0 true 2> /dev/null; then one_core="taskset -c 0"; fi

# The same seed gives the same files, and another seed doesn't.
"$PROGRAM" first --seed 7 $options > first.txt
$one_core "$PROGRAM" again --seed 7 $options > again.txt
"$PROGRAM" other --seed 8 $options > other.txt
diff -r first again
diff first.txt again.txt
if cmp -s first/village.ppm other/village.ppm; then exit 1; fi

# There are the results, the village, a story and seven sprite sheets, and each is a whole PPM.
set -- first/*.ppm first/sprites/*.ppm
test $# = 10
for sheet; do
  test "$(head -n 1 "$sheet")" = P6
  size=$(head -n 2 "$sheet" | tail -n 1)
  header=$(head -n 3 "$sheet" | wc -c)
  test $((header + 3 * ${size% *} * ${size#* })) -eq "$(wc -c < "$sheet")"
done

# With a real search, the spec's three things each fool the parents for at least half an hour.
"$PROGRAM" real --gang 3 --effort 25 --frames 3 --directions 1 --scale 8 > real.txt
for thing in reindeer spruce signpost; do
  grep -Eq ": $thing, .*(never caught|at 00:[345]|at 0[12]:)" real.txt
done
grep -q "shoulders" real.txt
