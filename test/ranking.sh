#!/bin/sh
# The ranking is printed from the winner down.
. "$(dirname "$0")/helpers.sh"

# The printed times never go up, in a gang that's too large to be in order by luck.
"$PROGRAM" crowd --gang 8 --effort 2 --frames 3 --directions 1 --scale 8 > crowd.txt
test "$(cut -d . -f 1 crowd.txt | tr -d '\n')" = 12345678
sed 's/never caught$/03:00/; s/.* //' crowd.txt > times.txt
sort -c -r times.txt
test "$(uniq times.txt | wc -l)" -ge 4
