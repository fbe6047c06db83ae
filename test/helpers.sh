# What the scripts here share. Each starts in an empty folder, with the built program in $PROGRAM.
set -e

# The helpers keep their own files out of the folder that a script works in.
notes=$PWD
mkdir disk
cd disk

# These make one rival's smallest sheets. They leave out --effort, which changes the ranking.
readonly small="--gang 1 --frames 3 --directions 1 --scale 8"

# This is the ranking from $small and --effort 1.
readonly sunna="1. Sunna the fidget: reindeer, with Runa, caught at 00:00"

count() { echo $#; }
repeat() { for _ in $(seq "$1"); do echo "$2"; done; }

# Prints each file that a run saved in a folder, relative to that folder.
saved_in() { (cd "$1" && ls -d -- *.* */*); }

# These print silhouettes. The post has 101 marks, and is caught at 01:57 with --effort 2.
readonly post_row='..........#####'
draw_post() { repeat 19 "$post_row"; echo "$post_row#"; }
draw_pole() { echo "P1 1 3 111"; }

# expect_output TEXT ARGUMENTS: the run succeeds, and prints just that.
expect_output() {
  echo "$1" > "$notes/expected"
  shift
  "$PROGRAM" "$@" > "$notes/said" 2>&1
  diff "$notes/expected" "$notes/said"
}

# expect_clean COUNT RANKING ARGUMENTS: with --clean, the run deletes that many pictures.
expect_clean() {
  lines=$(printf 'Old pictures deleted: %s\n%s' "$1" "$2")
  shift 2
  expect_output "$lines" "$@" --clean
}

# expect_refusal CODE PATTERN ARGUMENTS: the run only complains, as the shell pattern says, and
# changes nothing. Its search would take minutes, so the refusal has to come before that.
expect_refusal() {
  expected_code=$1 pattern=$2 code=0
  shift 2
  ls -AilR --full-time > "$notes/before"
  timeout 20 "$PROGRAM" --effort 1000 "$@" > "$notes/said" 2> "$notes/complaint" || code=$?
  case $code:$(cat "$notes/complaint") in
    "$expected_code":$pattern) ;;
    *) echo "$*: exited with $code, and said $(cat "$notes/complaint")"; exit 1 ;;
  esac

  test "$(wc -l < "$notes/complaint")" = 1
  test ! -s "$notes/said"
  ls -AilR --full-time | diff "$notes/before" -
}

# Prints the whole complaint about a silhouette that's at this path.
would_replace() {
  echo "shadows: saving ${1##*/} would replace a silhouette, so move it or use another folder"
}
