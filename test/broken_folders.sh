#!/bin/sh
# inbox/ and refused/ are replaced by a plain file, and by a link to a folder that has gone.
set -eu
. "$(dirname "$0")/helpers.sh"

break_folder() {
  rm -rf "$1"
  case $kind in
    file) echo junk > "$1";;
    link) ln -s "share/$1" "$1";;
  esac
}

expect_left_alone() {
  case $kind in
    file) test "$(cat "$1")" = junk;;
    link) test "$(readlink "$1")" = "share/$1" && test ! -e share;;
  esac
}

# expect_trouble FOLDER ARGS...: the program reports the folder, and prints what's on standard input.
expect_trouble() {
  folder=$1
  shift
  expect_exit 1 "$PROGRAM" "$@"
  expect_text err "$folder"
  diff - out
  expect_left_alone "$folder"
}

for kind in file link; do
  mkdir $kind
  cd $kind
  echo '{"a": {"accepts": "records", "command": ["sh", "-c", "cat >> arrived"]},
         "b": {"accepts": "records", "command": ["sh", "-c", "cat >> arrived"]}}' > stores.json
  drop "$(list $novel 59.7), $(titled 围城 $satire 39), $(withdraw $satire)"
  expect_exit 2 "$PROGRAM" send --store a --store b
  expect_text err --store
  expect_output send --store a < /dev/null

  break_folder inbox
  expect_trouble inbox collect < /dev/null
  expect_trouble inbox sync --store a --all <<'TABLE'
ISBN           TITLE   WHY    CHANGE
9787020002207  红楼梦  again  list at ¥59.70
books queued: 1
TABLE

  expect_output prune <<'TABLE'
ISBN           STORE
9787020024759  a
9787020024759  b
rows removed: 2
TABLE
  test ! -s err

  expect_trouble inbox send < /dev/null
  cat > table <<'TABLE'
ISBN           TITLE   STORE  CONFIRMED  IN FLIGHT  WAITING  REJECTED
9787020002207  红楼梦  a      ¥59.70     -          -        -
9787020002207  红楼梦  b      ¥59.70     -          -        -
TABLE
  expect_trouble inbox status < table

  # A watcher delivers what's queued, and collects once the inbox is back.
  expect_exit 1 "$PROGRAM" sync --store a --all
  rm arrived
  "$PROGRAM" watch 2> log &
  watcher=$!
  trap 'kill $watcher 2> /dev/null || true' EXIT
  wait_for grep -qs 59.70 arrived
  expect_text log inbox
  expect_left_alone inbox
  if test $kind = file; then rm inbox; else mkdir -p share/inbox; fi
  drop "$(list $novel 59.7)"
  wait_for grep -qs '"store":"b"' arrived
  kill -TERM $watcher
  expect_exit 143 wait $watcher
  trap - EXIT

  rm -rf inbox share
  expect_output send < /dev/null
  break_folder refused
  expect_trouble refused status < table
  cd ..
done
