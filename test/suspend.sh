#!/bin/sh
# A real sender is suspended as it saves one of 500 books. Other senders deliver the rest.
set -eu
. "$(dirname "$0")/helpers.sh"

echo '{"dangdang": {"accepts": "fields", "command": ["sh", "-c", "cat >> dangdang"]},
       "tmall": {"accepts": "fields", "command": ["sh", "-c", "cat >> tmall"]},
       "jd": {"accepts": "records", "command": ["true"]}}' > stores.json
drop "$(python3 - "$(list ISBN 59.7)" <<'PYTHON'
import sys
def isbn(digits):
    return digits + str(-sum(int(d) * (3 if at % 2 else 1) for at, d in enumerate(digits)) % 10)
print(",".join(sys.argv[1].replace("ISBN", isbn(f"9787{n:08}")) for n in range(500)))
PYTHON
)"
expect_exit 0 "$PROGRAM" collect

"$PROGRAM" send --store jd 2> /dev/null &
suspended=$!
watcher=
trap 'kill -9 $suspended $watcher 2> /dev/null || true' EXIT

# A book is held by a lock on a hidden file beside it.
is_stopped_during_save() {
  kill -STOP $suspended
  wait_for grep -q 'State:.T' /proc/$suspended/status
  for file in state/books/.*.saving~; do
    if test -e "$file" && grep -q ":$(stat -c %i "$file") " /proc/locks; then
      held=${file#state/books/.}
      held=${held%%.*}
      return 0
    fi
  done
  return 1
}

until is_stopped_during_save; do
  kill -CONT $suspended
  sleep 0.002
done

has_books() { test -e "$1" && test "$(sort -u "$1" | wc -l)" = "$2"; }

"$PROGRAM" watch --store dangdang 2> log &
watcher=$!
wait_for has_books dangdang 499
wait_for grep -q "passed over $held" log

expect_exit 1 timeout 60 "$PROGRAM" send --store tmall
expect_text err "passed over $held"
has_books tmall 499

kill -CONT $suspended
wait $suspended
wait_for has_books dangdang 500
kill -TERM $watcher
expect_exit 143 wait $watcher
trap - EXIT
