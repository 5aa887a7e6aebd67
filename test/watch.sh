#!/bin/sh
# A real watcher notices what another process has queued, and finishes its delivery after SIGTERM.
set -eu
. "$(dirname "$0")/helpers.sh"

echo '{"jd": {"accepts": "fields", "command": ["sh", "-c", "cat >> arrived; sleep 1"]}}' > stores.json
"$PROGRAM" watch &
watcher=$!
trap 'kill $watcher 2> /dev/null || true' EXIT

drop "$(list $novel 59.7)"
wait_for grep -qs 59.70 arrived
drop "$(price $novel 49)"
"$PROGRAM" collect
wait_for grep -qs 49.00 arrived

kill -TERM $watcher
expect_exit 143 wait $watcher
trap - EXIT
expect_exit 0 "$PROGRAM" status
expect_text out '¥49.00     -          -        -'
