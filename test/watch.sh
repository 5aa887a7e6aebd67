#!/bin/sh
# A real watcher notices what another process has queued, and finishes its delivery after SIGTERM.
set -eu
. "$(dirname "$0")/helpers.sh"

echo '{"jd": {"accepts": "fields", "command": ["sh", "-c", "cat >> arrived; sleep 1"]}}' > stores.json
"$PROGRAM" watch &
watcher=$!
trap 'kill $watcher 2> /dev/null || true' EXIT

drop "$(list $novel 59.7)"
wait_for grep -qs 59.70 arrived
drop "$(price $novel 49)"
"$PROGRAM" collect
wait_for grep -qs 49.00 arrived

kill -TERM $watcher
expect_exit 143 wait $watcher
trap - EXIT
expect_exit 0 "$PROGRAM" status
expect_text out '¥49.00     -          -        -'

# A watcher goes on delivering while another run is collecting, as one that's suspended would be.
drop "$(price $novel 45)"
"$PROGRAM" collect
exec 3< state/intake.lock
flock 3
"$PROGRAM" watch 3<&- &
watcher=$!
trap 'kill $watcher 2> /dev/null || true' EXIT
wait_for grep -qs 45.00 arrived

# It takes up the inbox again afterwards.
drop "$(price $novel 39)"
exec 3<&-
wait_for grep -qs 39.00 arrived
kill -TERM $watcher
expect_exit 143 wait $watcher
trap - EXIT
