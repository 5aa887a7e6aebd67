#!/bin/sh
# A pair stays locked for as long as a killed sender's delivery is running.
#
# The process that supervises a command kills it moments after its sender dies, so there's hardly
# time to see this. Here the supervisor is killed too, which leaves the delivery running.
set -eu
. "$(dirname "$0")/helpers.sh"

echo '{"jd": {"accepts": "records", "command": ["sh", "deliver"]}}' > stores.json
cat > deliver <<'DELIVER'
message=$(cat)
(
  if mkdir first 2> /dev/null; then
    echo $PPID > first/new && mv first/new first/supervisor
    for _ in $(seq 1200); do test -e go || sleep 0.05; done
  fi
  echo "$message" >> arrived
) &
wait
DELIVER
trap 'touch go' EXIT

drop "$(list $novel 49)"
"$PROGRAM" send &
sender=$!
wait_for test -e first/supervisor
supervisor=$(cat first/supervisor)

# The sender is paused first, so that neither can clean up after the other.
kill -STOP $sender
kill -9 "$supervisor" $sender
wait $sender || true

# The next sender queues a newer price, and has to pass the pair over.
drop "$(price $novel 45)"
expect_exit 0 "$PROGRAM" send
if test -e arrived; then echo "a second delivery ran beside the first: $(cat arrived)"; exit 1; fi

touch go
has_sent_newer() { "$PROGRAM" send && grep -qs 45.00 arrived; }
wait_for has_sent_newer
test "$(grep -o '[0-9]*\.00' arrived | xargs)" = '49.00 49.00 45.00'
