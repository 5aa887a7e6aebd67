#!/bin/sh
# Runs real delivery commands, which end in every way that they can.
set -eu
. "$(dirname "$0")/helpers.sh"

echo '{"jd": {"accepts": "fields", "command": ["./deliver"], "timeout_seconds": 2}}' > stores.json
command_is() { printf '#!/bin/sh\n%s\n' "$1" > deliver; chmod +x deliver; }

drop "$(list $novel 59.7)"
expect_exit 1 "$PROGRAM" send
expect_text err 'no such file'

# It has lost its #! line, and then its permission to be run.
echo 'exit 0' > deliver
chmod +x deliver
expect_exit 1 "$PROGRAM" send
expect_text err "no answer: \"./deliver\": it can't be run"
chmod -x deliver
expect_exit 1 "$PROGRAM" send
expect_text err 'no answer'

command_is 'sleep 60'
expect_exit 1 "$PROGRAM" send
expect_text err 'timed out'

echo '{"jd": {"accepts": "fields", "command": ["./deliver"]}}' > stores.json
command_is 'kill -9 $$'
expect_exit 1 "$PROGRAM" send
expect_text err 'killed by signal 9'

# What it left running may have been the delivery itself.
command_is 'sleep 60 & exit 0'
expect_exit 1 "$PROGRAM" send
expect_text err 'no answer'

command_is 'cat > received; head -c 50000000 /dev/zero'
expect_exit 0 "$PROGRAM" send
test "$(cat received)" = \
  '{"store":"jd","isbn":"9787020002207","revision":1,"action":"list","title":"红楼梦","author":"曹雪芹","price":59.70}'

drop "$(price $novel 1)"
command_is 'seq 100000 >&2; echo 定价过低 >&2; exit 65'
expect_exit 1 "$PROGRAM" send
expect_text err 'rejected: 定价过低'

# A rejection stands, whatever the command left running.
drop "$(price $novel 2)"
command_is 'sleep 60 & echo suspended >&2; exit 65'
expect_exit 1 "$PROGRAM" send
expect_text err 'rejected: suspended'

# The command hands its work to a process in another session, which has closed the lock's
# descriptor. Then the sender is killed. That old price mustn't arrive after the next sender's.
drop "$(price $novel 49)"
command_is 'cat > message; setsid sh -c "touch started; sleep 2; cat message >> arrived" 3>&- & wait'
"$PROGRAM" send &
sender=$!
wait_for test -e started
if flock -n "state/locks/$novel.jd" true; then echo "the pair isn't locked"; exit 1; fi
kill -9 $sender
wait $sender || true

command_is 'cat >> arrived'
drop "$(price $novel 45)"
has_sent_newer() { "$PROGRAM" send && grep -qs 45.00 arrived; }
wait_for has_sent_newer
sleep 2.5
test "$(grep -o '[0-9]*\.00' arrived | xargs)" = '49.00 45.00'
