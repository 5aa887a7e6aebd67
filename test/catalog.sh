#!/bin/sh
# One file lists 1,000 books at 20 stores, and three senders deliver one store's share. Then a store
# is added, and gets them all by a sync. Last, they're withdrawn, and the finished rows are pruned.
set -eu

python3 - <<'END'
import json, os

def isbn(number):
    digits = f"9787{number:08}"
    return digits + str(-sum(int(d) * (3 if at % 2 else 1) for at, d in enumerate(digits)) % 10)

store = {"accepts": "fields", "command": ["sh", "-c", "cat >> arrived"]}
json.dump({f"store{n}": store for n in range(20)}, open("stores.json", "w"))
listing = {"action": "list", "title": "红楼梦", "author": "曹雪芹", "price": 59.7}
changes = [{"isbn": isbn(n), **listing} for n in range(1000)]
os.mkdir("inbox")
json.dump({"date": "2020-01-01T00:00:00Z", "changes": changes}, open("inbox/catalog.json", "w"))
changes = [{"isbn": isbn(n), "action": "withdraw"} for n in range(1000)]
json.dump({"date": "2020-01-02T00:00:00Z", "changes": changes}, open("recall.json", "w"))
END

senders=
for _ in 1 2 3; do
  "$PROGRAM" send --store store7 2>> log &
  senders="$senders $!"
done
for sender in $senders; do wait "$sender"; done

test "$(wc -l < arrived)" = 1000
test "$(sort -u arrived | wc -l)" = 1000
"$PROGRAM" status > table
test "$(grep -c 'store7  *¥59.70' table)" = 1000
test "$(grep -c 'list at ¥59.70' table)" = 19000

sed -i 's/"store0"/"added"/' stores.json
test "$("$PROGRAM" sync --store added --like store7 --dry-run | tail -1)" = 'books to queue: 1000'
test "$("$PROGRAM" sync --store added --like store7 | grep -c 'new  list at ¥59.70')" = 1000
test "$("$PROGRAM" status --store added | grep -c 'list at ¥59.70')" = 1000

# Only store7 was sent the books, so only its rows have a withdrawal waiting.
mv recall.json inbox/
"$PROGRAM" collect 2>> log
test "$("$PROGRAM" prune | tail -1)" = 'rows removed: 20000'
test "$("$PROGRAM" prune | tail -1)" = 'rows removed: 0'
"$PROGRAM" status > table
test "$(grep -c '^978' table)" = 1000
test "$(grep -c 'store7  *¥59.70  *-  *withdraw' table)" = 1000
