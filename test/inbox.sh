#!/bin/sh
# Drops awkward things in a real inbox. It runs in an empty folder.
set -eu

echo '{"jd": {"accepts": "records", "command": ["true"]}}' > stores.json
"$PROGRAM" collect

listing='{"date": "2020-01-01T09:00:00+08:00", "changes": [{"action": "list",
  "isbn": "9787020002207", "title": "红楼梦", "author": "曹雪芹", "price": 59.70}]}'

# Links, pipes and folders are left alone.
echo "$listing" > private.json
ln -s ../private.json inbox/link.json
mkfifo inbox/pipe.json
mkdir inbox/folder.json

# So is half a file that's still open, however long its writer pauses.
exec 3> inbox/slow.json
printf ' ' >&3
sleep 11
"$PROGRAM" collect 3>&-
test "$(ls inbox | wc -l)" = 4
test ! -e state/books/9787020002207.json
echo "$listing" >&3
exec 3>&-

# The longest name that there can be, and a name in GBK. The spaces keep them from being copies.
echo "$listing " > "inbox/$(printf '%0250d' 0).json"
echo "$listing  " > "inbox/$(printf '\272\354\302\245').json"
"$PROGRAM" collect
test "$(ls accepted | wc -l)" = 3
test "$(ls inbox | wc -l)" = 3

# Copies of those two are known for what they are.
echo "$listing " > inbox/long-copy.json
echo "$listing  " > inbox/gbk-copy.json
"$PROGRAM" collect
test "$(ls accepted | wc -l)" = 3
test "$(ls inbox | wc -l)" = 3

# A whole file waits too while it's open, since its editor may yet save it again.
new_price() {
  echo "{\"date\": \"2020-01-02T09:00:00+08:00\", \"changes\": [{\"action\": \"price\",
    \"isbn\": \"9787020002207\", \"price\": $1}]}"
}

new_price 49 > inbox/sale.json
exec 3<> inbox/sale.json
"$PROGRAM" collect 3>&-
new_price 45 >&3
exec 3>&-
"$PROGRAM" collect
"$PROGRAM" status | grep 'list at ¥45.00' || { echo "what was saved last is lost"; exit 1; }

# If it was opened just as it was taken, what's then saved is kept among the refused.
new_price 39 > state/taken/late.json
exec 3<> state/taken/late.json
if "$PROGRAM" collect 3>&-; then echo "an open file was accepted"; exit 1; fi
new_price 35 >&3
exec 3>&-
grep -q '"price": 35' refused/late-*.json
grep -q 'open' refused/late-*.txt
"$PROGRAM" status | grep 'list at ¥45.00'

# Half a file that has just changed isn't refused, whatever time its editor's machine gave it.
for time in '1 hour ago' '1 hour'; do
  printf '{"da' > inbox/half.json
  touch -d "$time" inbox/half.json
  "$PROGRAM" collect
  test -e inbox/half.json
done

# A copy of a refused file leaves an editor's corrections alone, and a folder that has its next name.
rm inbox/half.json
unlisted='{"date": "2026-12-02T09:00:00+08:00", "changes": [{"action": "price", "isbn": "9787020024759", "price": 35}]}'
stem=refused/a-ffe26aa92efd3a2d
refuse_copy() {
  printf %s "$unlisted" > inbox/a.json
  if "$PROGRAM" send; then echo "it wasn't refused"; exit 1; fi
}

refuse_copy
echo corrected > $stem.json
mkdir $stem.2.json
refuse_copy
refuse_copy
test "$(cat $stem.json)" = corrected
test "$(grep -l 9787020024759 refused/*.json 2> /dev/null)" = $stem.3.json
test "$("$PROGRAM" status | grep -c "^a-.*isn't listed at any store")" = 2
