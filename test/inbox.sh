#!/bin/sh
# Drops awkward things in a real inbox. It runs in an empty folder.
set -eu

echo '{"jd": {"accepts": "records", "command": ["true"]}}' > stores.json
"$PROGRAM" collect

listing='{"date": "2020-01-01T09:00:00+08:00", "changes": [{"action": "list",
  "isbn": "9787020002207", "title": "红楼梦", "author": "曹雪芹", "price": 59.70}]}'

# Links, pipes and folders are left alone.
echo "$listing" > private.json
ln -s ../private.json inbox/link.json
mkfifo inbox/pipe.json
mkdir inbox/folder.json

# So is half a file that's still open, however long its writer pauses.
exec 3> inbox/slow.json
printf ' ' >&3
touch -d '1 hour ago' inbox/slow.json
"$PROGRAM" collect 3>&-
test "$(ls inbox | wc -l)" = 4
test ! -e state/books/9787020002207.json
echo "$listing" >&3
exec 3>&-

# The longest name that there can be, and a name in GBK.
echo "$listing" > "inbox/$(printf '%0250d' 0).json"
echo "$listing" > "inbox/$(printf '\272\354\302\245').json"
"$PROGRAM" collect
test "$(ls accepted | wc -l)" = 3
test "$(ls inbox | wc -l)" = 3
