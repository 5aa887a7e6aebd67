#!/bin/sh
# The store jd rejects everything while our account is suspended, and then the store tm is added.
set -eu
. "$(dirname "$0")/helpers.sh"

old_stores='"dd": {"accepts": "fields", "command": ["sh", "-c", "cat > /dev/null"]},
            "jd": {"accepts": "fields", "command": ["sh", "jd"]}'
echo "{$old_stores}" > stores.json

# A dry run doesn't even make the outbox's folders.
expect_output sync --store jd --dry-run <<'END'
ISBN  TITLE  WHY  CHANGE
books to queue: 0
END
test ! -e state
test ! -e inbox

echo 'cat > /dev/null' > jd
drop "$(list $novel 59.7), $(titled 围城 $satire 39), $(titled 活着 $saga 20), $(titled 三体 $trilogy 23)"
expect_output send < /dev/null

echo 'cat > /dev/null; echo "account suspended" >&2; exit 65' > jd
drop "$(price $novel 49), $(only_at dd "$(price $satire 35)"), $(withdraw $saga),
      $(withdraw $trilogy), $(titled 三体 $trilogy 79)"
expect_exit 1 "$PROGRAM" send --store jd
expect_text err suspended

expect_output sync --store jd <<'END'
ISBN           TITLE   WHY       CHANGE
9787020002207  红楼梦  rejected  list at ¥49.00
9787506365437  活着    rejected  withdraw
9787536692930  三体    rejected  withdraw, then list at ¥79.00
books queued: 3
END

# The dry run doesn't collect the file that withdraws the trilogy at tm, but the sync does.
echo "{$old_stores, \"tm\": {\"accepts\": \"records\", \"command\": [\"false\"]}}" > stores.json
drop "$(only_at tm "$(titled 三体 $trilogy 69)"), $(only_at tm "$(withdraw $trilogy)")"
expect_output sync --store tm --like dd --except 978-7-02-002475-9 --dry-run <<'END'
ISBN           TITLE   WHY  CHANGE
9787020002207  红楼梦  new  list at ¥49.00
9787536692930  三体    new  list at ¥79.00
books to queue: 2
END

expect_output sync --store tm --like dd <<'END'
ISBN           TITLE   WHY  CHANGE
9787020002207  红楼梦  new  list at ¥49.00
9787020024759  围城    new  list at ¥35.00
books queued: 2
END

expect_output sync --store dd --all --only $novel --only $saga --only $trilogy <<'END'
ISBN           TITLE   WHY    CHANGE
9787020002207  红楼梦  again  list at ¥49.00
books queued: 1
END

echo 'cat >> arrived' > jd
drop "$(price $novel 45)"
expect_output send --store jd < /dev/null
diff - arrived <<'END'
{"store":"jd","isbn":"9787020002207","revision":4,"action":"list","title":"红楼梦","author":"曹雪芹","price":45.00}
{"store":"jd","isbn":"9787506365437","revision":3,"action":"withdraw"}
{"store":"jd","isbn":"9787536692930","revision":4,"action":"withdraw"}
{"store":"jd","isbn":"9787536692930","revision":5,"action":"list","title":"三体","author":"曹雪芹","price":79.00}
END

expect_output status <<'END'
ISBN           TITLE   STORE  CONFIRMED  IN FLIGHT  WAITING                        REJECTED
9787020002207  红楼梦  dd     ¥59.70     -          list at ¥45.00                 -
9787020002207  红楼梦  jd     ¥45.00     -          -                              -
9787020002207  红楼梦  tm     -          -          list at ¥45.00                 -
9787020024759  围城    dd     ¥39.00     -          price ¥35.00                   -
9787020024759  围城    jd     ¥39.00     -          -                              -
9787020024759  围城    tm     -          -          list at ¥35.00                 -
9787506365437  活着    dd     ¥20.00     -          withdraw                       -
9787506365437  -       jd     -          -          -                              -
9787536692930  三体    dd     ¥23.00     -          withdraw, then list at ¥79.00  -
9787536692930  三体    jd     ¥79.00     -          -                              -
9787536692930  -       tm     -          -          -                              -
END
