#!/bin/sh
# The store a takes everything. The store b never answers for one book, and won't withdraw another.
set -eu
. "$(dirname "$0")/helpers.sh"

cat > stores.json <<'END'
{"a": {"accepts": "fields", "command": ["sh", "-c", "cat >> arrived"]},
 "b": {"accepts": "records", "command": ["sh", "b"]}}
END
cat > b <<END
read -r message
case "\$message" in
  *$saga*) exit 1;;
  *$trilogy*withdraw*) echo orders are open >&2; exit 65;;
esac
END

drop "$(list $novel 59.7), $(titled 围城 $satire 39), $(only_at b "$(titled 活着 $saga 20)"),
      $(titled 三体 $trilogy 79)"
expect_exit 1 "$PROGRAM" send
drop "$(withdraw $novel), $(only_at a "$(withdraw $satire)"), $(only_at a "$(titled 活着 $saga 20)"),
      $(withdraw $saga), $(withdraw $trilogy)"
expect_exit 1 "$PROGRAM" send

expect_exit 2 "$PROGRAM" prune --store nowhere
expect_text err nowhere
test ! -s out

expect_output prune --store b <<'END'
ISBN           STORE
9787020002207  b
rows removed: 1
END

drop "$(only_at a "$(list $novel 65)"), $(only_at b "$(withdraw $satire)")"
expect_output prune <<'END'
ISBN           STORE
9787020002207  a
9787020024759  a
9787506365437  a
9787536692930  a
rows removed: 4
END

expect_output status <<'END'
ISBN           TITLE  STORE  CONFIRMED  IN FLIGHT                                WAITING   REJECTED
9787020024759  围城   b      ¥39.00     -                                        -         -
9787506365437  -      b      -          list at ¥20.00 (attempt 2: exit code 1)  withdraw  -
9787536692930  三体   b      ¥79.00     -                                        -         withdraw: orders are open

IN THE INBOX
3.json  it's yet to be collected
END

rm arrived
expect_exit 1 "$PROGRAM" send
diff - arrived <<'END'
{"store":"a","isbn":"9787020002207","revision":3,"action":"list","title":"红楼梦","author":"曹雪芹","price":65.00}
END

expect_output status <<'END'
ISBN           TITLE   STORE  CONFIRMED  IN FLIGHT                                WAITING   REJECTED
9787020002207  红楼梦  a      ¥65.00     -                                        -         -
9787020024759  -       b      -          -                                        -         -
9787506365437  -       b      -          list at ¥20.00 (attempt 3: exit code 1)  withdraw  -
9787536692930  三体    b      ¥79.00     -                                        -         withdraw: orders are open
END
