#!/bin/sh
# A book is withdrawn and listed again before a sender runs. One store rejects the new listing, and
# the other doesn't answer the withdrawal.
set -eu
. "$(dirname "$0")/helpers.sh"

echo '{"dd": {"accepts": "fields", "command": ["sh", "dd"]},
       "jd": {"accepts": "records", "command": ["sh", "jd"]}}' > stores.json
echo 'read -r m; case $m in *:79.00*) echo "price too high" >&2; exit 65;; esac' > dd
echo 'read -r m; r=${m#*revision??}
      case $m in *withdraw*) echo "revision ${r%%,*}" >&2; exit 1;; esac' > jd

drop "$(list $novel 59.7)"
expect_exit 0 "$PROGRAM" send

drop "$(withdraw $novel)"
drop "$(list $novel 69), $(withdraw $novel), $(list $novel 75), $(price $novel 79),
      $(list $trilogy 93), $(withdraw $trilogy), $(list $trilogy 88)"
expect_exit 0 "$PROGRAM" collect
expect_output status <<'END'
ISBN           TITLE   STORE  CONFIRMED  IN FLIGHT  WAITING                        REJECTED
9787020002207  红楼梦  dd     ¥59.70     -          withdraw, then list at ¥79.00  -
9787020002207  红楼梦  jd     ¥59.70     -          withdraw, then list at ¥79.00  -
9787536692930  红楼梦  dd     -          -          list at ¥88.00                 -
9787536692930  红楼梦  jd     -          -          list at ¥88.00                 -
END

expect_exit 1 "$PROGRAM" send
expect_text err withdraw
expect_output status <<'END'
ISBN           TITLE   STORE  CONFIRMED  IN FLIGHT                                      WAITING         REJECTED
9787020002207  红楼梦  dd     -          -                                              -               list at ¥79.00: price too high
9787020002207  红楼梦  jd     ¥59.70     withdraw (attempt 1: exit code 1: revision 4)  list at ¥79.00  -
9787536692930  红楼梦  dd     ¥88.00     -                                              -               -
9787536692930  红楼梦  jd     ¥88.00     -                                              -               -
END
