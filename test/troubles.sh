#!/bin/sh
# One outbox meets a wrong stores.json, failing stores, files that can't be taken and a damaged book.
set -eu
. "$(dirname "$0")/helpers.sh"

# commands_are A B: the stores a and b read their line, and then run these.
commands_are() {
  echo "{\"a\": {\"accepts\": \"fields\", \"command\": [\"sh\", \"-c\", \"cat > /dev/null; $1\"]},
         \"b\": {\"accepts\": \"records\", \"command\": [\"sh\", \"-c\", \"cat > /dev/null; $2\"]}}" > stores.json
}

# drop_as NAME DAY CHANGES
drop_as() { printf %s "{\"date\": \"$2T09:00:00+08:00\", \"changes\": [$3]}" > "inbox/$1"; }

# expect_report CODE TEXT ARGS...: the program logs the text, and prints nothing.
expect_report() {
  wanted_code=$1 text=$2
  shift 2
  expect_exit "$wanted_code" "$PROGRAM" "$@"
  expect_text err "$text"
  test ! -s out
}

mkdir inbox
echo '{"a": {"accepts": "fields"}}' > stores.json
drop_as new.json 2026-12-02 "$(list $novel 59.7), $(titled 围城 $satire 39)"
expect_report 2 command send

commands_are true true
expect_report 0 confirmed send

commands_are 'echo calling >&2; echo busy >&2; exit 7' 'exit 65'
drop_as sale.json 2026-12-03 "$(price $novel 49), $(price $novel 45)"
expect_report 1 busy send

drop_as old.json 2026-12-01 "$(titled 三体 $trilogy 93 | sed s/曹雪芹/刘慈欣/), $(price $novel 55)"
drop_as next.json 2099-01-01 "$(price $satire 20)"
drop_as .draft.json 2026-12-04 "$(price $satire 1)"
printf x > inbox/prices.xlsx
expect_report 1 later collect

cat > files <<'TABLE'

IN THE INBOX
next.json    it's dated 2099-01-01T01:00:00.000Z
prices.xlsx  its name doesn't end in .json

REFUSED
old-974a2ddd3b4985ae.json  9787020002207: it already has a later change, dated 2026-12-03T01:00:00.000Z
TABLE
cat - files <<'TABLE' | expect_output status
ISBN           TITLE   STORE  CONFIRMED  IN FLIGHT                                    WAITING  REJECTED
9787020002207  红楼梦  a      ¥59.70     price ¥45.00 (attempt 1: exit code 7: busy)  -        -
9787020002207  红楼梦  b      ¥59.70     -                                            -        list at ¥45.00: no reason was given
9787020024759  围城    a      ¥39.00     -                                            -        -
9787020024759  围城    b      ¥39.00     -                                            -        -
TABLE

expect_report 2 itself sync --store a --like a

commands_are true true
printf '?' > state/books/$satire.json
expect_report 1 $satire send
expect_exit 1 "$PROGRAM" status --store a
expect_text err $satire
cat - files <<'TABLE' | diff - out
ISBN           TITLE   STORE  CONFIRMED  IN FLIGHT  WAITING  REJECTED
9787020002207  红楼梦  a      ¥45.00     -          -        -
TABLE
