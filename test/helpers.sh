# What the scripts share. Each one runs in an empty folder, with the built program in $PROGRAM.
novel=9787020002207
satire=9787020024759
saga=9787506365437
trilogy=9787536692930

# wait_for TEST...: waits up to half a minute for the test to pass.
wait_for() {
  for _ in $(seq 600); do
    if "$@"; then return; fi
    sleep 0.05
  done
  echo "still not true: $*"
  exit 1
}

# expect_exit CODE COMMAND...: runs the command, with what it prints in the files out and err.
expect_exit() {
  expected_code=$1
  shift
  code=0
  "$@" > out 2> err || code=$?
  test "$code" = "$expected_code" || { echo "$*: exit code $code: $(cat err)"; exit 1; }
}

expect_text() {
  grep -qF -- "$2" "$1" || { echo "expected '$2' in $1, but got: $(cat "$1")"; exit 1; }
}

# drop CHANGES: puts a file in the inbox. Each is dated a second after the one before.
drops=0
drop() {
  drops=$((drops + 1))
  mkdir -p inbox
  date=$(date -u -d "@$((1600000000 + drops))" +%FT%TZ)
  echo "{\"date\": \"$date\", \"changes\": [$1]}" > inbox/.new
  mv inbox/.new "inbox/$drops.json"
}

list() {
  echo "{\"action\": \"list\", \"isbn\": \"$1\", \"title\": \"红楼梦\", \"author\": \"曹雪芹\", \"price\": $2}"
}

price() { echo "{\"action\": \"price\", \"isbn\": \"$1\", \"price\": $2}"; }

withdraw() { echo "{\"action\": \"withdraw\", \"isbn\": \"$1\"}"; }

titled() { list "$2" "$3" | sed "s/红楼梦/$1/"; }
only_at() { echo "${2%\}}, \"stores\": [\"$1\"]}"; }

# expect_output ARGS...: the program exits with 0, and prints what's on standard input.
expect_output() {
  expect_exit 0 "$PROGRAM" "$@"
  diff - out
}
