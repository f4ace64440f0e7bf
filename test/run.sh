#!/bin/sh
# Tests the output and exit codes of the built program, $PROGRAM. It runs in an empty folder.
set -eu

# Runs a command, saves what it prints in the files out and err, and checks its exit code.
expect_exit() {
  expected_code=$1
  shift
  code=0
  "$@" > out 2> err || code=$?
  if [ "$code" != "$expected_code" ]; then
    echo "$*: expected exit code $expected_code, but got $code: $(cat err)"
    exit 1
  fi
}

expect_text() {
  grep -qF -- "$2" "$1" || { echo "expected '$2' in $1, but got: $(cat "$1")"; exit 1; }
}

cat > campaign.json <<'END'
{"budget": 1500, "channels": [
  {"name": "Cinema", "min_buy": 1000, "curve": {"type": "points", "points": [[1000, 3000]]}},
  {"name": "Posters", "min_buy": 1000, "curve": {"type": "points", "points": [[1000, 2000]]}}]}
END

expect_exit 0 "$PROGRAM" campaign.json
expect_text out 'Unspent    500.00'

expect_exit 1 "$PROGRAM" --max-nodes 1 - < campaign.json
expect_text out 'Not shown to be within'

expect_exit 2 "$PROGRAM" missing
expect_text err 'no such file or folder'

if [ -w /dev/full ]; then
  expect_exit 3 sh -c '"$PROGRAM" campaign.json > /dev/full'
fi

expect_exit 0 "$PROGRAM" --help
expect_text out usage
