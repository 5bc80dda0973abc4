#!/bin/sh
# Tests the output and exit codes of the built program, $PROGRAM. It runs in an empty folder.
set -eu

# Runs a command, saves what it prints in the files out and err, and checks its exit code.
expect_exit() {
  expected_code=$1
  shift
  code=0
  "$@" > out 2> err || code=$?
  if [ "$code" != "$expected_code" ]; then
    echo "$*: expected exit code $expected_code, but got $code: $(cat err)"
    exit 1
  fi
}

expect_text() {
  grep -qF -- "$2" "$1" || { echo "expected '$2' in $1, but got: $(cat "$1")"; exit 1; }
}

sample=$(dirname "$0")/../sample

expect_exit 0 "$PROGRAM" "$sample/deal.json" "$sample/findings.json"
diff "$sample/statement.txt" out

echo '{"S9": {}}' > findings
expect_exit 1 "$PROGRAM" "$sample/deal.json" findings
expect_text err 'no such stone'

expect_exit 2 "$PROGRAM" "$sample/deal.json" missing
expect_text err 'no such file or folder'

expect_exit 2 "$PROGRAM" "$sample/deal.json"

# A statement that can't be written mustn't pass for one that was.
if [ -w /dev/full ]; then
  expect_exit 3 sh -c '"$@" > /dev/full' sh "$PROGRAM" "$sample/deal.json" "$sample/findings.json"
  expect_text err 'the output is incomplete'
fi

expect_exit 0 "$PROGRAM" --help
expect_text out usage
