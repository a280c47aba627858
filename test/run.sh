#!/bin/sh
# Tests the output and exit codes of the built program, $PROGRAM. It runs in an empty folder.
set -eu

samples=$(dirname "$0")/../samples

# Runs a command, saves what it prints in the files out and err, and checks its exit code.
expect_exit() {
  expected_code=$1
  shift
  code=0
  "$@" > out 2> err || code=$?
  if [ "$code" != "$expected_code" ]; then
    echo "$*: expected exit code $expected_code, but got $code: $(cat err)"
    exit 1
  fi
}

expect_text() {
  grep -qF -- "$2" "$1" || { echo "expected '$2' in $1, but got: $(cat "$1")"; exit 1; }
}

expect_exit 0 "$PROGRAM" "$samples/chair.txt"
diff "$samples/chair.report.txt" out

expect_exit 0 "$PROGRAM" --json "$samples/chair.txt"
diff "$samples/chair.report.json" out

# A pipe whose writer stops early.
head -n 20 "$samples/chair.txt" | expect_exit 2 "$PROGRAM"
expect_text err 'but the file has 11'
test ! -s out

# A pipe that has a name.
cat "$samples/chair.txt" | expect_exit 0 "$PROGRAM" /dev/stdin
diff "$samples/chair.report.txt" out

# Unlike a file, it may be written to while it's read.
mkfifo pipe
{ head -n 20 "$samples/chair.txt"; sleep 1; tail -n +21 "$samples/chair.txt"; } > pipe &
expect_exit 0 "$PROGRAM" pipe
diff "$samples/chair.report.txt" out

expect_exit 2 "$PROGRAM" missing
expect_text err 'no such file or folder'

expect_exit 0 "$PROGRAM" --help
expect_text out usage
expect_text out '--decimals N'
