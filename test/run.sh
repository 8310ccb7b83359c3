#!/bin/sh
# Tests the output and exit codes of the built program, $PROGRAM. It runs in an empty folder.
set -eu

# Runs a command, saves what it prints in the files out and err, and checks its exit code.
expect_exit() {
  expected_code=$1
  shift
  code=0
  "$@" > out 2> err || code=$?
  if [ "$code" != "$expected_code" ]; then
    echo "$*: expected exit code $expected_code, but got $code: $(cat err)"
    exit 1
  fi
}

expect_text() {
  grep -qF -- "$2" "$1" || { echo "expected '$2' in $1, but got: $(cat "$1")"; exit 1; }
}

printf 'A B\n' > in
printf 'verse 1  A\nverse 1  B\n' > expected
expect_exit 0 "$PROGRAM" in
diff expected out

printf 'A (coda) Z\n' > unsung
expect_exit 1 "$PROGRAM" unsung
expect_text err 'unsung:1:10: bar Z is never sung'

# Lost output matters more than an unsung bar. Not every system has a device that's always full.
if [ -w /dev/full ]; then
  echo '(verses 100000) A' > long
  for song in in unsung long; do
    expect_exit 3 sh -c '"$PROGRAM" "$1" > /dev/full' sh "$song"
    expect_text err 'unfold: the output is incomplete: "standard output": the disk is full'
  done
fi

expect_exit 2 "$PROGRAM" missing
expect_text err 'no such file or folder'

expect_exit 0 "$PROGRAM" --help
expect_text out usage
