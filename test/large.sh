#!/bin/sh
# Runs the built program, $PROGRAM, on songs at and beyond the default limit of a million steps.
set -eu

# Runs the song in the file `song`, and checks the exit code and the sizes of both outputs in lines.
expect_run() {
  code=0
  "$PROGRAM" song > out 2> err || code=$?
  found="$code $(($(wc -l < out))) $(($(wc -l < err)))"
  [ "$found" = "$2" ] || { echo "$1: expected $2, but got $found: $(head -n 1 err)"; exit 1; }
}

repeated() { awk -v text="$1" -v n="$2" 'BEGIN { for (i = 1; i <= n; i++) printf text " ", i }'; }

repeated 'b%d' 999999 > song
expect_run 'the most bars, on one line' '0 999999 0'
[ "$(tail -n 1 out)" = 'verse 1  b999999' ]

echo one-more >> song
expect_run 'one bar too many' '2 0 1'

echo '(verses 500000) A' > song
expect_run 'the most verses' '0 500000 0'

{ repeated '|:' 300000; echo A; repeated ':|x1' 300000; } > song
expect_run 'deep nesting' '0 1 0'

{ repeated '|:' 200; echo A; repeated ':|' 200; } > song
expect_run 'repeats that multiply' '2 0 1'

{ echo 'A (coda)'; repeated 'b%d' 200000; } > song
expect_run 'many unsung bars' '1 1 200000'
