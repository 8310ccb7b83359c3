#!/bin/sh
# Runs the built program, $PROGRAM, on songs at and beyond the default limit of a million steps.
set -eu

# Runs the song in the file `song`, and checks the exit code and the sizes of both outputs in lines.
# Any further arguments are options.
expect_run() {
  name=$1 expected=$2
  shift 2
  code=0
  "$PROGRAM" "$@" song > out 2> err || code=$?
  found="$code $(($(wc -l < out))) $(($(wc -l < err)))"
  [ "$found" = "$expected" ] ||
    { echo "$name: expected $expected, but got $found: $(head -n 1 err)"; exit 1; }
}

repeated() { awk -v text="$1" -v n="$2" 'BEGIN { for (i = 1; i <= n; i++) printf text " ", i }'; }

repeated 'b%d' 999999 > song
expect_run 'the most bars, on one line' '0 999999 0'
[ "$(tail -n 1 out)" = 'verse 1  b999999' ]
expect_run 'the most bars, in a chosen verse' '0 999999 0' --verses 1

echo one-more >> song
expect_run 'one bar too many' '2 0 1'

echo '(verses 500000) A' > song
expect_run 'the most verses' '0 500000 0'
expect_run 'a long list of chosen verses' '0 10001 0' --verses "$(repeated '%d1,' 10000) last"

echo '(verses 1000000000000000000) A' > song
expect_run 'two of very many verses' '0 2 0' --verses 1,last --max-steps 2000000000000000000

{ repeated '|:' 300000; echo A; repeated ':|x1' 300000; } > song
expect_run 'deep nesting' '0 1 0'

{ repeated '|:' 200; echo A; repeated ':|' 200; } > song
expect_run 'repeats that multiply' '2 0 1'

{ echo 'A (coda)'; repeated 'b%d' 200000; } > song
expect_run 'many unsung bars' '1 1 200000'

echo '(verses 500000) {last. A}' > song
expect_run 'the most verses with a passage' '0 1 0'
expect_run 'all but one of those verses' '0 1 0' --verses 1-499999
[ "$(cat out)" = 'verse 499999  A' ]

echo '(verses 9223372036854775807) {last. A}' > song
expect_run 'too many verses with a passage' '2 0 1'

{ echo '(verses 2)'; repeated '{2. b%d}' 499999; } > song
expect_run 'the most passages' '0 499999 0'

{ printf '(verses 400000) {'; repeated '%d1,' 39999; echo 'last. A'; repeated '"w%d"' 40000; echo '}'; } > song
expect_run 'a long list of verses, with words for each' '0 40000 0'
[ "$(tail -n 1 out)" = 'verse 400000  A  w40000' ]

{ echo '(verses 100000) A (fine) {1.} (D.C. al fine)'; repeated 'b%d' 100000; } > song
expect_run 'many verses and many unsung bars' '1 200000 100000'
expect_run 'half of those verses' '1 100000 100000' --verses 50001-last
