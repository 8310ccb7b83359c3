import ./song { Mistake }

// Returns the source's mistake, as "line:column: message".
pub fn refusal(source: Str) -> Text {
  _ = parse(source) catch Mistake(e) { return "{e.place.line}:{e.place.column}: {e.message}" }
  "accepted"
}

pub fn bars(source: Str) -> List<Bar> {
  parse(source).items.filter_map(item => if item is :bar(bar) { bar } else { none })
}

test "spaces, barlines and comments separate bars" {
  expect bars("A | F#  12a||\n# not a bar\r\nB' # nor this\rcafe\u{301}").map(bar => bar.name)
    == ["A", "F#", "12a", "B'", "cafe\u{301}"]
}

test "a bar's column counts characters" {
  expect bars("\u{feff}été B\n\n\tC").map(bar => (bar.place.line, bar.place.column))
    == [(1, 1), (1, 5), (3, 2)]
}

test "mistakes in bars" {
  expect refusal("# nothing") == "1:1: the song has no bars"
  expect refusal("A B\n A") == "2:2: there is already a bar named A, on line 1"
  expect refusal("A “la”") == "1:3: unexpected character '“'"
  expect refusal("A\u{1b}") == "1:2: unexpected character U+001B"
}

test "of two mistakes, the first is reported" {
  expect refusal("A A\n?") == "1:3: there is already a bar named A, on line 1"
  expect refusal("A :| (Slowly)") == "1:3: this :| has no |: before it"
  expect refusal("A ? A") == "1:3: unexpected character '?'"

  // It takes the whole song to show that this repeat is never closed.
  expect refusal("|: A ?") == "1:6: unexpected character '?'"
}

test "a second ending for a pass is reported where it's written, and before later mistakes" {
  expect refusal("|: A [2. B]\n[1-2. C] :|") == "2:1: pass 2 already has an ending"
  expect refusal("|: A [1. B] [1. C] :|\n?") == "1:13: pass 1 already has an ending"
}

test "of two mistakes that take the whole song to see, the first is reported" {
  expect refusal("|: A\nB \"a\" \"b\"") == "1:1: this |: has no :| after it"
  expect refusal("A \"a\" \"b\"\n(fine)") == "1:1: bar A has words for 2 verses, but the song has 1"
}

test "of two mistakes in a list, an ending's first is reported, but a passage's malformed one" {
  expect refusal("|: [3-1, 0. A] :|") == "1:4: the passes 3-1 run backward"
  expect refusal(`(verses 3) {3-1, 0. A}`) == "1:12: verses and passes are counted from 1"
  expect refusal(`(verses 3) {3-1, 4. A}`) == "1:12: the verses 3-1 run backward"
}

test "a list is read before its bracket's place is judged, but its verses are looked up after" {
  expect refusal("A [3-1. B]") == "1:3: the passes 3-1 run backward"
  expect refusal(`{1. A {0. B}}`) == "1:7: verses and passes are counted from 1"
  expect refusal(`{1. A {2. B}}`).starts_with("1:7: the passage on line 1 is still open")
}

// Each line has one mistake, whatever lines are around it. An @ stands for a new bar.
table Fault     | line: Str             | takes_whole_song: Bool {
  stray         | "@ ?"                 | false
  unknown       | "@ (Slowly)"          | false
  same_name     | "@ @"                 | false
  stray_count   | "@ x3"                | false
  same_pass     | "|: @ [1.] [1-2.] :|" | false
  covered_pass  | "|: @ [2.] [1-2.] :|" | false
  open_ending   | "|: @ [1. :|"         | false
  no_such_verse | "\{2. @}"             | false
  split_repeat  | "|: \{1. @ :|}"       | false
  open_repeat   | "|: @"                | true
  missing_pass  | "|: @ [1.] :|"        | true
  extra_words   | "@ \"a\" \"b\""       | true
  idle_fine     | "@ (fine)"            | true
  missing_coda  | "@ (to coda)"         | true
}

test "of any mistakes, the first is reported, but those that take the whole song come last" {
  faults = [each(Fault.all), each(Fault.all), each(Fault.all)]
  lines = List.filled_by(faults.size, i => faults[i].line.replace("@", "B{i}"))
  first = faults.find_where(fault => not fault.takes_whole_song) else 0
  alone = refusal("\n".repeat(first) + lines[first])
  expect alone.starts_with("{first + 1}:")
  expect refusal(lines.join("\n")) == alone
}

test "the ending that's blamed is the first to name a pass again" (spans: List<(u8, u8)>) {
  var source = "A |:", named = Set<Int>(), expected: Text? = none
  for index, (from, extra) in spans {
    first = Int(from) % 20 + 1
    passes = List.filled_by(Int(extra) % 3 + 1, i => first + i)
    source.add("\n[{first}-{first + passes.size - 1}.]")
    if expected is none and passes.first_where(pass => named.has(pass)) is some(pass) {
      expected = "{index + 2}:1: pass {pass} already has an ending"
    }

    named.extend(passes)
  }

  expect refusal(source) == (expected else "1:3: this |: has no :| after it")
}

test "words belong to the bar before them" {
  expect bars("(Verses 2) A \"one\"\n  \"two # (la) |\" B C \"\\\"oh\\\" \\\\\"")
      .map(bar => bar.words)
    == [["one", "two # (la) |"], [], ["\"oh\" \\"]]
}

test "mistakes in words" {
  expect refusal(`"la" A`) == "1:1: words have to come right after their bar"
  expect refusal("A \"la\nla\"") == "1:3: these words have no closing quote on their line"
  expect refusal("A \"\u{1b}[2J\"") == "1:3: words can't contain U+001B"
  expect refusal(`A "\n"`)
    == "1:3: in words, a backslash can only come before a quote or a backslash"
  expect refusal(`A "a" "b"`) == "1:1: bar A has words for 2 verses, but the song has 1"
  expect refusal(`(verses 3) A "a" "b"`) == "1:12: bar A has words for 2 verses, but the song has 3"
}

test "mistakes in directions" {
  expect refusal("A (verses 2)") == "1:3: the number of verses has to come first"
  expect refusal("(verses 0) A") == "1:1: verses and passes are counted from 1"
  expect refusal("(verses -1) A") == "1:1: expected a number, but found '-1'"
  expect refusal("(verses 9223372036854775808) A") == "1:1: 9223372036854775808 is too large"
  expect refusal("(verses 2\nA") == "1:1: this ( has no ) on its line"
  expect refusal("A (Slowly)") == "1:3: unknown direction (Slowly)"
}

test "mistakes in repeats" {
  expect refusal("|: A |: B :|") == "1:1: this |: has no :| after it"
  expect refusal("|: A :| B :|") == "1:11: this :| has no |: before it"
  expect refusal("|: A x3 :|") == "1:6: x3 has to come right after :|"
  expect refusal("|: A :|x3 x4") == "1:11: x4 has to come right after :|"
  expect refusal("|: A :|x0") == "1:8: verses and passes are counted from 1"
  expect refusal(`|: A :| "la"`) == "1:9: words have to come right after their bar"
}

test "mistakes in endings" {
  expect refusal("A [1. B]") == "1:3: an ending has to be inside its repeat, before the :|"
  expect refusal("|: A [1. B :| [2. C]") == "1:6: this ending has no ] to close it"
  expect refusal("|: A [1. B [2. C] :|") == "1:6: this ending has no ] to close it"
  expect refusal("A ]") == "1:3: this ] has no [ before it"
  expect refusal("|: [1. |: A ] :| :|") == "1:13: this ] has no [ before it in the same repeat"
  expect refusal("|: [1. A] B [2. C] :|")
    == "1:11: only another ending or :| can come after an ending"
  expect refusal(each("|: [1 A] :|", "|: [last. A] :|"))
    == "1:4: an ending begins with its passes and a dot, as in [1. or [1, 3-5."
  expect refusal("|: [1,. A] :|") == "1:4: expected a number, but found ''"
  expect refusal("|: [3-1. A] :|") == "1:4: the passes 3-1 run backward"
}

test "each pass needs exactly one ending" {
  expect refusal("|: [1-2. A] [2. B] :|") == "1:13: pass 2 already has an ending"
  for source in ["|: [1. A] :|", "|: [1. A] [3. B] :|", "|: [1. A] [3. B] :|x2"] {
    expect refusal(source) == "1:1: pass 2 of this repeat has no ending (an empty one is [2.])"
  }

  expect refusal("|: [1-2. A] [5. B] :|x2") == "accepted"
}

test "mistakes in jumps" {
  expect refusal("A (D.S.) (segno) B") == "1:3: this jump's segno has to be marked before it"
  expect refusal("(segno) A (D.S. 2)") == "1:11: this jump's segno has to be marked before it"
  expect refusal("(segno) A (segno 1)")
    == "1:11: this segno is already marked: give each its own number, as in (segno 2)"
  expect refusal("|: [1. |: (segno) A :|] [2.] :|")
    == "1:11: a segno can't be inside an ending: put it before the endings or after the :|"
  expect refusal("|: A (D.C.) :|") == "1:6: a jump can't be inside a repeat: put it after the :|"
  expect refusal("A (D.C. twice)") == "1:3: unknown direction (D.C. twice)"
  expect refusal("A (always)") == "1:3: (always) has to come right after :| or its count"
}

test "mistakes in codas and exits" {
  expect refusal("A (to coda) (D.C. al coda)") == "1:3: the song has no (coda) to go to"
  expect refusal("A (fine) B (D.C.)") == "1:3: (fine) needs a jump that says al fine"
  expect refusal("A (coda) B (to coda)") == "1:12: (to coda) has to come before the coda"
  expect refusal("A (coda) B (D.C.)") == "1:12: the coda closes the song, so it can't have a jump"
  expect refusal("A (coda) B (coda)") == "1:12: the song already has a coda"
  expect refusal("|: A (coda) B :|") == "1:6: the coda can't begin inside a repeat"
  expect refusal(`(verses 2) A (coda) Z "y" "z"`)
    == "1:27: the coda is only sung in the last verse, so its bars have one set of words"
  expect refusal("A (D.C. al segno)") == "1:3: unknown direction (D.C. al segno)"
}

// Returns the verses that a passage with this heading is for, in a song of five.
fn verses_named(heading: Str) -> List<Count> {
  passage = parse("(verses 5) \{{heading}. A}").passages[0]
  verses: List<Count> = [1, 2, 3, 4, 5]
  verses.filter(verse => passage.verses.has(verse))
}

test "a passage names its verses as an ending names its passes, or by last" {
  expect verses_named("2") == [2]
  expect verses_named(each("last", "LAST", " laSt ", "last-last", "last-5", "5, last")) == [5]
  expect verses_named(each("1, 3-last", "4 - Last,1,3-4,1")) == [1, 3, 4, 5]
}

test "mistakes in a passage's verses" {
  expect refusal(`(verses 2) {3. A}`) == "1:12: there is no verse 3: the song has 2"
  expect refusal(`(verses 2) {3-last. A}`) == "1:12: there is no verse 3: the song has 2"
  expect refusal(`A {1-2. B} ?`) == "1:3: there is no verse 2: the song has 1"
  expect refusal(`(verses 3) {last-2. A}`) == "1:12: the verses 3-2 run backward"
  expect refusal(`{0. A}`) == "1:1: verses and passes are counted from 1"
  expect refusal(`{1,. A}`) == "1:1: expected a number, but found ''"
  expect refusal(`{1 last. A}`) == "1:1: expected a number, but found '1 last'"
  expect refusal(each(`{1 A}`, `{B}`, `{first. A}`, "\{\n1. A}"))
    == `1:1: a passage begins with its verses and a dot, as in {1. or {1, 3-last.`
}

test "a passage can stand where a bar can, and hold whole repeats, jumps and exits" {
  source = each(
    `A {1.}{last.}`,
    `|: {1. A} [1. {1. B}] [2. {1. |: C [1.] [2. D] :|x2 (always)}] :|`,
    `(segno) {1. A (fine) (to coda) (D.S.) (D.C. al fine)} (coda)`,
  )
  expect refusal(source) == "accepted"
}

test "mistakes in where a passage is, and what it holds" {
  still_open = "the passage on line 1 is still open, and can't hold"
  expect refusal(`A {1. B`) == "1:3: this passage has no } to close it"
  expect refusal(`{1. A {1. B}}`) == "1:7: {still_open} another passage"
  expect refusal(`{1. |: (segno) A :|}`) == "1:8: {still_open} a segno"
  expect refusal(`{1. A (coda)}`) == "1:7: {still_open} the coda"
  expect refusal(`A (coda) {1. Z}`)
    == "1:10: the coda is only sung in the last verse, so it can't have a passage"
  expect refusal(`|: A {1. (D.C.)} :|`)
    == "1:10: a jump can't be inside a repeat: put it after the :|"
  expect refusal(`{1. (verses 2) A}`) == "1:5: the number of verses has to come first"
  expect refusal(each(`A {1. "la"}`, `{1. A}"la"`))
    == "1:7: words have to come right after their bar"
  expect refusal(each(`|: A :| {1. x3}`, `{1. |: A :|}x3`)) == "1:13: x3 has to come right after :|"
  expect refusal(`|: [1. A] {1. [2. B]} :|`)
    == "1:11: only another ending or :| can come after an ending"
  expect refusal("{each("A", "|: [1. A]", `{1. A}`)}\n}") == "2:1: unexpected character '}'"
}

test "a passage can't hold only part of a repeat" {
  (before, rest) = each(
    ("", "|: A } :|"),
    ("", "|: A [1.] [2.] } :|"),
    ("|: A", ":| }"),
    ("|: A", ":| |: B } :|"),
    ("|: A", "[1. B] [2. C] } :|"),
    ("|: A [1.", "B ] [2. C } ] :|"),
  )
  expect refusal("{before}\n\{1. {rest}")
    == "2:1: this passage holds only part of a repeat: its } is missing or misplaced"
}

test "a bar in a passage has words for the passage's verses" {
  expect refusal("(verses 3)\nA\n" + `{2-3. B "one" "two" "three"}`)
    == "3:7: bar B has words for 3 verses, but its passage has 2"
  expect refusal(`(verses 2) {2, last. A "a" "b"}`)
    == "1:22: bar A has words for 2 verses, but its passage has 1"
  expect refusal(`(verses 3) {2-3. A "a" "b"} B "a" "b"`)
    == "1:29: bar B has words for 2 verses, but the song has 3"
  expect refusal(`(verses 3) {2-3. A "a" "b"`) == "1:12: this passage has no } to close it"
}
