import ./parser

// Returns the names of the bars that a verse sings.
fn order(source: Str, max_steps: Count = 1000) -> Text {
  song = parser.parse(source)
  route = unfold(song, max_steps)
  route.legs
    .flat_map(leg => leg.steps)
    .filter_map(step => if step is :bar(at) { song.bar_at(at).name } else { none })
    .join(" ")
}

test "a repeat is sung twice, or as often as it says" {
  expect order("A |: B C :| D") == "A B C B C D"
  expect order("|: A :|x3 |: B :| x1 |: :|") == "A A A B"
}

test "an inner repeat starts afresh on each pass of the outer one" {
  expect order("|: A |: B :|x3 C :|") == "A B B B C A B B B C"
  expect order("|: |: A :| :|") == "A A A A"
}

test "each pass takes its own ending" {
  expect order("|: A [1. B] [2. C] :| D") == "A B A C D"
  expect order("|: A [1. B] [2.] :| D") == "A B A D"
  expect order("|: 1 [1, 3-4. 2] [2,5. 3] :|") == "1 2 1 3 1 2 1 2 1 3"
  expect order("|: [2. B] [1. A] :|") == "A B"
  expect order("|: A [1. B] [2-9223372036854775807. C] :|x3") == "A B A C A C"
}

test "an ending belongs to the innermost repeat, and can hold another" {
  expect order("|: |: A [1. B] [2. C] :| [1. D] [2. E] :|") == "A B A C D A B A C E"
  expect order("|: A [1. |: B [1. C] [2. D] :|] [2. E] :|") == "A B C B D A E"
}

test "a jump goes back to the beginning or to its segno, once" {
  expect order("A B (D.C.) C") == "A B A B C"
  expect order("A (segno) B (d. s.) C") == "A B B C"
  expect order("A (segno) B (segno 2) C (D.S. 2) D (D.S.) E") == "A B C C D B C D E"
}

test "after a jump, a repeat is sung once with its last ending" {
  expect order("|: A [1. B] [2. C] :| (D.C.)") == "A B A C A C"
  expect order("|: A [1, 3. B] [2. C] :| (D.C.)") == "A B A C A B A B"
  expect order("|: A [1. B] [2. C] [3. D] :|x2 (D.C.)") == "A B A C A C"
  expect order("|: A |: B :| :| (D.C.) |: C :|") == "A B B A B B A B C"
}

test "a jump or a repeat can ask for repeats after the jump" {
  expect order("|: A [1. B] [2. C] :| (D.C., with repeats)") == "A B A C A B A C"
  expect order("|: A :| |: B :|x3 (always) (D.C.)") == "A A B B B A B B B"
  expect order("|: A :| (D.C. with repeats) B (D.C.)") == "A A A A B A B"
}

test "a jump can land in the middle of a repeat" {
  expect order("|: A (segno) B [1. C] [2. D] :| (D.S.)") == "A B C A B D B D"
  expect order("|: A (segno) B [1. C] [2. D] :| (D.S. with repeats)") == "A B C A B D B C A B D"
}

test "a song with too many steps is refused" {
  // Each verse has its start, two bars and one return.
  expect order("(verses 2) |: A :|", max_steps: 8) == "A A"
  expect order("(verses 2) |: A :|", max_steps: 7) fails TooLong {}
  expect order("(verses 9223372036854775807) A") fails TooLong {}
  expect order("A |: :|x9223372036854775807") fails TooLong {}
}
