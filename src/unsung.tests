import ./parser

fn unsung_in(source: Str) -> List<Text> {
  whole = Unfolded(parser.parse(source), 1000)
  reach = Reach(whole)
  performance = Performance { whole, shortened: none }
  find(performance).map(at => "{whole.song.bar_at(at).name} {reason(performance, reach, at).name}")
}

test "a bar that's sung at any time isn't reported" {
  expect unsung_in("|: A [1. B] [2. C] :| (to coda) D (D.C. al coda) (coda) Z").is_empty()
}

test "an ending for a pass that never comes" {
  expect unsung_in("|: A [1-2. B] [3. C |: D :|] :|x2 E")
    == ["C ending_not_taken", "D ending_not_taken"]
}

test "a first ending that singers only meet after a jump" {
  expect unsung_in("A (D.C.) |: B [1. C] [2. D] :|") == ["C ending_not_taken"]
  expect unsung_in("A (to coda) (D.C. al coda) (coda) |: [1. Y] [2. Z] :|")
    == ["Y ending_not_taken"]
  expect unsung_in("A (D.C.) |: B [1. C] [2. D] :| (always)").is_empty()
}

test "bars after the jump that ends the verse" {
  expect unsung_in("A (to coda) (D.C. al coda) B (coda) Z") == ["B after_the_end"]
  expect unsung_in("A (fine) (D.C. al fine) B (D.C.) C") == ["B after_the_end", "C after_the_end"]
}

test "a coda that no jump leads to" {
  source = each(
    "A (coda) Z",
    "A (to coda) (D.C.) (coda) Z",
    "A (fine) (to coda) (D.C. al fine) (D.C. al coda) (coda) Z",
  )
  expect unsung_in(source) == ["Z coda_not_entered"]
}

test "a bar that any verse sings isn't reported" {
  expect unsung_in(`(verses 3) {2. A} (fine) {1, 3. (D.C. al fine)} B`).is_empty()
  expect unsung_in(`(verses 2) A {2. (D.C.)} |: [1. B] [2. C] :|`).is_empty()
}

test "a bar in a passage has the same reason wherever the passage is" {
  expect unsung_in(
    `|: A [1.] [2. {1. B}] :|x1 {1. |: [1.] [2. C] :|x1} (fine) (D.C. al fine) {1. D}`
  ) == ["B in_a_passage", "C in_a_passage", "D in_a_passage"]
}

test "a bar is only after the end if every verse has ended" {
  early = "(verses 3) A (fine) \{{each(1..=3)}. (D.C. al fine)}"
  expect unsung_in("{early} |: [1.] [2. B] :|x1 (D.C. al fine) C")
    == ["B ending_not_taken", "C after_the_end"]
}

test "a coda that only earlier verses leave for" {
  expect unsung_in(`(verses 3) A (to coda) {2. (D.C. al coda)} (coda) |: [1. Y] [2. Z] :|`)
    == ["Y coda_too_early", "Z coda_too_early"]
  expect unsung_in(`(verses 2) A (to coda) (fine) {1. (D.C. al fine) (D.C. al coda)} (coda) Z`)
    == ["Z coda_not_entered"]
}
