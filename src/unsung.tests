import ./parser

fn unsung_in(source: Str) -> List<Text> {
  song = parser.parse(source)
  taken = route.unfold(song, 1000)
  find(song, taken).map(at => "{song.bar_at(at).name} {reason(song, taken, at).name}")
}

test "a bar that's sung at any time isn't reported" {
  expect unsung_in("|: A [1. B] [2. C] :| (to coda) D (D.C. al coda) (coda) Z").is_empty()
}

test "an ending for a pass that never comes" {
  expect unsung_in("|: A [1-2. B] [3. C |: D :|] :|x2 E")
    == ["C ending_not_taken", "D ending_not_taken"]
}

test "a first ending that singers only meet after a jump" {
  expect unsung_in("A (D.C.) |: B [1. C] [2. D] :|") == ["C ending_not_taken"]
  expect unsung_in("A (to coda) (D.C. al coda) (coda) |: [1. Y] [2. Z] :|")
    == ["Y ending_not_taken"]
  expect unsung_in("A (D.C.) |: B [1. C] [2. D] :| (always)").is_empty()
}

test "bars after the jump that ends the verse" {
  expect unsung_in("A (to coda) (D.C. al coda) B (coda) Z") == ["B after_the_end"]
  expect unsung_in("A (fine) (D.C. al fine) B (D.C.) C") == ["B after_the_end", "C after_the_end"]
}

test "a coda that no jump leads to" {
  source = each(
    "A (coda) Z",
    "A (to coda) (D.C.) (coda) Z",
    "A (fine) (to coda) (D.C. al fine) (D.C. al coda) (coda) Z",
  )
  expect unsung_in(source) == ["Z coda_not_entered"]
}
