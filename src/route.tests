import ./parser
import ./song { Mistake, NumberRange, Place }
import ./verse_set { VerseSet }

// Returns the names of the bars that each verse sings, or each chosen one.
fn orders(source: Str, max_steps: Count = 1000, chosen: [Count] = []) -> List<Text> {
  var song = parser.parse(source)
  if not chosen.is_empty() {
    song = song.shortened(VerseSet(chosen.map(verse => NumberRange { first: verse, last: verse })))
  }

  unfolded = Unfolded(song, max_steps)
  List
    .filled_by(song.verses, index => index + 1)
    .filter(verse => song.chosen.has(verse))
    .map(verse => {
      var steps = unfolded.legs_in(verse).flat_map(leg => leg.steps)
      if verse == song.last_sung and unfolded.route.coda is some(coda) { steps.extend(coda.steps) }
      steps.filter_map(step => if step is :bar(at) { song.bar_at(at).name } else { none }).join(" ")
    })
}

// Returns those of the last verse.
pub fn order(source: Str, max_steps: Count = 1000) -> Text {
  orders(source, max_steps).last() else panic("a song has a verse")
}

test "a repeat is sung twice, or as often as it says" {
  expect order("A |: B C :| D") == "A B C B C D"
  expect order("|: A :|x3 |: B :| x1 |: :|") == "A A A B"
}

test "an inner repeat starts afresh on each pass of the outer one" {
  expect order("|: A |: B :|x3 C :|") == "A B B B C A B B B C"
  expect order("|: |: A :| :|") == "A A A A"
}

test "each pass takes its own ending" {
  expect order("|: A [1. B] [2. C] :| D") == "A B A C D"
  expect order("|: A [1. B] [2.] :| D") == "A B A D"
  expect order("|: 1 [1, 3-4. 2] [2,5. 3] :|") == "1 2 1 3 1 2 1 2 1 3"
  expect order("|: [2. B] [1. A] :|") == "A B"
  expect order("|: A [1. B] [2-9223372036854775807. C] :|x3") == "A B A C A C"
}

test "an ending belongs to the innermost repeat, and can hold another" {
  expect order("|: |: A [1. B] [2. C] :| [1. D] [2. E] :|") == "A B A C D A B A C E"
  expect order("|: A [1. |: B [1. C] [2. D] :|] [2. E] :|") == "A B C B D A E"
}

test "a jump goes back to the beginning or to its segno, once" {
  expect order("A B (D.C.) C") == "A B A B C"
  expect order("A (segno) B (d. s.) C") == "A B B C"
  expect order("A (segno) B (segno 2) C (D.S. 2) D (D.S.) E") == "A B C C D B C D E"
}

test "after a jump, a repeat is sung once with its last ending" {
  expect order("|: A [1. B] [2. C] :| (D.C.)") == "A B A C A C"
  expect order("|: A [1, 3. B] [2. C] :| (D.C.)") == "A B A C A B A B"
  expect order("|: A [1. B] [2. C] [3. D] :|x2 (D.C.)") == "A B A C A C"
  expect order("|: A |: B :| :| (D.C.) |: C :|") == "A B B A B B A B C"
}

test "a jump or a repeat can ask for repeats after the jump" {
  expect order("|: A [1. B] [2. C] :| (D.C., with repeats)") == "A B A C A B A C"
  expect order("|: A :| |: B :|x3 (always) (D.C.)") == "A A B B B A B B B"
  expect order("|: A :| (D.C. with repeats) B (D.C.)") == "A A A A B A B"
}

test "a jump can land in the middle of a repeat" {
  expect order("|: A (segno) B [1. C] [2. D] :| (D.S.)") == "A B C A B D B D"
  expect order("|: A (segno) B [1. C] [2. D] :| (D.S. with repeats)") == "A B C A B D B C A B D"
}

test "an exit is only taken after the jump that asks for it" {
  expect order("A (segno) B (to coda) C (D.S. al coda) (coda) Z") == "A B C B Z"
  expect order("|: A (to coda) B :| (D.C. al coda) (coda) Z") == "A B A B A Z"
  expect order("A (to coda) B (D.C.) C (D.C. al coda) (coda) Z") == "A B A B C A Z"
  expect order("A (fine) B (to coda) C (D.C. al coda) (D.C. al fine) (coda) Z") == "A B C A B Z"
  expect order("A (to coda) B (fine) C (D.C. al fine) (coda) Z") == "A B C A B"
  expect order("A (to coda) B (coda) Z") == "A B"
}

test "an exit in a repeat waits for the last pass" {
  expect order("|: A (fine) B :| (D.C. al fine with repeats)") == "A B A B A B A"
  expect order("|: |: A (fine) :| B :| (D.C. al fine with repeats)") == "A A B A A B A A B A A"
  expect order("|: A [1. B] [2. C (fine)] :| D (D.C. al fine)") == "A B A C D A C"
}

test "a repeat in the coda comes after the jump too" {
  expect order("A (to coda) (D.C. al coda) (coda) |: Y :| |: Z :| (always)") == "A A Y Z Z"
  expect order("A (to coda) (D.C. al coda with repeats) (coda) |: Z :|") == "A A Z Z"
}

test "a jump that can't reach its exit is an endless loop" {
  source = each(
    "A\n(D.C. al coda) (coda) Z",
    "A (to coda) (segno) B\n(D.S. al coda) (coda) Z",
    "A\n(D.C. al coda) (to coda) (coda) Z",
    "|: A [1. B (to coda)] [2. C] :|\n(D.C. al coda) (coda) Z",
    "|: A [1. B (to coda)] [2. C] :|\n(D.C. al coda with repeats) (coda) Z",
  )
  expect order(source) fails Mistake {
    place: Place { line: 2, column: 1 },
    message: "endless loop: singers come back to this jump without being able to leave at a (to coda)",
  }
}

test "a song with too many steps is refused" {
  // Each verse has its start, two bars and one return.
  expect order("(verses 2) |: A :|", max_steps: 8) == "A A"
  expect order("(verses 2) |: A :|", max_steps: 7) fails TooLong {}

  // Each verse has its start, two bars, the jump and the exit, and the coda is counted once.
  with_coda = "(verses 2) A (to coda) (D.C. al coda) (coda) Z"
  expect order(with_coda, max_steps: 11) == "A A Z"
  expect order(with_coda, max_steps: 10) fails TooLong {}

  expect order("(verses 9223372036854775807) A") fails TooLong {}
  expect order("A |: :|x9223372036854775807") fails TooLong {}
}

test "a passage is sung by its verses, on every pass and after a jump" {
  expect orders(`(verses 3) {1. I} A {last, 1. T} {last. Z}`) == ["I A T", "A", "A T Z"]
  expect orders(`(verses 2) |: {2. A} B [1. {1. C}] [2. {2. |: D :|}] :| (D.C.)`)
    == ["B C B B", "A B A B D D A B D"]
  expect orders(`(verses 2) {1. A}`) == ["A", ""]
}

test "a jump or a segno beside a brace is on the side where it's written" {
  expect orders(`(verses 2) A {1. B (D.C.)}`) == ["A B A B", "A"]
  expect orders(`(verses 2) A {1. B} (D.C.)`) == ["A B A B", "A A"]
  expect orders(`(verses 2) A {1. (D.C.) B}`) == ["A A B", "A"]
  expect orders(`(verses 2) A (D.C.) {1. B}`) == ["A A B", "A A"]
  expect orders(`(verses 2) A {1. (D.C.)} (D.C.) {1. (D.C.)}`) == ["A A A A", "A A"]
  expect orders(`(verses 2) {1. I} (segno) {2. J} A (D.S.)`) == ["I A A", "J A J A"]
}

test "a skipped jump doesn't stop later repeats" {
  expect orders(`(verses 2) {1. I} A {1. (D.C.)} |: B {2-last. C} [1. D] [2. E] :|`)
    == ["I A I A B E", "A B C D B C E"]
}

test "an exit in a passage is only for its verses" {
  expect orders(`(verses 2) A {1. (fine)} B (fine) C (D.C. al fine)`) == ["A B C A", "A B C A B"]
}

test "the coda is only sung if the last verse itself leaves for it" {
  expect orders(`(verses 2) A (to coda) B {1. (D.C. al coda)} (coda) Z`) == ["A B A", "A B"]
  expect orders(`(verses 2) A (to coda) B {2. (D.C. al coda)} (coda) Z`) == ["A B", "A B A Z"]
  jumps = `{1. (D.C. al coda with repeats)} (D.C. al coda)`
  expect orders("(verses 2) A (to coda) {jumps} (coda) |: Z :|") == ["A A", "A A Z"]
}

test "an endless loop names the lowest verse that has one, if the song has a passage" {
  (music, column, which) = each(
    (`A {1. (fine)} B (D.C. al fine)`, 17, " in verse 2"),
    (`A {3. (D.C. al fine)} {2. (D.C. al fine)}`, 27, " in verse 2"),
    (`A (D.C. al fine) {3.}`, 3, " in verse 1"),
    (`A (D.C. al fine)`, 3, ""),
  )
  reason = "singers come back to this jump without being able to leave at a (fine)"
  _ = orders("(verses 3)\n{music}") catch Mistake(found) {
    expect found == mistake(Place { line: 2, column }, "endless loop: {reason}{which}")
    return
  }

  panic("the song was accepted")
}

test "each verse counts only its own steps, and a skip is one" {
  (source, steps) = each(
    (`(verses 2) {1. A B C} D`, 8),
    (`(verses 2) {1-2. A}`, 4),
    (`(verses 2) A |: {1.} :|`, 8),
    (`(verses 2) A (to coda) {2. (D.C. al coda)} (coda) Z`, 9),
  )
  expect orders(source, max_steps: steps).size == 2
  expect orders(source, max_steps: steps - 1) fails TooLong {}
}

test "of an endless loop and the limit, the one that an earlier verse meets is reported" {
  verses = "(verses 9223372036854775807)"
  expect orders("{verses} A \{2. (D.C. al fine)}") fails Mistake { .. }
  expect orders("{verses} A \{last. (D.C. al fine)}") fails TooLong {}
}

test "only the chosen verses are sung, and the highest has the coda if it leaves for it" {
  expect orders("(verses 4) A (to coda) (D.C. al coda) (coda) Z", chosen: [2, 3])
    == ["A A", "A A Z"]

  source = `(verses 4) {1. I} A (to coda) {2, 4. (D.C. al coda)} (coda) Z`
  expect orders(source, chosen: [1]) == ["I A"]
  expect orders(source, chosen: [2]) == ["A A Z"]
  expect orders(source, chosen: [2, 3]) == ["A A", "A"]
}

test "a verse that isn't chosen takes no steps" {
  (source, steps) = each(
    (`(verses 5) |: A :|`, 8),
    (`(verses 5) {1-2. A B C} D`, 8),
    (`(verses 5) A (to coda) {4. (D.C. al coda)} (coda) Z`, 9),
  )
  expect orders(source, max_steps: steps, chosen: [2, 4]).size == 2
  expect orders(source, max_steps: steps - 1, chosen: [2, 4]) fails TooLong {}
}

test "last by itself names the highest chosen verse, and no number or range does" {
  alone = each("last", "LAST", "1, last", "4-last, last")
  expect orders("(verses 4) A \{{alone}. Z (D.C.)}", chosen: [2, 3]) == ["A", "A Z A Z"]

  fixed = each("4", "4-last", "last-4", "last-last")
  expect orders("(verses 4) A \{{fixed}. Z (D.C.)}", chosen: [2, 3]) == ["A", "A"]
}
