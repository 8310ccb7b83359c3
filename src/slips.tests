// Tests of the slips that are refused, and of the notation that comes close to them.
import server/scenarios { run_command }
import ./main { printed, refused, with_tool }
import ./parser { bars, refusal }
import ./route { order }
import ./song { Mistake }
import ./tokens

test "a song with a slip prints no bars, and is told what to write" with scenarios {
  (source, place, problem, advice) = each(
    (
      "(verses 3) A \{2.-last Refrain}\n",
      "1:14",
      "a range's dot comes last",
      `write it as in {2-last. or put a | before the bar`,
    ),
    (
      "|: A [1.B] [2. - 4.C] :|\n",
      "1:12",
      "a range's dot comes last",
      "write it as in [2-4. or put a | before the bar",
    ),
    (
      "|: A :|3\n",
      "1:8",
      "3 looks like a count",
      "write one as in :|x3, or put a space before the bar",
    ),
    (
      "|: A B :|\n| x1 | C |\n",
      "2:3",
      "x1 has to come right after :| on the same line",
      "move it there, or give the bar another name",
    ),
    (
      "A \"Sing \"Amen\" now\"\n",
      "1:10",
      "Amen touches the quote before it",
      `write \" for a quote within words, or put a space before the bar`,
    ),
    (
      "A # note\u{2028}B C\nD\n",
      "1:9",
      "U+2028 looks like a new line, but ends no comment",
      "replace it with a plain line break or a space",
    ),
  )
  with_tool(() => {
    expect run_command("", input: source) == refused("<stdin>:{place}: error: {problem}: {advice}")
  })
}

test "notation that only comes close to a slip is sung" with scenarios {
  source = `||: A"Sing \"Amen\" now" [1.8] [2. | -4] [3. 8.a] :||x3`
    + "\n|: B :| 9\u{2028}C \"la\"# note\n"
  with_tool(() => {
    expect run_command("", input: source) == printed([
      `verse 1  A    Sing "Amen" now`,
      "verse 1  8",
      `verse 1  A    Sing "Amen" now`,
      "verse 1  -4",
      `verse 1  A    Sing "Amen" now`,
      "verse 1  8.a",
      "verse 1  B",
      "verse 1  B",
      "verse 1  9",
      "verse 1  C    la",
    ])
  })
}

test "a slip that can't be told from what was meant is read as bars" {
  expect bars("verses 2 D. C.").map(bar => bar.name) == ["verses", "2", "D.", "C."]
  expect bars("|: [1.] [2. 3.C] :|").map(bar => bar.name) == ["3.C"]
  expect bars(`(verses 2) {1.2 A}`).map(bar => bar.name) == ["2", "A"]
  expect bars("A 'Row me over'").map(bar => bar.name) == ["A", "'Row", "me", "over'"]
  expect bars(`A "Sing " Amen " now"`).map(bar => bar.name) == ["A", "Amen"]
  expect bars("|: A :||3").map(bar => bar.name) == ["A", "3"]
}

test "a quotation that begins with # can't be told from a comment" {
  expect bars(`A "Sing "#1" now" B`).map(bar => (bar.name, bar.words)) == [("A", ["Sing "])]
}

// Refusing a spelling is safe, since its writer is told. Singing anything else is not.
fn expect_sung_or_refused(source: Str, meant: Str) {
  sung = order(source) catch Mistake(_) { return }
  expect sung == meant
}

// After the dot of an ending or a passage

test "passes with a dot after each aren't sung as a bar" {
  passes = each("2.3. ", "2. 3. ", "2.-4. ", "2. - 4. ", "2.3.")
  expect refusal("|: A [1. B] [{passes}C] :|")
    == "1:13: an ending's passes take just one dot, as in [1, 2. or [1-3."
}

test "verses with a dot after each aren't sung as a bar" {
  verses = each("1.2.", "1. 2.", "1.-3.", "1. - last.", "1.Last.", "last. 1.", "1. 2-last.")
  expect refusal("(verses 3) \{{verses} A}")
    == `1:12: a passage's verses take just one dot, as in {1, 2. or {1-3.`
}

test "a second dot is blamed before a dash, and either before a bad number" {
  expect refusal(each("|: A [1. B] [2.-4. C] :|", "|: A [1. B] [0.2. C] :|"))
    == "1:13: an ending's passes take just one dot, as in [1, 2. or [1-3."
  expect refusal("|: [0.-2 A] :|").starts_with("1:4: a range's dot comes last")
}

test "however an ending's passes are punctuated, they're all sung or the song is refused" {
  last = each(3..=5)
  dot = each("", ".")
  gap = each("", " ", "\u{a0}")
  passes = if each(false, true) {
    "2{dot}{gap}-{gap}{last}"
  } else {
    separator = if dot == "" { "," } else { each(".", ".,") }
    List.filled_by(last - 1, i => "{i + 2}").join("{separator}{gap}")
  }

  expect_sung_or_refused("|: A [1. B] [{passes}. C] :|", "A B{" A C".repeat(last - 1)}")
}

// What may be typed after each of a range's three parts.
const joints: List<Text> = ["", " ", ".", ". ", " .", " .\t ", ".\u{a0}", ".\u{2028}"]

test "wherever a range's dots and spaces are, it's read whole or refused" {
  (opening, end, closing) = each(("[", "3", "] [1.]"), ("\{", "3", "}"), ("\{", "last", "}"))
  (first, second, third) = (each(joints), each(joints), each(joints))
  source = "(verses 3) |: A\n{opening}2{first}-{second}{end}{third}C{closing} :|"
  if first.has('.') or second.has('.') or not third.has('.') {
    expect refusal(source).starts_with("2:1: ")
    return
  }

  expect bars(source).map(bar => bar.name) == ["A", "C"]
  parsed = parser.parse(source)
  if opening == "[" {
    expect parsed.repeats[0].passes == 3
  } else {
    expect parsed.passages[0].verses.count() == 2
  }
}

test "a bar can begin with a dash, after a barline, a line's end or another bar" {
  lead = each("|", " | ", "\n", "\r", " # -\n", " B ")
  expect bars(each("|: [1.] [2.{lead}-4] :|", "\{1.{lead}-4}")).last()?.name == "-4"
}

test "a bar's name can resemble verses" {
  expect bars(`{1. last} {1. 2} {1. | 3.} {1. last2.} |: [1. Last.] [2.] :|`).map(bar => bar.name)
    == ["last", "2", "3.", "last2.", "Last."]
}

test "a bar's name can resemble passes or a count" {
  expect order("|: 1.1 [1. 1.2] [2. 8.a 9.] [3.10 11] :|") == "1.1 1.2 1.1 8.a 9. 1.1 10 11"
  expect order("1. |: 2. [1. | 3.] [2.\n4.] :|") == "1. 2. 3. 2. 4."
  expect order("X1 |: 3x :|\nX2 |: A :|x1 X3 |: B :| X |: C :| 4 x'5")
    == "X1 3x 3x X2 A X3 B B X C C 4 x'5"
}

// After a :|

test "a misspelled count isn't sung as a bar" {
  count = each("X3", "3x", "x3.", "x3#")
  expect refusal("|: A :|{count} B")
    == "1:8: {count} looks like a count: write one as in :|x3, or put the bar on a new line"
}

test "however a number is written against a :|, it's the count or is refused" {
  (before, number, after) =
    (each("", "x", "X", "×", "*"), each("3", "12", "03", "٣", "３"), each("", "x", "X", ".", "rd"))
  source = "|: A :|{before}{number}{after} B"
  if before == "x" and after == "" and number.to_int() is some(count) {
    expect parser.parse(source).repeats[0].passes == count
    expect bars(source).map(bar => bar.name) == ["A", "B"]
  } else {
    expect refusal(source).starts_with("1:8: ")
  }
}

test "however a repeat's count is written, it's kept or the song is refused" {
  passes = each(1, 3, 12)
  sign = each("x", "X", "×")
  gap = each("", " ")
  count = each("{sign}{gap}{passes}", "{passes}{gap}{sign}")
  source = "|: A :|{each("", " ", "|", "| ")}{count}{each("", ".", "# or more")}\nB"
  expect_sung_or_refused(source, "{"A ".repeat(passes)}B")
}

// What may come between two tokens, and means nothing.
const fillers: List<Text> = ["", " ", "\t", "|", "\u{a0}", "\u{2028}", "\n", "\r", "\r\n", " # x\n"]

test "a repeat only takes a count from its own line, and a number that's apart from it is a bar" {
  gap = "{each(fillers)}{each(fillers)}{each(fillers)}"
  start = "|: A :|{gap}"
  place = tokens.place_after(start)
  if gap.has('\n') or gap.has('\r') {
    expect refusal("{start}x3 B").starts_with("{place.line}:{place.column}: x3 has to come right")
  } else {
    expect parser.parse("{start}x3 B").repeats[0].passes == 3
  }

  if gap != "" {
    expect bars("{start}3 B").map(bar => bar.name) == ["A", "3", "B"]
    expect parser.parse("{start}3 B").repeats[0].passes == 2
  }

  expect bars("{start}B").map(bar => bar.name) == ["A", "B"]
  expect parser.parse("{start}(always)").repeats[0].is_always
}

test "a name like a count is a bar unless it comes next after a :| on its line" {
  expect order("|: A :||3\n|: B :|\nX3 |: C :| (always) X4\n") == "A A 3 B B X3 C C X4"
}

// After a closing quote

test "quoting a word within words never adds a bar, with or without backslashes" {
  before = each("", "Sing ", "où,", "# (")
  quoted = each("Amen", "A", "O Lord", "été", "歌", "3", "٣", "'tis", "...and", "-", "_", "\u{301}")
  after = each("", " now", "!")
  start = each("A ", "A", `(verses 2) A "one"`) + "\"{before}"
  escaped = bars("{start}\\\"{quoted}\\\"{after}\" B")
  expect escaped.map(bar => bar.name) == ["A", "B"]
  expect escaped[0].words.last() == "{before}\"{quoted}\"{after}"

  found = refusal("{start}\"{quoted}\"{after}\" B")
  expect found.starts_with("1:{start.char_count() + 2}: ") and found.contains(`\"`)
}

test "a quoted word that's a direction is refused as one" {
  expect refusal(`A "I feel "fine" now"`)
    == "1:12: fine can't name a bar, and a direction goes in parentheses"
}

test "anything but a bar's name can touch a closing quote" {
  expect bars(`(verses 2) A"one""two"`).map(bar => bar.words) == [["one", "two"]]
  rest = each(" B", "\u{a0}B", "|B", "\nB", "# note\nB", "(segno)B", "|:B:|", `{1.B"la"}`)
  expect bars("A\"la\"{rest}").map(bar => bar.name) == ["A", "B"]
}

// In a comment

// The characters after which Unicode's rules for breaking lines (UAX #14) always start a new one.
const mandatory_breaks = "\n\r\u{b}\u{c}\u{85}\u{2028}\u{2029}"

test "no bar that an editor may show on a new line is lost in a comment" {
  // The last of Unicode's spaces and control characters is U+3000.
  for code in 0..=0x3000 {
    c = Char.of(u32(code)) else panic("it's below the surrogates")
    source = "A\nÉ # é{c}B\nC"
    if not mandatory_breaks.contains("{c}") {
      expect bars(source).map(bar => bar.name) == ["A", "É", "C"]
    } else if c is '\n' | '\r' {
      expect bars(source).map(bar => bar.name) == ["A", "É", "B", "C"]
    } else {
      name = "U+{code.hex(4).upper_ascii()}"
      expect refusal(source).starts_with("2:6: {name} ")
      expect refusal("A #{c}{c}").starts_with("1:4: {name} ")
      expect bars("A{c}B").map(bar => (bar.place.line, bar.place.column)) == [(1, 1), (1, 3)]
    }
  }
}

// In a bar's name

test "a direction with no parentheses isn't sung as a bar" {
  expect refusal("A D.C.") == "1:3: D.C. can't name a bar, and a direction goes in parentheses"
  expect refusal("A Fine") == "1:3: Fine can't name a bar, and a direction goes in parentheses"
  expect refusal("(segno 2) A D.S.2")
    == "1:13: D.S.2 can't name a bar, and a direction goes in parentheses"
}
