// Examples of the command, which run the real main on a simulated machine.
import server/scenarios { CommandResult, run_command, start_command, write_file }

pub fn with_tool(scene: fn()) {
  scenarios.run(main, autostart: false, files: [("a.song", "A B\n")], scene)
}

pub fn printed(lines: [Str]) -> CommandResult { CommandResult { stdout: "{lines.join("\n")}\n" } }

pub fn refused(message: Str) -> CommandResult {
  CommandResult { exit_code: 2, stderr: "{message}\n" }
}

// Input and output

test "a song comes from a file or from standard input" with scenarios {
  with_tool(() => {
    expect run_command("a.song") == printed(["verse 1  A", "verse 1  B"])
    expect run_command("", input: "C") == printed(["verse 1  C"])
    expect run_command("-", input: "C") == printed(["verse 1  C"])
    expect run_command("--help").stdout.contains("usage")
  })
}

test "a reader that goes away ends the tool with 141" with scenarios {
  with_tool(() => {
    process = start_command("a.song")
    process.close_output()
    expect process.wait_for_exit(1m) == 141
  })
}

test "a song that can't be read prints no bars" with scenarios {
  with_tool(() => {
    expect run_command("x") == refused("unfold: \"x\": no such file or folder")
    expect run_command("", input: "A ?") == refused("<stdin>:1:3: error: unexpected character '?'")

    write_file("latin1.song", concat(["A\nB caf", [0xe9]]))
    expect run_command("latin1.song")
      == refused("latin1.song:2:6: error: the song isn't UTF-8 text")
  })
}

test "a byte that isn't UTF-8 is found past a replacement character or a byte order mark"
    with scenarios {
  with_tool(() => {
    write_file("b.song", concat(["A \"\u{fffd}\"\nB caf", [0xe9]]))
    expect run_command("b.song") == refused("b.song:2:6: error: the song isn't UTF-8 text")

    write_file("c.song", concat(["\u{feff}é ", [0xe9]]))
    expect run_command("c.song") == refused("c.song:1:3: error: the song isn't UTF-8 text")

    write_file("d.song", concat(["A\r\n", [0xff], "B"]))
    expect run_command("d.song") == refused("d.song:2:1: error: the song isn't UTF-8 text")
  })
}

test "places count lines that end with CR alone" with scenarios {
  with_tool(() => {
    expect run_command("", input: "A\r(coda)\r\n Z\r").stderr
      == "<stdin>:3:2: bar Z is never sung: no jump leads to the coda\n"

    expect run_command("", input: "|: A (fine) B :|\r(D.C. al fine with repeats)\r  C\r")
      == CommandResult {
        exit_code: 1,
        stdout: "verse 1  A\nverse 1  B\n".repeat(3) + "verse 1  A\n",
        stderr: "<stdin>:3:3: bar C is never sung: every verse has ended before it\n",
      }

    write_file("b.song", concat(["A\rB\r", [0xff]]))
    expect run_command("b.song") == refused("b.song:3:1: error: the song isn't UTF-8 text")
  })
}

test "a message can't recolor the terminal" with scenarios {
  with_tool(() => {
    expect run_command("", input: "A (\u{1b}[8m)")
      == refused(`<stdin>:1:3: error: unknown direction (\x1b[8m)`)
    expect run_command("", input: "(verses \u{1b}[8m) A")
      == refused(`<stdin>:1:1: error: expected a number, but found '\x1b[8m'`)

    write_file("b\u{1b}[8m", "A (coda) Z")
    expect run_command("b\u{1b}[8m").stderr.starts_with(`b\x1b[8m:1:10: bar Z`)
    expect run_command("b\u{1b}[8m --max-steps 1").stderr.starts_with(`b\x1b[8m: error`)
  })
}

// The sung order, and its cues

test "each verse has the same bars, with its own words" with scenarios {
  with_tool(() => {
    expect run_command("", input: `(verses 2) Intro A "one" "two" Été "la la"`) == printed([
      "verse 1  Intro",
      "verse 1  A      one",
      "verse 1  Été    la la",
      "verse 2  Intro",
      "verse 2  A      two",
      "verse 2  Été    la la",
    ])
    expect run_command("", input: "(verses 10) A").stdout.ends_with("verse 9   A\nverse 10  A\n")
  })
}

test "a passage's words go to its verses in rising order" with scenarios {
  source = `(verses 3) {1. Intro} A "one" "two" "three" `
    + `{last, 1. Tag "early" "late"} {Last. Amen "Amen"}`
  with_tool(() => {
    expect run_command("", input: source) == printed([
      "verse 1  Intro",
      "verse 1  A      one",
      "verse 1  Tag    early",
      "verse 2  A      two",
      "verse 3  A      three",
      "verse 3  Tag    late",
      "verse 3  Amen   Amen",
    ])
  })
}

test "only the last verse goes on to the coda" with scenarios {
  source = `(verses 2) A "a" "b" (to coda) B (D.C. al coda) (coda) Z "z"`
  with_tool(() => {
    expect run_command("", input: source) == printed([
      "verse 1  A  a",
      "verse 1  B",
      "verse 1  A  a",
      "verse 2  A  b",
      "verse 2  B",
      "verse 2  A  b",
      "verse 2  Z  z",
    ])
  })
}

test "cues explain each turn" with scenarios {
  with_tool(() => {
    source = "A (segno) |: B [1.] [2. (to coda)] :|\n(D.S. al coda) (coda) Z"
    expect run_command("--cues", input: source) == printed([
      "verse 1  A",
      "verse 1  B",
      "verse 1  > ending 1",
      "verse 1  > repeat: pass 2 of 2",
      "verse 1  B",
      "verse 1  > ending 2",
      "verse 1  > jump on line 2: back to the segno, without repeats",
      "verse 1  B",
      "verse 1  > ending 2",
      "verse 1  > to the coda",
      "verse 1  Z",
    ])
    expect run_command("--cues", input: "(fine) A (D.C. al fine with repeats)") == printed([
      "verse 1  A",
      "verse 1  > jump on line 1: back to the beginning, with repeats",
      "verse 1  > fine",
    ])
    expect run_command("--cues", input: "(verses 2) A (to coda) (D.C. al coda) (coda) Z").stdout
      .contains("verse 1  > to the next verse\nverse 2  A\n")
  })
}

test "after a jump, only the repeats that are taken have a cue" with scenarios {
  source = """
    I (segno) |: A :| |: B :| (always) (D.S.)
    (segno 2) |: C [1. D] [2. E] :| (D.S. 2 with repeats)
    """
  with_tool(() => {
    expect run_command("--cues", input: source) == printed([
      "verse 1  I",
      "verse 1  A",
      "verse 1  > repeat: pass 2 of 2",
      "verse 1  A",
      "verse 1  B",
      "verse 1  > repeat: pass 2 of 2",
      "verse 1  B",
      "verse 1  > jump on line 1: back to the segno, without repeats",
      "verse 1  A",
      "verse 1  B",
      "verse 1  > repeat: pass 2 of 2",
      "verse 1  B",
      "verse 1  C",
      "verse 1  > ending 2",
      "verse 1  E",
      "verse 1  > jump on line 2: back to the segno, with repeats",
      "verse 1  C",
      "verse 1  > ending 1",
      "verse 1  D",
      "verse 1  > repeat: pass 2 of 2",
      "verse 1  C",
      "verse 1  > ending 2",
      "verse 1  E",
    ])
  })
}

test "a skipped passage has a cue, and one that's entered has none" with scenarios {
  source = "(verses 2)\nA\n(segno)\n|: R [1. S] [2. T] :|\n(to coda)\nU\n"
    + "\{last. (D.S. al coda)}\n(coda)\nZ\n"
  with_tool(() => {
    expect run_command("--cues", input: source) == printed([
      "verse 1  A",
      "verse 1  R",
      "verse 1  > ending 1",
      "verse 1  S",
      "verse 1  > repeat: pass 2 of 2",
      "verse 1  R",
      "verse 1  > ending 2",
      "verse 1  T",
      "verse 1  U",
      "verse 1  > skip the passage on line 7",
      "verse 2  A",
      "verse 2  R",
      "verse 2  > ending 1",
      "verse 2  S",
      "verse 2  > repeat: pass 2 of 2",
      "verse 2  R",
      "verse 2  > ending 2",
      "verse 2  T",
      "verse 2  U",
      "verse 2  > jump on line 7: back to the segno, without repeats",
      "verse 2  R",
      "verse 2  > ending 2",
      "verse 2  T",
      "verse 2  > to the coda",
      "verse 2  Z",
    ])
    expect run_command("--cues", input: "(verses 2)\n\{2.\nA\n}")
      == printed(["verse 1  > skip the passage on line 2", "verse 2  A"])
  })
}

// Bars that are never sung

test "unsung bars are reported with their places, beside the sung order" with scenarios {
  with_tool(() => {
    write_file("b.song", "|: A [1. B] [2. C] :|x1 (fine)\n(D.C. al fine) D\n(coda)\n  Z\n")
    expect run_command("b.song") == CommandResult {
      exit_code: 1,
      stdout: "verse 1  A\nverse 1  B\nverse 1  A\nverse 1  B\n",
      stderr: "b.song:1:17: bar C is never sung: it is in an ending that is never taken\n"
        + "b.song:2:16: bar D is never sung: every verse has ended before it\n"
        + "b.song:4:3: bar Z is never sung: no jump leads to the coda\n",
    }
  })
}

test "an outer repeat's spare ending is reported, and an inner one's are sung" with scenarios {
  with_tool(() => {
    write_file("round.song", "|: A |: B [1. C] [2. D] :| [1. E] [2. F] [3. G] :|x2\n")
    expect run_command("round.song") == CommandResult {
      exit_code: 1,
      stdout: "A B C B D E A B C B D F".words().map(bar => "verse 1  {bar}\n").join(""),
      stderr: "round.song:1:46: bar G is never sung: it is in an ending that is never taken\n",
    }
  })
}

test "a bar that its own verses never reach is reported" with scenarios {
  with_tool(() => {
    expect run_command("", input: "(verses 2)\nA (fine) B \{2. (D.C. al fine)}\nC \{2. D}\n")
      == CommandResult {
        exit_code: 1,
        stdout: "verse 1  A\nverse 1  B\nverse 1  C\nverse 2  A\nverse 2  B\nverse 2  A\n",
        stderr: "<stdin>:3:7: bar D is never sung: none of its verses reaches it\n",
      }

    expect run_command("", input: "(verses 2)\nA (to coda) B \{1. (D.C. al coda)}\n(coda)\nZ\n")
      == CommandResult {
        exit_code: 1,
        stdout: "verse 1  A\nverse 1  B\nverse 1  A\nverse 2  A\nverse 2  B\n",
        stderr: "<stdin>:4:1: bar Z is never sung: the last verse doesn't go to the coda\n",
      }
  })
}

// Songs that never end

test "an endless loop prints no bars" with scenarios {
  reason = "singers come back to this jump without being able to leave at a (fine)"
  with_tool(() => {
    expect run_command("", input: "A (D.C. al fine)")
      == refused("<stdin>:1:3: error: endless loop: {reason}")
    expect run_command("", input: "(verses 3)\nA \{1. (fine)} B (D.C. al fine)\n")
      == refused("<stdin>:2:17: error: endless loop: {reason} in verse 2")
  })
}

test "a song with too many steps prints no bars" with scenarios {
  with_tool(() => {
    expect run_command("a.song --max-steps 3") == printed(["verse 1  A", "verse 1  B"])
    expect run_command("--max-steps 8", input: `(verses 2) {1. A B C} D`)
      == printed(["verse 1  A", "verse 1  B", "verse 1  C", "verse 1  D", "verse 2  D"])
    expect run_command("a.song --max-steps 2") == refused(
      "a.song: error: the song takes more than 2 steps, so it counts as endless (see --max-steps)"
    )
    expect run_command("--max-steps 7", input: "(verses 2) |: A :|\n") == refused(
      "<stdin>: error: the song takes more than 7 steps, so it counts as endless (see --max-steps)"
    )
  })
}

// What --verses prints

test "the chosen verses are sung in rising order, and the highest goes to the coda" with scenarios {
  source =
    "(verses 4)\nA \"one\" \"two\" \"three\" \"four\" (to coda)\nB (D.C. al coda)\n(coda) Z\n"
  with_tool(() => {
    expect run_command("--cues --verses 3,1,1", input: source) == printed([
      "verse 1  A  one",
      "verse 1  B",
      "verse 1  > jump on line 3: back to the beginning, without repeats",
      "verse 1  A  one",
      "verse 1  > to the next verse",
      "verse 3  A  three",
      "verse 3  B",
      "verse 3  > jump on line 3: back to the beginning, without repeats",
      "verse 3  A  three",
      "verse 3  > to the coda",
      "verse 3  Z",
    ])
  })
}

test "a verse that stands in for the last has its own words, or else the last verse's"
    with scenarios {
  source = """
    (verses 4)
    A "one" "two" "three" "four"
    \{1, 3-last. B "b1" "b3" "b4"}
    \{1, last. Tag "early" "late"}
    """
  first = ["verse 1  A    one", "verse 1  B    b1", "verse 1  Tag  early"].join("\n")
  with_tool(() => {
    expect run_command("--verses 1", input: source) == printed([first])
    expect run_command("--verses '1, 2'", input: source)
      == printed([first, "verse 2  A    two", "verse 2  Tag  late"])
    expect run_command("--verses Last,2", input: source) == printed([
      "verse 2  A    two",
      "verse 4  A    four",
      "verse 4  B    b4",
      "verse 4  Tag  late",
    ])
  })
}

test "a cut loses the coda with its verse's jump, unless that's for the last" with scenarios {
  source = `(verses 3) A (to coda) {3. (D.C. al coda)} (coda) Z`
  with_tool(() => {
    expect run_command("--verses 2", input: source) == printed(["verse 2  A"])
    expect run_command("--verses 2", input: source.replace("3.", "last."))
      == printed(["verse 2  A", "verse 2  A", "verse 2  Z"])
  })
}

test "a shortened song keeps the widths of its columns" with scenarios {
  with_tool(() => {
    expect run_command("--verses 2", input: "(verses 10)\n|: A [1. B] [2. C] :|\n")
      == printed(["verse 2   A", "verse 2   B", "verse 2   A", "verse 2   C"])
    expect run_command("--verses 2", input: `(verses 2) {1. Intro} A "la"`)
      == printed(["verse 2  A      la"])
  })
}

// What --verses reports

test "cutting verses brings no new report, and keeps the old ones" with scenarios {
  source = `(verses 3) {1. I} A (to coda) {3. (D.C. al coda) B} (coda) Z`
  with_tool(() => {
    expect run_command("--verses 2", input: source) == CommandResult {
      exit_code: 1,
      stdout: "verse 2  A\n",
      stderr: "<stdin>:1:50: bar B is never sung: none of its verses reaches it\n",
    }
  })
}

test "a bar that only the shortened song sings isn't reported" with scenarios {
  source = `(verses 2) A (to coda) {1. (D.C. al coda)} (coda) Z`
  with_tool(() => {
    expect run_command("", input: source).stderr.contains("bar Z is never sung")
    expect run_command("--verses 1", input: source)
      == printed(["verse 1  A", "verse 1  A", "verse 1  Z"])
  })
}

test "a bar of a coda that only the shortened song enters is reported for its ending"
    with scenarios {
  source = `(verses 3) A (to coda) B {1. (D.C. al coda)} (coda) |: Y [1. P] [2. Q] :| Z`
  no_jump = `(verses 2) A (fine) (to coda) {2. (D.C. al fine)} {last. (D.C. al coda)}`
    + "\n(coda) |: [1. P] [2.] :|"
  with_tool(() => {
    expect run_command("--verses 1", input: "{source}\n") == CommandResult {
      exit_code: 1,
      stdout: "verse 1  A\nverse 1  B\nverse 1  A\nverse 1  Y\nverse 1  Q\nverse 1  Z\n",
      stderr: "<stdin>:1:62: bar P is never sung: it is in an ending that is never taken\n",
    }

    expect run_command("", input: no_jump).stderr.ends_with("no jump leads to the coda\n")
    expect run_command("--verses 1", input: no_jump).stderr
      == "<stdin>:2:15: bar P is never sung: it is in an ending that is never taken\n"
  })
}

// What --verses refuses

test "a bad list of verses prints no bars" with scenarios {
  with_tool(() => {
    write_file("hymn.song", hymn)
    for (list, message) in [
      ("1,4", "there is no verse 4: the song has 3"),
      ("4-last", "there is no verse 4: the song has 3"),
      ("0", "verses and passes are counted from 1"),
      ("9223372036854775808", "9223372036854775808 is too large"),
      ("last-2", "the verses 3-2 run backward"),
      ("2-1", "the verses 2-1 run backward"),
      ("", "expected a number, but found ''"),
      (" ", "expected a number, but found ''"),
      ("1,", "expected a number, but found ''"),
      ("-1", "expected a number, but found ''"),
      ("1.", "expected a number, but found '1.'"),
      ("1 2", "expected a number, but found '1 2'"),
      ("1-2-3", "expected a number, but found '2-3'"),
      ("1\n", `expected a number, but found '1\x0a'`),
      ("\u{1b}[8m", `expected a number, but found '\x1b[8m'`),
    ] {
      expect run_command("hymn.song --verses '{list}'") == refused("unfold: --verses: {message}")
    }
  })
}

test "a bad list of verses is refused after a mistake, but before a loop" with scenarios {
  with_tool(() => {
    expect run_command("--verses 3", input: "(verses 2) A ?\n")
      == refused("<stdin>:1:14: error: unexpected character '?'")
    expect run_command("--verses 3", input: "(verses 2) A (D.C. al fine)\n")
      == refused("unfold: --verses: there is no verse 3: the song has 2")
  })
}

test "cutting the verses at fault doesn't save a song" with scenarios {
  with_tool(() => {
    for source in [`(verses 2) A {2. A}`, `(verses 2) A {2. (D.C. al fine)}`, `(verses 9) A`] {
      whole = run_command("--max-steps 9", input: source)
      expect whole.exit_code == 2
      expect run_command("--max-steps 9 --verses 1", input: source) == whole
    }
  })
}

test "a song that only loops once it's shortened prints no bars" with scenarios {
  source = `(verses 3) A {3. (fine)} {last. (D.C. al fine)}`
  reason = "singers come back to this jump without being able to leave at a (fine)"
  with_tool(() => {
    expect run_command("--verses 1,3", input: source).exit_code == 0
    expect run_command("--verses 1,2", input: source)
      == refused("<stdin>:1:33: error: endless loop: {reason} in verse 2")
  })
}

test "the limit on steps applies to the shortened song by itself" with scenarios {
  // The whole song takes 8 steps. Verse 1 takes 5 of them, and 4 more with the coda.
  source = `(verses 2) A (to coda) {1. (D.C. al coda)} (coda) W X Y Z`
  with_tool(() => {
    expect run_command("--max-steps 8", input: source).exit_code == 1
    expect run_command("--max-steps 9 --verses 1", input: source).stdout.ends_with("verse 1  Z\n")
    expect run_command("--max-steps 8 --verses 1", input: source) == refused(
      "<stdin>: error: the song takes more than 8 steps, so it counts as endless (see --max-steps)"
    )
  })
}

// The examples in README.md

const ferry: [u8] = embed "../examples/ferry.song"

test "the README's example" with scenarios {
  with_tool(() => {
    write_file("ferry.song", ferry)
    outcome = run_command("ferry.song")
    expect outcome.exit_code == 0 and outcome.stderr == ""
    expect outcome.stdout.lines().map(line => line.words().get(2) else "").join(" ")
      == "Intro A B A C Refrain A C Intro A B A C Refrain A C Amen"
  })
}

const hymn: [u8] = embed "../examples/hymn.song"

test "the README's hymn" with scenarios {
  with_tool(() => {
    write_file("hymn.song", hymn)
    expect run_command("hymn.song") == printed([
      "verse 1  Intro",
      "verse 1  A        Day is done",
      "verse 2  A        Stars appear",
      "verse 2  Refrain  Keep us still",
      "verse 3  A        Morning comes",
      "verse 3  Refrain  Wake us now",
      "verse 3  Amen     Amen",
    ])
    expect run_command("--verses 1-2 hymn.song") == printed([
      "verse 1  Intro",
      "verse 1  A        Day is done",
      "verse 2  A        Stars appear",
      "verse 2  Refrain  Keep us still",
      "verse 2  Amen     Amen",
    ])
  })
}
