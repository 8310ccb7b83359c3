// Runs the command on made-up songs that have been damaged.
import server/scenarios { run_command }
import ./main { with_tool }
import ./model/composer
import ./model/copyist

const pieces: List<Text> = [
  "A",
  "B",
  "C",
  "é",
  "\"la\"",
  "\"",
  "\\",
  "|:",
  ":|",
  "x3",
  "x9223372036854775807",
  "[1.",
  "[2.",
  "[2-9223372036854775807.",
  "[",
  "]",
  `{1.`,
  `{2-last.`,
  `{`,
  "}",
  "(verses 2)",
  "(always)",
  "(segno)",
  "(D.S.)",
  "(D.C.)",
  "(D.S. al coda)",
  "(D.C. al fine with repeats)",
  "(to coda)",
  "(fine)",
  "(coda)",
  "(",
  "#",
  "\n",
]

test "any jumble of notation is sung or refused, and never crashes" (
  picks: List<u8>,
  seed: u8,
  has_passages: Bool,
) with scenarios {
  // The jumble replaces one token of a valid song, so that it gets past the first checks.
  var lines = copyist.tokens_of(composer.compose(seed, has_passages), seed)
  lines[Int(seed) % lines.size] = picks.map(pick => pieces[Int(pick) % pieces.size]).join(" ")
  with_tool(() => {
    outcome = run_command("--max-steps 5000", input: lines.join("\n"))
    expect outcome.exit_code is 0 | 1 | 2
    expect (outcome.exit_code == 2) == outcome.stderr.contains(": error: ")
    if outcome.exit_code == 2 { expect outcome.stdout == "" }
  })
}
