// Runs the command on made-up songs, and compares its answers with the model's.
import server/scenarios { CommandResult, run_command }
import ./main { with_tool }
import ./model/composer
import ./model/copyist
import ./model/music { Sample }
import ./model/singer
import ./unsung

// The outcome for a song that's accepted, with these bars and these reports.
fn accepted(stdout: Str, stderr: Str) -> CommandResult {
  CommandResult { exit_code: if stderr == "" { 0 } else { 1 }, stdout, stderr }
}

// The song is refused for a loop. If it `names_verse`, that's the first that never ends.
fn expect_endless(outcome: CommandResult, sample: Sample, names_verse: Bool) {
  verse = singer.first_endless_verse(sample) else panic("the song never ends")
  which = if names_verse { " in verse {verse}" } else { "" }
  expect outcome.exit_code == 2 and outcome.stdout == ""
  expect outcome.stderr.contains("error: endless loop")
  expect outcome.stderr.ends_with("){which}\n")
}

// With --cues, every step has a line, but for the start of a verse.
fn steps_in(sample: Sample, cued: CommandResult) -> Int {
  sample.chosen.size + cued.stdout.lines().size
}

// The song has this outcome with a limit of just this many steps, and is refused with one fewer.
fn expect_steps(steps: Int, options: Str, source: Str, outcome: CommandResult) {
  expect run_command("--max-steps {steps} {options}", input: source) == outcome
  expect run_command("--max-steps {steps - 1} {options}", input: source).exit_code == 2
}

// Runs a made-up song, compares the outcome with the model's, and returns it.
fn compare_with_model(seed: u64, has_passages: Bool) -> CommandResult {
  sample = composer.compose(seed, has_passages)
  tokens = copyist.tokens_of(sample, seed)
  page = copyist.lay_out(tokens, seed)
  outcome = run_command("", input: page.source)
  stdout = singer.listing(sample) else {
    expect_endless(outcome, sample, names_verse: page.source.has('}'))
    return outcome
  }

  var stderr = ""
  for (name, reason) in singer.unsung(sample) {
    place = page.places[tokens.find(name) else panic("every bar is written")]
    stderr.add("<stdin>:{place}: bar {name} is never sung: {reason}\n")
  }

  expect outcome == accepted(stdout, stderr)

  // Cues only add lines.
  cued = run_command("--cues", input: page.source)
  bar_lines = cued.stdout.lines().filter(line => not line.contains("  > "))
  expect CommandResult { ..cued, stdout: "{bar_lines.join("\n")}\n" } == outcome

  skips_and_bars =
    cued.stdout.lines().filter(line => line.contains("  > skip") or not line.contains("  > "))
  expect skips_and_bars.map(line => "{line.cut_text(" on line").0}\n").join("")
    == singer.listing(sample, has_skips: true)

  expect_steps(steps_in(sample, cued), "", page.source, outcome)
  outcome
}

test "any song is sung as the model sings it" (seed: u64) with scenarios {
  with_tool(() => {
    for has_passages in [false, true] { _ = compare_with_model(seed, has_passages) }
  })
}

fn compare_fixed_set(has_passages: Bool, reasons: [unsung.Reason]) {
  var outcomes = List<CommandResult>()
  for seed in 0..1500 { outcomes.push(compare_with_model(u64(seed), has_passages)) }
  for code in 0..3 {
    expect outcomes.count(outcome => outcome.exit_code == code) >= 150
  }

  for reason in reasons {
    expect outcomes.count(outcome => outcome.stderr.contains(reason.explanation)) >= 50
  }
}

test "fixed songs without passages match the model, with plenty of each outcome" with scenarios {
  set_time_limit(120s)
  with_tool(() => compare_fixed_set(false, [:ending_not_taken, :after_the_end, :coda_not_entered]))
}

test "fixed songs with passages match the model, with plenty of each outcome" with scenarios {
  set_time_limit(120s)
  with_tool(() => compare_fixed_set(true, unsung.Reason.all))
}

// What a cut does to a song, besides leaving verses out.
type Effect = refused_anyway | new_loop | new_reason | fewer_reports | new_close | nothing

fn lines_in(verse: Int, outcome: CommandResult) -> List<Str> {
  outcome.stdout.lines().filter(line => line.starts_with("verse {verse} "))
}

// Runs a made-up song with some of its verses, and compares it with the model and the whole song.
fn compare_shortened(seed: u64, has_passages: Bool) -> Effect {
  sample = composer.compose(seed, has_passages)
  source = copyist.lay_out(copyist.tokens_of(sample, seed), seed).source
  whole = run_command("--cues", input: source)
  expect run_command("--cues --verses last,1-last", input: source) == whole

  (short, list) = copyist.shortened(sample, seed)
  outcome = run_command("--verses '{list}'", input: source)
  if whole.exit_code == 2 {
    expect outcome == whole
    return :refused_anyway
  }

  stdout = singer.listing(short) else {
    expect_endless(outcome, short, names_verse: true)
    return :new_loop
  }

  var stderr = ""
  for report in whole.stderr.lines() {
    name = report.words().list()[2]  // A report's third word is the name of its bar.
    if singer.sings(short, name) { continue }
    if singer.skips_in_coda(short, name) {
      stderr.add("{report.cut_last(':').0}: it is in an ending that is never taken\n")
    } else {
      stderr.add("{report}\n")
    }
  }

  expect outcome == accepted(stdout, stderr)

  cued = run_command("--cues --verses '{list}'", input: source)
  highest = short.chosen[short.chosen.size - 1]
  earlier = short.chosen[..short.chosen.size - 1].flat_map(verse => lines_in(verse, whole))
  expect cued.stdout.lines() == earlier + lines_in(highest, cued)

  // Each of the two songs has to be within the limit by itself.
  steps = max(steps_in(sample, whole), steps_in(short, cued))
  expect_steps(steps, "--verses '{list}'", source, outcome)

  if stderr.lines().any(report => not whole.stderr.lines().has(report)) { return :new_reason }
  if stderr != whole.stderr { return :fewer_reports }
  if lines_in(highest, cued) == lines_in(highest, whole) { :nothing } else { :new_close }
}

test "any song is shortened as the model shortens it" (seed: u64) with scenarios {
  with_tool(() => {
    for has_passages in [false, true] { _ = compare_shortened(seed, has_passages) }
  })
}

test "fixed songs that are shortened match the model, with varied outcomes" with scenarios {
  set_time_limit(120s)
  with_tool(() => {
    var effects = List<Effect>()
    for seed in 0..1000 { effects.push(compare_shortened(u64(seed), seed % 8 > 0)) }

    // Only about one made-up song in 20,000 has a new loop, so that has an example of its own.
    for effect in [Effect.refused_anyway, :fewer_reports, :new_close, :nothing] {
      expect effects.count(found => found == effect) >= 5
    }

    expect effects.has(:new_reason)  // About one song in 300 has one.
  })
}
