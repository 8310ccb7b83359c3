// Runs the command on made-up songs, and compares its answers with the model's.
import server/scenarios { CommandResult, run_command }
import ./main { with_tool }
import ./model
import ./unsung

// Runs a made-up song, compares the outcome with the model's, and returns it.
fn compare_with_model(seed: u64, has_passages: Bool) -> CommandResult {
  sample = model.compose(seed, has_passages)
  tokens = sample.tokens(seed)
  page = model.lay_out(tokens, seed)
  outcome = run_command("", input: page.source)
  stdout = sample.listing() else {
    expect outcome.exit_code == 2 and outcome.stdout == ""
    expect outcome.stderr.contains("error: endless loop")
    verse = sample.first_endless_verse() else panic("the song never ends")
    which = if page.source.has('}') { " in verse {verse}" } else { "" }
    expect outcome.stderr.ends_with("){which}\n")
    return outcome
  }

  var stderr = ""
  for (name, reason) in sample.unsung() {
    place = page.places[tokens.find(name) else panic("every bar is written")]
    stderr.add("<stdin>:{place}: bar {name} is never sung: {reason}\n")
  }

  expect outcome == CommandResult { exit_code: if stderr == "" { 0 } else { 1 }, stdout, stderr }

  // Cues only add lines.
  cued = run_command("--cues", input: page.source)
  bar_lines = cued.stdout.lines().filter(line => not line.contains("  > "))
  expect CommandResult { ..cued, stdout: "{bar_lines.join("\n")}\n" } == outcome

  skips_and_bars =
    cued.stdout.lines().filter(line => line.contains("  > skip") or not line.contains("  > "))
  expect skips_and_bars.map(line => "{line.cut_text(" on line").0}\n").join("")
    == sample.listing(has_skips: true)

  // Every step has a line there, but for the start of a verse.
  steps = sample.verses + cued.stdout.lines().size
  expect run_command("--max-steps {steps}", input: page.source) == outcome
  expect run_command("--max-steps {steps - 1}", input: page.source).exit_code == 2
  outcome
}

test "any song is sung as the model sings it" (seed: u64) with scenarios {
  with_tool(() => {
    for has_passages in [false, true] { _ = compare_with_model(seed, has_passages) }
  })
}

fn compare_fixed_set(has_passages: Bool, reasons: [unsung.Reason]) {
  var outcomes = List<CommandResult>()
  for seed in 0..1500 { outcomes.push(compare_with_model(u64(seed), has_passages)) }
  for code in 0..3 {
    expect outcomes.count(outcome => outcome.exit_code == code) >= 150
  }

  for reason in reasons {
    expect outcomes.count(outcome => outcome.stderr.contains(reason.explanation)) >= 50
  }
}

test "a fixed set of songs matches the model, and has plenty of each outcome" with scenarios {
  set_time_limit(120s)
  with_tool(() => compare_fixed_set(false, [:ending_not_taken, :after_the_end, :coda_not_entered]))
}

test "so does a fixed set of songs with passages" with scenarios {
  set_time_limit(120s)
  with_tool(() => compare_fixed_set(true, unsung.Reason.all))
}

// What a cut does to a song, besides leaving verses out.
type Effect = refused_anyway | new_loop | new_reason | fewer_reports | new_close | nothing

fn lines_in(verse: Int, outcome: CommandResult) -> List<Str> {
  outcome.stdout.lines().filter(line => line.starts_with("verse {verse} "))
}

// Runs a made-up song with some of its verses, and compares it with the model and the whole song.
fn compare_shortened(seed: u64, has_passages: Bool) -> Effect {
  sample = model.compose(seed, has_passages)
  source = model.lay_out(sample.tokens(seed), seed).source
  whole = run_command("--cues", input: source)
  expect run_command("--cues --verses last,1-last", input: source) == whole

  (short, list) = sample.shortened(seed)
  outcome = run_command("--verses '{list}'", input: source)
  if whole.exit_code == 2 {
    expect outcome == whole
    return :refused_anyway
  }

  stdout = short.listing() else {
    verse = short.first_endless_verse() else panic("the song never ends")
    expect outcome.exit_code == 2 and outcome.stdout == ""
    expect outcome.stderr.contains("error: endless loop")
    expect outcome.stderr.ends_with(") in verse {verse}\n")
    return :new_loop
  }

  var stderr = ""
  for report in whole.stderr.lines() {
    name = report.words().list()[2]  // A report's third word is the name of its bar.
    if short.sings(name) { continue }
    if short.skips_in_coda(name) {
      stderr.add("{report.cut_last(':').0}: it is in an ending that is never taken\n")
    } else {
      stderr.add("{report}\n")
    }
  }

  expect outcome == CommandResult { exit_code: if stderr == "" { 0 } else { 1 }, stdout, stderr }

  cued = run_command("--cues --verses '{list}'", input: source)
  highest = short.chosen[short.chosen.size - 1]
  earlier = short.chosen[..short.chosen.size - 1].flat_map(verse => lines_in(verse, whole))
  expect cued.stdout.lines() == earlier + lines_in(highest, cued)

  // Each of the two songs has to be within the limit by itself.
  steps =
    max(sample.verses + whole.stdout.lines().size, short.chosen.size + cued.stdout.lines().size)
  expect run_command("--verses '{list}' --max-steps {steps}", input: source) == outcome
  expect run_command("--verses '{list}' --max-steps {steps - 1}", input: source).exit_code == 2

  if stderr.lines().any(report => not whole.stderr.lines().has(report)) { return :new_reason }
  if stderr != whole.stderr { return :fewer_reports }
  if lines_in(highest, cued) == lines_in(highest, whole) { :nothing } else { :new_close }
}

test "any song is shortened as the model shortens it" (seed: u64) with scenarios {
  with_tool(() => {
    for has_passages in [false, true] { _ = compare_shortened(seed, has_passages) }
  })
}

test "a fixed set of shortened songs matches the model, and has varied outcomes" with scenarios {
  set_time_limit(120s)
  with_tool(() => {
    var effects = List<Effect>()
    for seed in 0..1000 { effects.push(compare_shortened(u64(seed), seed % 8 > 0)) }

    // Only about one made-up song in 20,000 has a new loop, so that has an example of its own.
    for effect in [Effect.refused_anyway, :fewer_reports, :new_close, :nothing] {
      expect effects.count(found => found == effect) >= 5
    }

    expect effects.has(:new_reason)  // About one song in 300 has one.
  })
}
