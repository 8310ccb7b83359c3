// The unfold command. Only this module and the listing read or print anything.
import cli
import io
import system
import ./listing
import ./parser { BadChoice }
import ./route { Performance, TooLong, Unfolded }
import ./song { Count, Mistake, Place, mistake }
import ./tokens
import ./unsung

const exit_unsung_bars: u8 = 1
const exit_refused: u8 = 2
const exit_output_lost: u8 = 3

// Prints a song's bars in sung order, and reports any that are never sung. With no FILE, or with -,
// it reads standard input.
data Options {
  file: cli.FileOrDash?,
  cues: Bool,  // also print each repeat, ending, jump, exit and skip as it's taken
  verses: Text?,  // sing only these verses, as in 1,3-last
  max_steps: Count = 1_000_000,  // refuse a song as endless if it takes more steps than this
}

Options is cli.Cli { file as "FILE", verses as "--verses LIST" }

fn read_source(file: cli.File?) -> Text {
  bytes = io.reader_or_stdin(file?.path()).read_all()
  if bytes.utf8() is some(text) { return text }

  var first_bad = 0
  while bytes.decode_char(first_bad) is some((_, size)) { first_bad += size }

  place = tokens.place_after(bytes[..first_bad].utf8_lossy())
  fail mistake(place, "the song isn't UTF-8 text")
}

fn source_name(file: cli.File?) -> Str { file?.text() else "<stdin>" }

// A message may quote the song or its file's name, and print_error alone lets color codes through.
fn print_message(message: Str) { io.print_error("{system.unquoted_line(message)}") }

fn print_at(file: cli.File?, place: Place, message: Str) {
  print_message("{source_name(file)}:{place.line}:{place.column}: {message}")
}

// Returns the exit code.
fn report_unsung(file: cli.File?, performance: Performance) -> u8 {
  // Each unsung bar is reported once, in written order, at its own place.
  claim print_at.calls.size == unsung.find(performance).size
  claim before print_at(_, place, _) {
    unsung.find(performance).get(print_at.calls.size) is some(at)
      and performance.whole.song.items.get(at) is some(:bar(bar))
      and place == bar.place
  }

  // No report says that singers don't go to the coda when they do in the song that's printed.
  claim if performance.printed().route.coda is not none {
    every unsung.reason returned given { given is not :coda_not_entered | :coda_too_early }
  }

  claim result == if print_at.calls.size == 0 { 0 } else { 1 }

  missed = unsung.find(performance)
  reach = unsung.Reach(performance.whole)
  for at in missed {
    bar = performance.whole.song.bar_at(at)
    reason = unsung.reason(performance, reach, at)
    print_at(file, bar.place, "bar {bar.name} is never sung: {reason.explanation}")
  }

  if missed.is_empty() { 0 } else { exit_unsung_bars }
}

fn perform(options: Options, file: cli.File?, source: Str) -> u8 {
  // A song that's refused prints no bars, and any other prints its route and nothing else.
  claim if fails { io.printed() == [] }
  claim if options.verses is none
      and parser.parse(source) returns parsed
      and route.unfold(parsed, options.max_steps) returns sung {
    succeeds and io.printed() == listing.text(parsed, sung, options.cues)
  }

  // With --verses, that's the shortened song's route, and both songs have to be accepted.
  claim if options.verses is some(list)
      and parser.parse(source) returns parsed
      and parser.parse_choice(list, parsed.verses) returns chosen
      and route.unfold(parsed, options.max_steps) returns _
      and route.shorten(parsed, chosen, options.max_steps) returns short {
    succeeds and io.printed() == listing.text(short.song, short.route, options.cues)
  }

  claim if succeeds {
    parser.parse(source) returns parsed
      and route.unfold(parsed, options.max_steps) returns _
      and if options.verses is some(list) {
        route.shorten(parsed, parser.parse_choice(list, parsed.verses), options.max_steps) returns _
      }
  }

  // Unless that output is lost, the bars off those routes are reported, and decide the exit code.
  claim before report_unsung(_, performance) {
    parsed = parser.parse(source)
    performance.whole.song == parsed
      and performance.whole.route == route.unfold(parsed, options.max_steps)
      and match options.verses {
        some(list) => performance.shortened
          == route.shorten(parsed, parser.parse_choice(list, parsed.verses), options.max_steps)
        none => performance.shortened is none
      }
  }

  claim report_unsung.calls.size <= 1
  claim if succeeds {
    (Stdout.flush returned :done and last report_unsung returned code and result == code)
      or (Stdout.flush returned :failed(_) and result == 3)
  }

  parsed = parser.parse(source)
  chosen = options.verses.map(list => parser.parse_choice(list, parsed.verses))

  // Cutting verses hides no fault of the whole song, so its route is always worked out.
  whole = Unfolded(parsed, options.max_steps)
  shortened = chosen.map(verses => route.shorten(whole.song, verses, options.max_steps))
  performance = Performance { whole, shortened }
  listing.print(performance.printed(), options.cues)

  if Stdout.flush() is :failed(reason) {
    e = io.Error { path: "standard output", reason }
    return io.report(exit_output_lost, "unfold: the output is incomplete: {e}")
  }

  report_unsung(file, performance)
}

fn run(options: Options, file: cli.File?) -> u8 {
  source = read_source(file) catch io.Error(e) { return io.report(exit_refused, "unfold: {e}") }
  perform(options, file, source)
}

fn main() -> u8 {
  options = cli.read<Options>("unfold") catch e { return cli.report(e) }
  file = options.file?.file()
  run(options, file) catch e {
    match e {
      Mistake(found) => print_at(file, found.place, "error: {found.message}")
      BadChoice(found) => print_message("unfold: --verses: {found.message}")
      TooLong(_) => {
        reason = "the song takes more than {options.max_steps.with_commas()} steps"
        print_message(
          "{source_name(file)}: error: {reason}, so it counts as endless (see --max-steps)"
        )
      }
    }

    exit_refused
  }
}
