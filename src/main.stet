// The unfold command. This is the only module that reads or prints anything.
import cli
import io
import scan
import ./listing
import ./parser
import ./route { TooLong }
import ./song { Count, Mistake, Place, mistake }
import ./unsung

const exit_unsung_bars: u8 = 1
const exit_refused: u8 = 2
const exit_output_lost: u8 = 3

// Prints a song's bars in sung order, and reports any that are never sung. With no FILE, or with -,
// it reads standard input.
data Options {
  file: cli.FileOrDash?,
  cues: Bool,                    // also print each repeat, ending, jump and exit as it's taken
  max_steps: Count = 1_000_000,  // refuse a song as endless if it takes more steps than this
}

Options is cli.Cli { file as "FILE" }

fn read_source(file: cli.File?) -> Text {
  bytes = io.reader_or_stdin(file?.path()).read_all()
  if bytes.utf8() is some(text) { return text }

  readable = bytes.utf8_lossy()
  first_bad = readable.find_bytes("\u{fffd}") else panic("a byte was replaced")
  position = scan.position(readable, first_bad)
  fail mistake(Place { line: position.line, column: position.column }, "the song isn't UTF-8 text")
}

fn source_name(file: cli.File?) -> Str { file?.text() else "<stdin>" }

fn print_at(file: cli.File?, place: Place, message: Str) {
  io.print_error("{source_name(file)}:{place.line}:{place.column}: {message}")
}

fn run(options: Options, file: cli.File?) -> u8 {
  source = read_source(file) catch io.Error(e) { return io.report(exit_refused, "unfold: {e}") }
  parsed = parser.parse(source)
  sung = route.unfold(parsed, options.max_steps)

  listing.print(parsed, sung, options.cues)
  if Stdout.flush() is :failed(reason) {
    e = io.Error { path: "standard output", reason }
    return io.report(exit_output_lost, "unfold: the output is incomplete: {e}")
  }

  missed = unsung.find(parsed, sung)
  for at in missed {
    bar = parsed.bar_at(at)
    reason = unsung.reason(parsed, sung, at)
    print_at(file, bar.place, "bar {bar.name} is never sung: {reason.explanation}")
  }

  if missed.is_empty() { 0 } else { exit_unsung_bars }
}

fn main() -> u8 {
  options = cli.read<Options>("unfold") catch e { return cli.report(e) }
  file = options.file?.file()
  run(options, file) catch e {
    match e {
      Mistake(found) => print_at(file, found.place, "error: {found.message}")
      TooLong(_) => {
        reason = "the song takes more than {options.max_steps.with_commas()} steps"
        io.print_error(
          "{source_name(file)}: error: {reason}, so it counts as endless (see --max-steps)"
        )
      }
    }

    exit_refused
  }
}
