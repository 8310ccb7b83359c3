// The unfold command. This is the only module that reads or prints anything.
import cli
import io
import ./listing
import ./parser
import ./song { Mistake, Place }

const exit_refused: u8 = 2
const exit_output_lost: u8 = 3

// Prints a song's bars in sung order. With no FILE, or with -, it reads standard input.
data Options { file: cli.FileOrDash? }

Options is cli.Cli { file as "FILE" }

fn read_source(file: cli.File?) -> Text {
  bytes = io.reader_or_stdin(file?.path()).read_all()
  bytes.into_text()
    else fail Mistake { place: Place { line: 1, column: 1 }, message: "the song isn't UTF-8 text" }
}

fn print_at(file: cli.File?, place: Place, message: Str) {
  io.print_error("{file?.text() else "<stdin>"}:{place.line}:{place.column}: {message}")
}

fn run(file: cli.File?) -> u8 {
  source = read_source(file) catch io.Error(e) { return io.report(exit_refused, "unfold: {e}") }
  parsed = parser.parse(source)

  io.with_stdout(add => listing.each_line(parsed, line => add("{line}\n"))) catch e {
    return io.report(exit_output_lost, "unfold: the output is incomplete: {e}")
  }

  0
}

fn main() -> u8 {
  options = cli.read<Options>("unfold") catch e { return cli.report(e) }
  file = options.file?.file()
  run(file) catch Mistake(e) {
    print_at(file, e.place, "error: {e.message}")
    exit_refused
  }
}
