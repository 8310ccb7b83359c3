import ./song { Mistake }

// Returns the source's mistake, as "line:column: message".
fn refusal(source: Str) -> Text {
  _ = parse(source) catch Mistake(e) { return "{e.place.line}:{e.place.column}: {e.message}" }
  "accepted"
}

fn bars(source: Str) -> List<Bar> {
  parse(source).items.filter_map(item => if item is :bar(bar) { bar } else { none })
}

test "spaces, barlines and comments separate bars" {
  expect bars("A | F#  12a||\n# not a bar\r\nB' # nor this\rcafe\u{301}").map(bar => bar.name)
    == ["A", "F#", "12a", "B'", "cafe\u{301}"]
}

test "a bar's column counts characters" {
  expect bars("\u{feff}été B\n\n\tC").map(bar => (bar.place.line, bar.place.column))
    == [(1, 1), (1, 5), (3, 2)]
}

test "mistakes in bars" {
  expect refusal("# nothing") == "1:1: the song has no bars"
  expect refusal("A B\n A") == "2:2: there is already a bar named A, on line 1"
  expect refusal("A “la”") == "1:3: unexpected character '“'"
  expect refusal("A\u{1b}") == "1:2: unexpected character U+001B"
}
