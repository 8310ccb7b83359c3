// Splits a song's source into tokens. No token goes past the end of its line.
part slips

import scan { Scanner }
import unicode
import ./numbers { BadNumber, VerseRange, is_number, to_count }
import ./song { Count, Exit, NumberRange, Place, mistake }

pub type Symbol =
  | name(Text)                       // A1
  | words(Text)                      // "la la"
  | verses(Count)                    // (verses 3)
  | repeat_start                     // |:
  | repeat_end                       // :|
  | times(Count)                     // x3
  | ending_start(List<NumberRange>)  // [1, 3-5.
  | ending_end                       // ]
  | passage_start(List<VerseRange>)  // {1, 3-last.
  | passage_end                      // }
  | always                           // (always)
  | segno(number: Count)             // (segno 2)
  | jump(JumpWords)                  // (D.S. 2 al coda with repeats)
  | exit(Exit)                       // (to coda) or (fine)
  | coda                             // (coda)

// A jump with no `segno` goes to the beginning.
pub data JumpWords { segno: Count?, until: Exit?, with_repeats: Bool }

// `end` is the place just past the token.
pub data Token { symbol: Symbol, place: Place, end: Place }

// A line ends with LF, CR LF or CR, and a byte order mark takes up no column.
fn lines_of(source: Str) -> List<Str> { source.lines().flat_map(line => line.split('\r').list()) }

// The place of whatever comes next after this much of a source.
pub fn place_after(start: Str) -> Place {
  // The space stands for it, so that it has a line even at the start of one.
  marked = "{start} "
  lines = lines_of(marked)
  Place { line: lines.size, column: lines[lines.size - 1].char_count() }
}

// Hands over each token, with the one before it. That's done before the next is read, so that
// mistakes are met in written order.
pub fn each_token<E>(source: Str, handle: fn(Token, Token?) fails E) {
  var previous: Token? = none
  for index, line in lines_of(source) {
    var input = scan.new(line), place = Place { line: index + 1, column: 1 }
    while not input.is_at_end() {
      decreases input.rest.size

      start = input.offset()
      found = read_symbol(edit input, place) catch BadNumber(bad) { fail bad.at(place) }
      end = Place { ..place, column: place.column + input.text_since(start).char_count() }
      if take found is some(symbol) {
        token = Token { symbol, place, end }
        expect_no_slip_after(previous, token, line[start..])
        handle(token, previous)
        previous = token
      }

      place = end
    }
  }
}

// Returns none after spaces, a comment or a plain barline, which mean nothing.
fn read_symbol(edit input: Scanner, place: Place) -> Symbol? {
  claim if succeeds { input.rest.size < old input.rest.size }

  if not input.eat_chars_while(c => c.is_space()).is_empty() { return none }
  if input.eat("#") {
    skip_comment(edit input, place)
    return none
  }

  if input.eat("|:") { return :repeat_start }
  if input.eat(":|") { return :repeat_end }
  if input.eat("|") { return none }
  if input.eat("\"") { return :words(read_words(edit input, place)) }
  if input.eat("[") {
    return :ending_start(numbers.read_passes(read_heading(edit input, :passes, place)))
  }

  if input.eat("]") { return :ending_end }
  if input.eat("\{") {
    return :passage_start(numbers.read_verses(read_heading(edit input, :verses, place)))
  }

  if input.eat("}") { return :passage_end }
  if input.eat("(") { return read_direction(edit input, place) }

  read_word(edit input, place)
}

fn read_word(edit input: Scanner, place: Place) -> Symbol {
  name = input.eat_chars_while(is_in_name)
  if name.is_empty() {
    stray = input.peek() else panic("the line hasn't ended")
    fail mistake(place, "unexpected character {describe(stray)}")
  }

  if name.strip_prefix("x") is some(digits) and is_number(digits) {
    return :times(to_count(digits))
  }

  expect_no_bare_direction(name, place)
  :name(name)
}

fn read_words(edit input: Scanner, place: Place) -> Text {
  var words = ""
  while not input.eat("\"") {
    is_escaped = input.eat("\\")
    c = input.next() else fail mistake(place, "these words have no closing quote on their line")
    if is_escaped and c is not '"' | '\\' {
      fail mistake(place, "in words, a backslash can only come before a quote or a backslash")
    }

    if c.is_unsafe_to_print() { fail mistake(place, "words can't contain {describe(c)}") }
    words.push_char(c)
  }

  words
}

// The list that an ending or a passage begins with. The columns are for messages.
table Heading | owner: Str  | bracket: Str | sample_list: Str | sample_range: Str {
  passes      | "an ending" | "["          | "1, 3-5"         | "2-4"
  verses      | "a passage" | `{`          | "1, 3-last"      | "2-last"
}

const in_passes = ascii_set("0123456789,- \t")
const in_verses = ascii_set("0123456789,- \tlastLAST")

// Returns the list as it's written. Its dot tells it from the first bar, whose name may be a
// number.
fn read_heading(edit input: Scanner, heading: Heading, place: Place) -> Str {
  list = input.eat_while(if heading is :passes { in_passes } else { in_verses })
  if not input.eat(".") {
    examples = "{heading.bracket}1. or {heading.bracket}{heading.sample_list}."
    fail mistake(
      place,
      "{heading.owner} begins with its {heading.name} and a dot, as in {examples}",
    )
  }

  expect_list_to_end(heading, input.rest, place)
  list
}

// Capitals, dots and commas make no difference in a direction.
fn read_direction(edit input: Scanner, place: Place) -> Symbol {
  written = input.eat_until(')')
  if not input.eat(")") { fail mistake(place, "this ( has no ) on its line") }

  plain = written.lower_ascii().replace(".", " ").replace(",", " ")
  to_direction(unicode.words(plain)) else fail mistake(place, "unknown direction ({written})")
}

fn to_direction(words: [Str]) -> Symbol? {
  match words {
    ["verses", digits] => :verses(to_count(digits))
    ["always"] => :always
    ["coda"] => :coda
    ["to", "coda"] => :exit(:coda)
    ["fine"] => :exit(:fine)
    ["segno"] => :segno(1)
    ["segno", digits] => :segno(to_count(digits))
    ["d", "c", ..] => to_jump(none, words[2..])
    ["d", "s", digits, ..] if is_number(digits) => to_jump(to_count(digits), words[3..])
    ["d", "s", ..] => to_jump(1, words[2..])
    else => none
  }
}

fn to_jump(segno: Count?, words: [Str]) -> Symbol? {
  until = if words is ["al", exit, ..] { Exit.from_name(exit) } else { none }
  rest = if until is none { words } else { words[2..] }
  match rest {
    [] => :jump(JumpWords { segno, until, with_repeats: false })
    ["with", "repeats"] => :jump(JumpWords { segno, until, with_repeats: true })
    else => none
  }
}

fn is_in_name(c: Char) -> Bool {
  unicode.is_letter(c)
    or unicode.is_digit(c)
    or c is '_' | '-' | '.' | '\'' | '#'
    or unicode.category(c).label.starts_with("M")  // An accent or a vowel sign.
}

fn describe(c: Char) -> Text {
  if unicode.is_printable(c) { "'{c}'" } else { "U+{Int(c).hex(4).upper_ascii()}" }
}
