// Splits a song's source into tokens. No token goes past the end of its line.
import scan { Scanner }
import unicode
import ./song { Place, mistake }

pub type Symbol = name(Text)

pub data Token { symbol: Symbol, place: Place }

pub fn tokenize(source: Str) -> List<Token> {
  var tokens = List<Token>()
  for index, line in source.lines() {
    var input = scan.new(line), column = 1
    while not input.is_at_end() {
      start = input.offset()
      place = Place { line: index + 1, column }
      if read_symbol(edit input, place) is some(symbol) { tokens.push(Token { symbol, place }) }
      column += input.text_since(start).char_count()
    }
  }

  tokens
}

// Returns none after spaces, a comment or a plain barline, which mean nothing.
fn read_symbol(edit input: Scanner, place: Place) -> Symbol? {
  if not input.eat_chars_while(c => c.is_space()).is_empty() { return none }
  if input.eat("#") {
    // In a file whose lines end with CR alone, a comment mustn't swallow the rest of the song.
    _ = input.eat_until('\r')
    return none
  }

  if input.eat("|") { return none }

  name = input.eat_chars_while(is_in_name)
  if name.is_empty() {
    stray = input.peek() else panic("the line hasn't ended")
    fail mistake(place, "unexpected character {describe(stray)}")
  }

  :name(name)
}

fn is_in_name(c: Char) -> Bool {
  unicode.is_letter(c)
    or unicode.is_digit(c)
    or c is '_' | '-' | '.' | '\'' | '#'
    or unicode.category(c).label.starts_with("M")  // An accent or a vowel sign.
}

fn describe(c: Char) -> Text {
  if unicode.is_printable(c) { "'{c}'" } else { "U+{Int(c).hex(4).upper_ascii()}" }
}
