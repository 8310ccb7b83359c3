// Refuses slips: text that could be read, but would give an order that its writer didn't mean.
part of tokens

// Checks a token against the one before it. `rest` is the line from the token's start on.
fn expect_no_slip_after(previous: Token?, token: Token, rest: Str) {
  before = previous else return
  match before.symbol {
    :words(_) => expect_no_quotation(before, token)
    :repeat_end => expect_no_stray_count(before, token, rest)
    else => {}
  }
}

fn Token.touches(self, before: Token) -> Bool { @place == before.end }

fn Token.shares_line_with(self, other: Token) -> Bool { @place.line == other.place.line }

// A quotation within words ends them at its first quote, and the quoted word mustn't become a bar.
fn expect_no_quotation(words: Token, token: Token) {
  if token.symbol is :name(name) and token.touches(words) {
    advice = `write \" for a quote within words, or put a space before the bar`
    fail mistake(token.place, "{name} touches the quote before it: {advice}")
  }
}

// After a :|, a count and a bar mustn't be taken for each other. A count has to be on the same
// line, and a bar on that line can't look like one.
fn expect_no_stray_count(repeat_end: Token, token: Token, rest: Str) {
  place = token.place
  match token.symbol {
    :times(count) if not token.shares_line_with(repeat_end) => {
      advice = "move it there, or give the bar another name"
      fail mistake(place, "x{count} has to come right after :| on the same line: {advice}")
    }
    :name(name) if token.shares_line_with(repeat_end) => {
      problem = "looks like a count: write one as in :|x3"
      if is_like_count(rest) {
        fail mistake(place, "{name} {problem}, or put the bar on a new line")
      }

      if token.touches(repeat_end) and is_at_digit(scan.new(name)) {
        fail mistake(place, "{name} {problem}, or put a space before the bar")
      }
    }
    else => {}
  }
}

// Says whether the text begins with a count in another spelling, such as X3, x3., x 3 or 3x.
fn is_like_count(text: Str) -> Bool {
  var ahead = scan.new(text)
  has_number_first = not ahead.eat_chars_while(c => c.is_digit()).is_empty()
  skip_spaces(edit ahead)
  if not (ahead.eat("x") or ahead.eat("X")) { return false }
  if has_number_first {
    (before_comment, _) = ahead.eat_chars_while(is_in_name).cut('#')
    return before_comment is "" | "."
  }

  skip_spaces(edit ahead)
  is_at_digit(ahead)
}

// Printed music has a dot after each pass, as in 2.3. or 2. - 4., but here the first dot ends the
// list. What was meant as more of it mustn't become a bar.
fn expect_list_to_end(heading: Heading, after_dot: Str, place: Place) {
  var ahead = scan.new(after_dot)
  is_spaced = not ahead.eat_chars_while(c => c.is_space()).is_empty()
  has_dash = not ahead.eat_chars_while(c => c == '-' or c.is_space()).is_empty()
  word = ahead.eat_chars_while(c => is_in_name(c) and c != '.')
  has_second_dot = heading.is_like_list(word) and ahead.eat(".")

  // After a space, a name such as 8.a or 1.2 is still a bar.
  rest_of_name = ahead.eat_chars_while(is_in_name)
  is_bar = is_spaced and not rest_of_name.is_empty() and not rest_of_name.ends_with(".")

  // The order decides the message: 2.-4. has both slips, and is refused for its second dot.
  if has_second_dot and not is_bar {
    examples = "{heading.bracket}1, 2. or {heading.bracket}1-3."
    fail mistake(place, "{heading.owner}'s {heading.name} take just one dot, as in {examples}")
  }

  if has_dash {
    advice = "write it as in {heading.bracket}{heading.sample_range}. or put a | before the bar"
    fail mistake(place, "a range's dot comes last: {advice}")
  }
}

fn Heading.is_like_list(self, word: Str) -> Bool {
  not word.is_empty() and word.split('-').all(part => {
    part.is_empty() or is_number(part) or (self is :verses and numbers.is_last(part))
  })
}

// A direction that lost its parentheses mustn't quietly become a bar.
fn expect_no_bare_direction(name: Str, place: Place) {
  if is_like_direction(name) {
    fail mistake(place, "{name} can't name a bar, and a direction goes in parentheses")
  }
}

fn is_like_direction(name: Str) -> Bool {
  lower = name.lower_ascii()
  lower.replace(".", "")[..] is "dc" | "ds" | "segno" | "always" | "coda" | "fine"
    or lower.starts_with("d.c.")
    or lower.starts_with("d.s.")
}

// Some editors show these characters as a new line, whose bars mustn't be lost in the comment.
fn skip_comment(edit input: Scanner, place: Place) {
  comment =
    input.eat_chars_while(c => c is not '\u{b}' | '\u{c}' | '\u{85}' | '\u{2028}' | '\u{2029}')
  if input.peek() is some(c) {
    at = Place { ..place, column: place.column + 1 + comment.char_count() }
    advice = "replace it with a plain line break or a space"
    fail mistake(at, "{describe(c)} looks like a new line, but ends no comment: {advice}")
  }
}

// The digit may be in any script.
fn is_at_digit(input: Scanner) -> Bool { input.peek() is some(c) and unicode.is_digit(c) }

fn skip_spaces(edit input: Scanner) { _ = input.eat_chars_while(c => c.is_space()) }
