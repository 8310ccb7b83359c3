// Reads numbers, and lists of them such as 1, 3-last. An ending, a passage and --verses each have
// such a list.
import ./song { Count, Mistake, NumberRange, Place, mistake }
import ./verse_set { VerseSet }

// A reason to refuse a number or a list. It has no place, since the list may not be in the song.
pub data BadNumber { message: Text }

pub fn BadNumber.at(self, place: Place) -> Mistake { mistake(place, @message) }

pub type Verse = number(Count) | last

// A verse that's listed by itself has no `to`. Until it's known which verse is the last, this may
// still run backward.
pub data VerseRange { from: Verse, to: Verse? }

pub fn is_number(text: Str) -> Bool { not text.is_empty() and text.bytes.all(b => b.is_digit()) }

pub fn is_last(word: Str) -> Bool { word.equals_no_case_ascii("last") }

pub fn to_count(digits: Str) -> Count {
  if not is_number(digits) {
    fail BadNumber { message: "expected a number, but found '{digits}'" }
  }

  number = digits.parse_digits(10) else fail BadNumber { message: "{digits} is too large" }
  Count.of(number) else fail BadNumber { message: "verses and passes are counted from 1" }
}

const blanks = ascii_set(" \t")

// Calls `read_part` with what's before each part's dash, and what's after it if it has one.
fn read_list<T>(list: Str, read_part: fn(Str, Str?) -> T fails BadNumber) -> List<T> {
  list.split(',').map(part => {
    (from, to) = part.cut('-')
    read_part(from.trim_chars(blanks), to?.trim_chars(blanks))
  })
}

fn rising_range(noun: Str, first: Count, last: Count) -> NumberRange {
  if last < first {
    fail BadNumber { message: "the {noun} {first}-{last} run backward" }
  }

  NumberRange { first, last }
}

pub fn read_passes(list: Str) -> List<NumberRange> {
  read_list(list, (from, to) => rising_range("passes", to_count(from), to_count(to else from)))
}

pub fn read_verses(list: Str) -> List<VerseRange> {
  read_list(list, (from, to) => VerseRange { from: to_verse(from), to: to.map(to_verse) })
}

fn to_verse(word: Str) -> Verse {
  if is_last(word) { :last } else { :number(to_count(word)) }
}

// The verses that these ranges name, in a song that has this many.
pub fn to_verse_set(ranges: [VerseRange], verses: Count) -> VerseSet {
  VerseSet(ranges.map(range => {
    first = number_of(range.from, verses)
    rising_range("verses", first, number_of(range.to else range.from, verses))
  }))
}

fn number_of(verse: Verse, verses: Count) -> Count {
  :number(number) = verse else return verses
  if number > verses {
    fail BadNumber { message: "there is no verse {number}: the song has {verses}" }
  }

  number
}
