// A song as it's written, and the mistakes that it can have.

// Both count from 1, and the column counts characters.
pub data Place { line: Int, column: Int }

// A reason to refuse a song.
pub data Mistake { place: Place, message: Text }

pub fn mistake(place: Place, take message: Text) -> Mistake { Mistake { place, message } }

pub type Count = Int where it >= 1

// `words` is empty, has one text that every verse shares, or has one for each verse.
pub data Bar { name: Text, place: Place, words: List<Text> = [] }

pub fn Bar.words_in(self, verse: Count) -> Str {
  match @words {
    [] => ""
    [shared] => shared
    else => @words[verse - 1]
  }
}

// The passage from position `start` up to its closing sign at position `end`. One that
// `is_always` taken is repeated even after a jump.
pub data Repeat { start: Size, end: Size, passes: Count, is_always: Bool }

pub data PassRange { first: Count, last: Count }

// The `size` items after this one are only sung on these passes. Here and below, a `repeat` is an
// index into the song's repeats.
pub data Ending { repeat: Size, passes: List<PassRange>, size: Size }

pub fn Ending.is_for(self, pass: Count) -> Bool {
  @passes.any(range => range.first <= pass <= range.last)
}

pub type Item = bar(Bar) | ending(Ending) | repeat_end(repeat: Size)

// Singers who reach position `at` go back to `target`. A jump is never inside a repeat.
pub data Jump { place: Place, at: Size, target: Size, with_repeats: Bool }

// A position is an index into `items`.
pub data Song { verses: Count, items: List<Item>, repeats: List<Repeat>, jumps: List<Jump> }

pub fn Song.bar_at(self, at: Size) -> read Bar {
  :bar(bar) = @items[at] else panic("only a bar's position is looked up")
  bar
}
