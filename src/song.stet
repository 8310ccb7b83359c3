// A song as it's written, and the mistakes that it can have.

// Both count from 1, and the column counts characters.
pub data Place { line: Int, column: Int }

// A reason to refuse a song.
pub data Mistake { place: Place, message: Text }

pub fn mistake(place: Place, take message: Text) -> Mistake { Mistake { place, message } }

pub type Count = Int where it >= 1

// `words` is empty, has one text that every verse shares, or has one for each verse.
pub data Bar { name: Text, place: Place, words: List<Text> = [] }

pub fn Bar.words_in(self, verse: Count) -> Str {
  match @words {
    [] => ""
    [shared] => shared
    else => @words[verse - 1]
  }
}

// The passage from position `start` up to its closing sign at position `end`. One that
// `is_always` taken is repeated even after a jump.
pub data Repeat { start: Size, end: Size, passes: Count, is_always: Bool }

pub data PassRange { first: Count, last: Count }

// The `size` items after this one are only sung on these passes. Here and below, a `repeat` is an
// index into the song's repeats.
pub data Ending { repeat: Size, passes: List<PassRange>, size: Size }

pub fn Ending.is_for(self, pass: Count) -> Bool {
  @passes.any(range => range.first <= pass <= range.last)
}

// A mark at which singers may leave after a jump: for the coda, or to end the verse.
pub table Exit | mark: Str {
  coda         | "(to coda)"
  fine         | "(fine)"
}

pub type Item = bar(Bar) | ending(Ending) | exit(Exit) | repeat_end(repeat: Size)

// Singers who reach position `at` go back to `target`. A jump is never inside a repeat. With
// `until`, as in "al coda", they leave at that exit. Without it, they sing on past the jump.
pub data Jump { place: Place, at: Size, target: Size, until: Exit?, with_repeats: Bool }

// A position is an index into `items`. The coda is the items from `coda_at` on, which may be none.
pub data Song {
  verses: Count,
  items: List<Item>,
  repeats: List<Repeat>,
  jumps: List<Jump>,
  coda_at: Size,
} where coda_at <= items.size, every jump in jumps { jump.at <= coda_at }

pub fn Song.bar_at(self, at: Size) -> read Bar {
  :bar(bar) = @items[at] else panic("only a bar's position is looked up")
  bar
}
