// A song as it's written, and the mistakes that it can have.

// Both count from 1, and the column counts characters.
pub data Place { line: Int, column: Int }

// A reason to refuse a song.
pub data Mistake { place: Place, message: Text }

pub fn mistake(place: Place, take message: Text) -> Mistake { Mistake { place, message } }

pub type Count = Int where it >= 1

// `words` is empty, has one text that every verse shares, or has one for each verse.
pub data Bar { name: Text, place: Place, words: List<Text> = [] }

pub fn Bar.words_in(self, verse: Count) -> Str {
  match @words {
    [] => ""
    [shared] => shared
    else => @words[verse - 1]
  }
}

pub type Item = bar(Bar)

// A position is an index into `items`.
pub data Song { verses: Count, items: List<Item> }
