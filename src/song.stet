// A song as it's written, and the mistakes that it can have.

// Both count from 1, and the column counts characters.
pub data Place { line: Int, column: Int }

// A reason to refuse a song.
pub data Mistake { place: Place, message: Text }

pub fn mistake(place: Place, take message: Text) -> Mistake { Mistake { place, message } }

pub data Bar { name: Text, place: Place }

pub type Item = bar(Bar)

// A position is an index into `items`.
pub data Song { items: List<Item> }
