// A song as it's written, and the mistakes that it can have.
import ./verse_set { VerseSet }

// Both count from 1, and the column counts characters.
pub data Place { line: Int, column: Int }

// A reason to refuse a song.
pub data Mistake { place: Place, message: Text }

pub fn mistake(place: Place, take message: Text) -> Mistake { Mistake { place, message } }

pub type Count = Int where it >= 1

// `words` is empty, has one text that every verse shares, or has one for each verse. For a bar in a
// passage, those are the passage's verses.
pub data Bar { name: Text, place: Place, words: List<Text> = [] }

// The words for the `nth` of the bar's verses, counting from 1.
pub fn Bar.words_in(self, nth: Int) -> Str {
  match @words {
    [] => ""
    [shared] => shared
    else => @words[nth - 1]
  }
}

// The music from position `start` up to its closing sign at position `end`. One that
// `is_always` taken is repeated even after a jump.
pub data Repeat { start: Size, end: Size, passes: Count, is_always: Bool }

// A range of passes or of verses, with both its ends.
pub data NumberRange { first: Count, last: Count }

// The `size` items after this one are only sung on these passes. Here and below, a `repeat` is an
// index into the song's repeats.
pub data Ending { repeat: Size, passes: List<NumberRange>, size: Size }

pub fn Ending.is_for(self, pass: Count) -> Bool {
  @passes.any(range => range.first <= pass <= range.last)
}

// A mark at which singers may leave after a jump: for the coda, or to end the verse.
pub table Exit | mark: Str {
  coda         | "(to coda)"
  fine         | "(fine)"
}

// Only these verses sing what's between the braces at positions `start` and `end`. But if it
// `lists_last` by itself, and not just in a range, so does a verse that stands in for the last.
pub data Passage { place: Place, start: Size, end: Size, verses: VerseSet, lists_last: Bool }

// A `passage` is an index into the song's passages. Its closing brace takes up a position, which
// tells a jump that's last in the passage from one that comes just after it.
pub type Item =
  | bar(Bar)
  | ending(Ending)
  | exit(Exit)
  | repeat_end(repeat: Size)
  | passage_start(passage: Size)
  | passage_end

// Singers who reach position `at` go back to `target`. A jump is never inside a repeat. With
// `until`, as in "al coda", they leave at that exit. Without it, they sing on past the jump.
pub data Jump { place: Place, at: Size, target: Size, until: Exit?, with_repeats: Bool }

// A position is an index into `items`. The coda is the items from `coda_at` on, which may be none.
pub type Song {
  pub readonly verses: Count,
  pub readonly chosen: VerseSet,  // The verses to sing, which is all of them until it's shortened.
  pub readonly last_sung: Count,  // The highest of those. It stands in for the last verse.
  pub readonly items: List<Item>,
  pub readonly repeats: List<Repeat>,
  pub readonly jumps: List<Jump>,
  pub readonly passages: List<Passage>,
  pub readonly coda_at: Size,
} where coda_at <= items.size, every jump in jumps { jump.at <= coda_at }
  claim @chosen.highest() == @last_sung and @last_sung <= @verses
  claim signs_match(@items, @repeats)
  claim is_nested(@items, @repeats)
  claim every jump in @jumps { is_outside_endings(@items, jump.target) }
  claim is_outside_endings(@items, @coda_at)
  claim every jump in @jumps {
    jump.target <= jump.at and is_outside_repeats(@repeats, jump.at)
  }
  claim is_outside_repeats(@repeats, @coda_at)
  claim has_no_exit_from(@items, @coda_at)
  claim braces_match(@items, @passages) and are_in_order(@passages)
  claim passages_nest(@items, @repeats, @passages)
  claim every jump in @jumps { is_outside_passages(@passages, jump.target) }
  claim every passage in @passages { passage.end < @coda_at }

pub fn Song.new(
  verses: Count,
  take items: List<Item>,
  take repeats: List<Repeat>,
  take jumps: List<Jump>,
  take passages: List<Passage>,
  coda_at: Size,
) -> Song {
  proved require coda_at <= items.size, every jump in jumps { jump.at <= coda_at }
  proved require signs_match(items, repeats)
  proved require is_nested(items, repeats)
  proved require every jump in jumps { is_outside_endings(items, jump.target) }
  proved require is_outside_endings(items, coda_at)
  proved require every jump in jumps {
    jump.target <= jump.at and is_outside_repeats(repeats, jump.at)
  }

  proved require is_outside_repeats(repeats, coda_at)
  proved require has_no_exit_from(items, coda_at)
  proved require braces_match(items, passages), are_in_order(passages)
  proved require passages_nest(items, repeats, passages)
  proved require every jump in jumps { is_outside_passages(passages, jump.target) }
  proved require every passage in passages { passage.end < coda_at }
  claim result.is_whole()

  chosen = VerseSet([NumberRange { first: 1, last: verses }])
  Song { verses, chosen, last_sung: verses, items, repeats, jumps, passages, coda_at }
}

pub spec fn Song.is_whole(self) -> Bool {
  @last_sung == @verses and every verse in 1..=@verses { @chosen.names(verse) }
}

// This is the same song as `whole`, with these verses chosen.
pub spec fn Song.is_cut_from(self, whole: Song, chosen: VerseSet) -> Bool {
  @chosen == chosen and @has_music_of(whole)
}

pub spec fn Song.has_music_of(self, other: Song) -> Bool {
  @verses == other.verses
    and @items == other.items
    and @repeats == other.repeats
    and @jumps == other.jumps
    and @passages == other.passages
    and @coda_at == other.coda_at
}

pub fn Song.shortened(self, take chosen: VerseSet) -> Song {
  require chosen.highest() is some(highest) and highest <= @verses
  claim result.is_cut_from(self, chosen)

  last_sung = chosen.highest() else panic("a verse is chosen")
  Song { ..self, chosen, last_sung }
}

// There's an ending at position `sign`, and position `at` is inside it.
pub spec fn is_in_ending(items: [Item], sign: Int, at: Int) -> Bool {
  0 <= sign < items.size and items[sign] is :ending(ending) and sign < at <= sign + ending.size
}

pub spec fn is_outside_endings(items: [Item], at: Int) -> Bool {
  every sign in 0..items.size { not is_in_ending(items, sign, at) }
}

// A jump or a coda at a repeat's `start` is written before its opening sign.
pub spec fn is_outside_repeats(repeats: [Repeat], at: Int) -> Bool {
  every repeat in repeats { not repeat.start < at <= repeat.end }
}

pub spec fn has_no_exit_from(items: [Item], from: Size) -> Bool {
  every at in from..items.size { items[at] is not :exit(_) }
}

// Each repeat has one closing sign, and each ending lies within its own repeat.
pub spec fn signs_match(items: [Item], repeats: [Repeat]) -> Bool {
  (every index, repeat in repeats {
    repeat.start <= repeat.end < items.size and items[repeat.end] == :repeat_end(index)
  })
    and every at, item in items {
      match item {
        :repeat_end(index) => index < repeats.size and repeats[index].end == at
        :ending(ending) => ending.repeat < repeats.size
          and repeats[ending.repeat].start <= at
          and at + ending.size < repeats[ending.repeat].end
        else => true
      }
    }
}

// No repeat or ending is partly inside another.
pub spec fn is_nested(items: [Item], repeats: [Repeat]) -> Bool {
  (every outer in repeats {
    every inner in repeats {
      if outer.start <= inner.end < outer.end { outer.start <= inner.start }
    }
  })
    and (every sign in 0..items.size {
      every repeat in repeats {
        is_in_ending(items, sign, repeat.start) == is_in_ending(items, sign, repeat.end)
      }
    })
    and endings_nest(items)
}

pub spec fn endings_nest(items: [Item]) -> Bool {
  every sign in 0..items.size {
    every at, item in items {
      if item is :ending(inner) and is_in_ending(items, sign, at) {
        is_in_ending(items, sign, at + inner.size)
      }
    }
  }
}

pub spec fn is_in_passage(passage: Passage, at: Int) -> Bool { passage.start < at <= passage.end }

pub spec fn is_outside_passages(passages: [Passage], at: Int) -> Bool {
  every passage in passages { not is_in_passage(passage, at) }
}

pub spec fn braces_match(items: [Item], passages: [Passage]) -> Bool {
  has_braces(items, passages) and every at, item in items {
    if item is :passage_start(index) { index < passages.size and passages[index].start == at }
  }
}

pub spec fn has_braces(items: [Item], passages: [Passage]) -> Bool {
  every index, passage in passages {
    passage.start < passage.end < items.size
      and items[passage.start] == :passage_start(index)
      and items[passage.end] is :passage_end
  }
}

pub spec fn are_in_order(passages: [Passage]) -> Bool {
  every j, later in passages {
    later.start < later.end and every i in 0..j { passages[i].end < later.start }
  }
}

// No passage holds only part of a repeat, or is only partly inside an ending.
pub spec fn passages_nest(items: [Item], repeats: [Repeat], passages: [Passage]) -> Bool {
  passages_fit_endings(items, passages) and every passage in passages {
    every repeat in repeats {
      is_in_passage(passage, repeat.start) == is_in_passage(passage, repeat.end)
    }
  }
}

pub spec fn passages_fit_endings(items: [Item], passages: [Passage]) -> Bool {
  every passage in passages {
    every sign in 0..items.size {
      is_in_ending(items, sign, passage.start) == is_in_ending(items, sign, passage.end)
    }
  }
}

pub spec fn names_verse(song: Song, passage: Passage, verse: Count) -> Bool {
  passage.verses.names(verse) or (passage.lists_last and verse == song.last_sung)
}

// The position is in a passage that doesn't name this verse.
pub spec fn is_rubbed_out(song: Song, verse: Count, at: Int) -> Bool {
  any passage in song.passages {
    is_in_passage(passage, at) and not names_verse(song, passage, verse)
  }
}

// The passage that the bar or jump at this position is in.
pub fn passage_at(passages: [Passage], at: Size) -> read Passage? {
  claim if are_in_order(passages) {
    result == passages.first_where(around => is_in_passage(around, at))
  }

  passage = try passages.get(passages.partition_point(earlier => earlier.end < at))
  if passage.start < at { passage } else { none }
}

pub fn Song.is_sung_in(self, passage: Passage, verse: Count) -> Bool {
  (verse == @last_sung and passage.lists_last) or passage.verses.has(verse)
}

pub fn Song.bar_at(self, at: Size) -> read Bar {
  :bar(bar) = @items[at] else panic("only a bar's position is looked up")
  bar
}
