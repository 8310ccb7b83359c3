// Makes up songs that the notation allows.
import random { Rng }
import ./music { Bar, Ending, Jump, Passage, Piece, Repeat, Sample }

const name_starts: List<Text> = ["B", "B", "", "Été-", "F#", "歌", "x'"]

const lyrics: List<Text> = ["la", "où es-tu", `"oh" \`, "# (fine) :| ]"]

// `verses` is how many sing the part that's being made up.
type Composer {
  rng: Rng,
  verses: Int = 1,
  bars: Int = 0,
  segnos: Int = 0,
  exits: List<Text>,
  can_open_passage: Bool,
  only_in: List<Int>? = none,
}

// No two texts are the same, unless they're empty, so words can't stray unnoticed.
fn Composer.bar(edit self) -> Piece {
  @bars += 1
  name = "{name_starts[@rng.below(name_starts.size)]}{@bars}"
  texts = [0, 1, @verses][@rng.below(3)]
  var words = List<Text>()
  for verse in 1..=texts {
    lyric = lyrics.get(@rng.below(lyrics.size + 1))
    words.push(lyric.map(text => "{text} {@bars}/{verse}") else "")
  }

  :mark(:bar(Bar { name, words, only_in: @only_in }))
}

fn Composer.pieces(edit self, depth: Int, is_in_ending: Bool) -> List<Piece> {
  var pieces = List<Piece>()
  length = @rng.below(4)
  for _ in 0..length {
    choice = @rng.below(8)
    if choice < 2 and depth > 0 {
      pieces.push(:repeat(@repeat(depth - 1, is_in_ending)))
    } else if choice == 2 and not is_in_ending and @only_in is none {
      @segnos += 1
      pieces.push(:mark(:segno(@segnos)))
    } else if choice is 3 | 4 and @rng.choice(@exits) is some(kind) {
      pieces.push(:mark(:exit(kind)))
    } else if choice == 5 and @can_open_passage {
      pieces.push(@passage(depth, []))
    } else {
      pieces.push(@bar())
    }
  }

  pieces
}

// At least one of the verses, in rising order.
pub fn pick_verses(edit rng: Rng, all_verses: Int) -> List<Int> {
  surely = 1 + rng.below(all_verses)
  var verses = List<Int>()
  for verse in 1..=all_verses {
    if verse == surely or rng.below(3) == 0 { verses.push(verse) }
  }

  verses
}

// A passage for some of the verses, with these pieces in the middle of it.
fn Composer.passage(edit self, depth: Int, middle: [Piece]) -> Piece {
  all_verses = @verses
  verses = pick_verses(edit @rng, all_verses)
  lists_last = verses.has(all_verses) and @rng.below(2) == 0
  @verses = verses.size
  @can_open_passage = false
  @only_in = verses
  pieces = @pieces(depth, false) + middle + @pieces(0, false)
  @verses = all_verses
  @can_open_passage = true
  @only_in = none
  :passage(Passage { verses, lists_last, pieces })
}

// The endings share out the passes in any order, and sometimes one pass that never comes.
fn Composer.repeat(edit self, depth: Int, is_in_ending: Bool) -> Repeat {
  passes = 1 + @rng.below(if depth == 0 { 5 } else { 3 })
  shared = @pieces(depth, is_in_ending)
  var endings = List<Ending>()
  if @rng.below(3) > 0 {
    var groups = Map<Int, List<Int>>()
    highest = passes + @rng.below(2)
    for pass in 1..=highest { groups.get_or_insert(@rng.below(3), []).push(pass) }
    for key in groups.keys().sorted() {
      endings.push(Ending { passes: groups[key], pieces: @pieces(depth, true) })
    }
  }

  Repeat { shared, endings, passes, is_always: @rng.below(4) == 0 }
}

fn Composer.jump(edit self, id: Int, take until: Text?) -> Piece {
  segno = @rng.below(@segnos + 1)
  with_repeats = @rng.below(3) == 0
  jump =
    Piece.mark(:jump(Jump { id, segno: if segno > 0 { segno } else { none }, until, with_repeats }))
  if @can_open_passage and @rng.below(3) > 0 { @passage(1, [jump]) } else { jump }
}

pub fn compose(seed: u64, has_passages: Bool) -> Sample {
  var composer = Composer { rng: random.new(seed), exits: ["coda"], can_open_passage: has_passages }
  verses = if composer.rng.below(20) == 0 { 10 } else { 1 + composer.rng.below(3) }
  composer.verses = verses
  has_fine = composer.rng.below(3) == 0
  if has_fine { composer.exits.push("fine") }

  var music: List<Piece> = [composer.bar()]
  jumps = composer.rng.below(4)
  for id in 0..jumps {
    music += composer.pieces(3, false) + composer.pieces(3, false)
    until: Text? = if composer.rng.below(2) == 0 { "coda" } else { none }
    music.push(composer.jump(id, until))
  }

  music += composer.pieces(3, false)
  if has_fine { music.push(composer.jump(jumps, "fine")) }

  composer.exits.clear()
  composer.verses = 1
  composer.can_open_passage = false
  coda = composer.pieces(2, false)
  Sample { verses, chosen: List.filled_by(verses, index => index + 1), music, coda }
}
