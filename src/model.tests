// A slow and obvious model of the notation, which shares no code with the program. It keeps a song
// as a tree, writes the repeats out in full as a copyist would, and reads along the result.
import random { Rng }

// Only the written-out music has `skipped`, for a bar in an ending that belongs to another pass,
// and `smudge`, where a passage was rubbed out.
type Mark = bar(Bar) | skipped(Bar) | smudge | segno(Int) | exit(Text) | jump(Jump)
type Piece = mark(Mark) | repeat(Repeat) | passage(Passage)

// `only_in` has the verses of the bar's passage, if it's in one, in rising order.
pub data Bar { name: Text, words: List<Text>, only_in: List<Int>? }
data Jump { id: Int, segno: Int?, until: Text?, with_repeats: Bool }
data Ending { passes: List<Int>, pieces: List<Piece> }
data Passage { verses: List<Int>, lists_last: Bool, pieces: List<Piece> }
data Repeat { shared: List<Piece>, endings: List<Ending>, passes: Int, is_always: Bool }

// The `chosen` verses are in rising order.
pub type Sample { pub verses: Int, pub chosen: List<Int>, music: List<Piece>, coda: List<Piece> }

// A verse's copy of the song has its own passages without braces, and the others rubbed out.
fn copy_for(verse: Int, is_last: Bool, pieces: [Piece]) -> List<Piece> {
  var kept = List<Piece>()
  for piece in pieces {
    match piece {
      :mark(_) => kept.push(piece)
      :passage(passage) if passage.verses.has(verse) or (is_last and passage.lists_last) => {
        kept += copy_for(verse, is_last, passage.pieces)
      }
      :passage(_) => kept.push(:mark(:smudge))
      :repeat(repeat) => {
        endings = repeat.endings.map(ending => Ending {
          ..ending,
          pieces: copy_for(verse, is_last, ending.pieces),
        })

        kept.push(:repeat(Repeat {
          ..repeat,
          shared: copy_for(verse, is_last, repeat.shared),
          endings,
        }))
      }
    }
  }

  kept
}

// An exit is only copied out on the last pass of every repeat around it.
fn written_out(pieces: [Piece], has_repeats: Bool, is_last_pass: Bool = true) -> List<Mark> {
  var marks = List<Mark>()
  for piece in pieces {
    match piece {
      :mark(mark) => if is_last_pass or mark is not :exit(_) { marks.push(mark) }
      :passage(_) => panic("a verse's copy has no braces")
      :repeat(repeat) => {
        first = if has_repeats or repeat.is_always { 1 } else { repeat.passes }
        for pass in first..=repeat.passes {
          endings = repeat.endings.filter(ending => ending.passes.has(pass))
          music = repeat.shared + endings.flat_map(ending => ending.pieces)
          marks += written_out(music, has_repeats, is_last_pass and pass == repeat.passes)
          for other in repeat.endings.filter(ending => not ending.passes.has(pass)) {
            for bar in bars_in(other.pieces) { marks.push(:skipped(bar)) }
          }
        }
      }
    }
  }

  marks
}

fn bars_in(pieces: [Piece]) -> List<Bar> {
  var bars = List<Bar>()
  for piece in pieces {
    match piece {
      :mark(mark) => if mark is :bar(bar) { bars.push(bar) }
      :passage(passage) => bars += bars_in(passage.pieces)
      :repeat(repeat) => {
        bars += bars_in(repeat.shared)
        for ending in repeat.endings { bars += bars_in(ending.pieces) }
      }
    }
  }

  bars
}

// Returns the marks that a verse goes past, or none if it never ends.
fn Sample.sing_verse(self, verse: Int) -> List<Mark>? {
  is_last = @chosen.last() == verse
  music = copy_for(verse, is_last, @music)
  var passed = List<Mark>(), taken = List<Jump>(), marks = written_out(music, true), at = 0
  while at < marks.size {
    mark = copy marks[at]
    at += 1
    passed.push(mark)
    match mark {
      :bar(_) | :skipped(_) | :smudge | :segno(_) => {}
      :exit(kind) => if taken.last() is some(jump) and jump.until == kind {
        if kind != "coda" or not is_last { return passed }
        marks = written_out(@coda, jump.with_repeats)
        at = 0
      }
      :jump(jump) => if not taken.has(jump) {
        taken.push(jump)
        marks = written_out(music, jump.with_repeats)
        at = if jump.segno is some(n) { marks.find(:segno(n)) else panic("it's marked") } else { 0 }
      } else if jump.until is not none {
        return none
      }
    }
  }

  passed
}

// Returns what the command should print, or none if the song never ends. `has_skips` adds the start
// of the cue for each passage that's skipped.
pub fn Sample.listing(self, has_skips: Bool = false) -> Text? {
  name_width = (bars_in(@music) + bars_in(@coda)).map(bar => width(bar.name)).max() else 0
  var listing = ""
  for verse in @chosen {
    label = "verse {verse}{if verse < 10 and @verses >= 10 { " " } else { "" }}"
    for mark in try @sing_verse(verse) {
      if has_skips and mark is :smudge { listing.add("{label}  > skip the passage\n") }
      :bar(bar) = mark else continue

      // A verse that the passage doesn't name is standing in for the last.
      earlier =
        bar.only_in.map(verses => verses.find(verse) else (verses.size - 1)) else (verse - 1)
      words = bar.words.get(if bar.words.size == 1 { 0 } else { earlier }) else ""
      listing.add("{label}  {bar.name}")
      if words != "" {
        listing.add("{" ".repeat(name_width - width(bar.name))}  {words}")
      }

      listing.add("\n")
    }
  }

  listing
}

// The only wide character in a made-up name is this one.
fn width(name: Str) -> Int { name.char_count() + name.count("歌") }

pub fn Sample.first_endless_verse(self) -> Int? {
  @chosen.first_where(verse => @sing_verse(verse) is none)
}

pub fn Sample.sings(self, name: Str) -> Bool {
  @chosen.any(verse => {
    passed = @sing_verse(verse) else panic("the song ends")
    passed.any(mark => mark is :bar(bar) and bar.name == name)
  })
}

// Says whether singers enter the coda, and go past this bar of it in another pass's ending.
pub fn Sample.skips_in_coda(self, name: Str) -> Bool {
  passed = @sing_verse(@chosen[@chosen.size - 1]) else panic("the song ends")
  bars_in(@coda).any(bar => bar.name == name and passed.has(:skipped(bar)))
}

// Returns the name of each bar that no verse sings, and the reason.
pub fn Sample.unsung(self) -> List<(Text, Text)> {
  var passed = List<Mark>()
  for verse in 1..=@verses { passed += @sing_verse(verse) else panic("the song ends") }

  has_left = passed.any(mark => mark is :jump(jump) and jump.until == "coda")
  var unsung = List<(Text, Text)>()
  for (pieces, if_not_reached) in [
    (@music, "every verse has ended before it"),
    (
      @coda,
      if has_left { "the last verse doesn't go to the coda" } else { "no jump leads to the coda" },
    ),
  ] {
    for bar in bars_in(pieces) {
      if passed.has(:bar(bar)) { continue }
      reason = if bar.only_in is not none {
        "none of its verses reaches it"
      } else if passed.has(:skipped(bar)) {
        "it is in an ending that is never taken"
      } else {
        if_not_reached
      }

      unsung.push((bar.name, reason))
    }
  }

  unsung
}

// The song's tokens, in one of the ways to spell them, which the seed picks.
pub fn Sample.tokens(self, seed: u64) -> List<Text> {
  var copyist = Copyist { rng: random.new(seed), verses: @verses }
  if @verses > 1 or copyist.flips() { copyist.direction("verses {@verses}") }
  copyist.write(@music)
  if not @coda.is_empty() or copyist.needs_coda or copyist.flips() { copyist.direction("coda") }
  copyist.write(@coda)
  copyist.tokens
}

// The same song with some of its verses chosen, and one of the ways to list them.
pub fn Sample.shortened(self, seed: u64) -> (Sample, Text) {
  var copyist = Copyist { rng: random.new(~seed), verses: @verses }
  chosen = pick_verses(edit copyist.rng, @verses)
  lists_last = chosen.has(@verses) and copyist.flips()
  (Sample { ..self, chosen }, copyist.verse_list(chosen, lists_last))
}

type Copyist { rng: Rng, verses: Int, tokens: List<Text> = [], needs_coda: Bool = false }

fn Copyist.flips(edit self) -> Bool { @rng.below(2) == 0 }

fn Copyist.direction(edit self, words: Str) {
  @tokens.push(match @rng.below(4) {
    0 => "({words.upper_ascii()})"
    1 => "( {words.replace(".", " ").replace(" with", ", with")} )"
    else => "({words})"
  })
}

fn Copyist.write(edit self, pieces: [Piece]) {
  for piece in pieces {
    match piece {
      :mark(mark) => @write_mark(mark)
      :repeat(repeat) => @write_repeat(repeat)
      :passage(passage) => @write_passage(passage)
    }
  }
}

fn Copyist.write_mark(edit self, mark: Mark) {
  match mark {
    :bar(bar) => {
      @tokens.push(bar.name)
      for words in bar.words {
        @tokens.push("\"{words.replace(`\`, `\\`).replace(`"`, `\"`)}\"")
      }
    }
    :skipped(_) | :smudge => panic("no song is composed with one")
    :segno(number) => @direction("segno{@segno_number(number)}")
    :exit(kind) => {
      if kind == "coda" { @needs_coda = true }
      @direction(if kind == "coda" { "to coda" } else { "fine" })
    }
    :jump(jump) => {
      target = if jump.segno is some(number) { "D.S.{@segno_number(number)}" } else { "D.C." }
      until = jump.until.map(kind => " al {kind}") else ""
      @direction("{target}{until}{if jump.with_repeats { " with repeats" } else { "" }}")
    }
  }
}

fn Copyist.segno_number(edit self, number: Int) -> Text {
  if number == 1 and @flips() { "" } else { " {number}" }
}

fn Copyist.write_repeat(edit self, repeat: Repeat) {
  @tokens.push("|:")
  @write(repeat.shared)
  for ending in repeat.endings {
    @tokens.push("[{@pass_list(ending.passes)}.")
    @write(ending.pieces)
    @tokens.push("]")
  }

  @tokens.push(":|")

  // With no count, a repeat has two passes, or as many as its highest ending.
  implied = repeat.endings.flat_map(ending => ending.passes).max() else 2
  if repeat.passes != implied or implied == 1 or @flips() { @tokens.push("x{repeat.passes}") }
  if repeat.is_always { @direction("always") }
}

fn Copyist.write_passage(edit self, passage: Passage) {
  list = @verse_list(passage.verses, passage.lists_last)
  @tokens.push("\{{list}.")
  @write(passage.pieces)
  @tokens.push("}")
}

// A verse may be named twice, and the last may be named by a word. That word only stands by itself
// if the list is meant to have it so.
fn Copyist.verse_list(edit self, verses: [Int], lists_last: Bool) -> Text {
  word = if @flips() { "last" } else { "Last" }
  numbered = if lists_last and @flips() { verses[..verses.size - 1] } else { verses }
  if numbered.is_empty() { return word }

  var list = @pass_list(numbered)
  if @flips() { list.add(",{verses[@rng.below(verses.size)]}") }
  if @flips() { list = list.replace("-{@verses}", "-{word}") }
  if not lists_last { return list }
  if @flips() { "{list}, {word}" } else { "{word},{list}" }
}

// Passes that follow each other may become a range, and the list may be written backward.
fn Copyist.pass_list(edit self, passes: [Int]) -> Text {
  var parts = List<Text>(), first = passes[0]
  for index, pass in passes {
    next = passes.get(index + 1)
    if next == pass + 1 and @rng.below(4) > 0 { continue }
    parts.push(if first == pass { "{pass}" } else { "{first}-{pass}" })
    first = next else break
  }

  if @flips() { parts.reverse() }
  parts.join(if @flips() { ", " } else { "," })
}

// A song's source, and where each token begins in it, as "line:column".
pub data Page { source: Text, places: List<Text> }

const gaps: List<Text> = [" ", " ", "   ", "\t", " | ", "\u{a0}", "\n", "\n  ", " # (é |:\n\n"]

const line_ends: List<Text> = ["\n", "\r\n", "\r"]

// A count stays on the line of its :|, and a digit doesn't touch one.
fn is_allowed(before: Str, gap: Str, token: Str) -> Bool {
  if not before.ends_with(":|") { return true }
  if token.bytes[0] == 'x' and token[1..].to_int() is not none { return not gap.has('\n') }
  gap != "" or not token.bytes[0].is_digit()
}

pub fn lay_out(tokens: [Text], seed: u64) -> Page {
  var rng = random.new(seed), source = "", places = List<Text>(), line = 1, column = 1
  for token in tokens {
    can_touch =
      token.bytes[0] is '|' | ':' | '[' | ']' | '{' | '}' | '(' | '"' or source.ends_with(":|")
    drawn = if can_touch and rng.below(3) == 0 { "" } else { gaps[rng.below(gaps.size)][..] }
    gap = if is_allowed(source, drawn, token) { drawn } else { " " }
    for c in gap.chars {
      if c == '\n' { line += 1 }
      column = if c == '\n' { 1 } else { column + 1 }
    }

    places.push("{line}:{column}")
    column += token.char_count()
    source.add("{gap.replace("\n", line_ends[rng.below(line_ends.size)])}{token}")
  }

  Page { source, places }
}

const name_starts: List<Text> = ["B", "B", "", "Été-", "F#", "歌", "x'"]

const lyrics: List<Text> = ["la", "où es-tu", `"oh" \`, "# (fine) :| ]"]

// Makes up songs that the notation allows. `verses` is how many sing the part that's being made up.
type Composer {
  rng: Rng,
  verses: Int = 1,
  bars: Int = 0,
  segnos: Int = 0,
  exits: List<Text>,
  can_open_passage: Bool,
  only_in: List<Int>? = none,
}

// No two texts are the same, unless they're empty, so words can't stray unnoticed.
fn Composer.bar(edit self) -> Piece {
  @bars += 1
  name = "{name_starts[@rng.below(name_starts.size)]}{@bars}"
  texts = [0, 1, @verses][@rng.below(3)]
  var words = List<Text>()
  for verse in 1..=texts {
    lyric = lyrics.get(@rng.below(lyrics.size + 1))
    words.push(lyric.map(text => "{text} {@bars}/{verse}") else "")
  }

  :mark(:bar(Bar { name, words, only_in: @only_in }))
}

fn Composer.pieces(edit self, depth: Int, is_in_ending: Bool) -> List<Piece> {
  var pieces = List<Piece>()
  length = @rng.below(4)
  for _ in 0..length {
    choice = @rng.below(8)
    if choice < 2 and depth > 0 {
      pieces.push(:repeat(@repeat(depth - 1, is_in_ending)))
    } else if choice == 2 and not is_in_ending and @only_in is none {
      @segnos += 1
      pieces.push(:mark(:segno(@segnos)))
    } else if choice is 3 | 4 and @rng.choice(@exits) is some(kind) {
      pieces.push(:mark(:exit(kind)))
    } else if choice == 5 and @can_open_passage {
      pieces.push(@passage(depth, []))
    } else {
      pieces.push(@bar())
    }
  }

  pieces
}

// At least one of the verses, in rising order.
fn pick_verses(edit rng: Rng, all_verses: Int) -> List<Int> {
  surely = 1 + rng.below(all_verses)
  var verses = List<Int>()
  for verse in 1..=all_verses {
    if verse == surely or rng.below(3) == 0 { verses.push(verse) }
  }

  verses
}

// A passage for some of the verses, with these pieces in the middle of it.
fn Composer.passage(edit self, depth: Int, middle: [Piece]) -> Piece {
  all_verses = @verses
  verses = pick_verses(edit @rng, all_verses)
  lists_last = verses.has(all_verses) and @rng.below(2) == 0
  @verses = verses.size
  @can_open_passage = false
  @only_in = verses
  pieces = @pieces(depth, false) + middle + @pieces(0, false)
  @verses = all_verses
  @can_open_passage = true
  @only_in = none
  :passage(Passage { verses, lists_last, pieces })
}

// The endings share out the passes in any order, and sometimes one pass that never comes.
fn Composer.repeat(edit self, depth: Int, is_in_ending: Bool) -> Repeat {
  passes = 1 + @rng.below(if depth == 0 { 5 } else { 3 })
  shared = @pieces(depth, is_in_ending)
  var endings = List<Ending>()
  if @rng.below(3) > 0 {
    var groups = Map<Int, List<Int>>()
    highest = passes + @rng.below(2)
    for pass in 1..=highest { groups.get_or_insert(@rng.below(3), []).push(pass) }
    for key in groups.keys().sorted() {
      endings.push(Ending { passes: groups[key], pieces: @pieces(depth, true) })
    }
  }

  Repeat { shared, endings, passes, is_always: @rng.below(4) == 0 }
}

fn Composer.jump(edit self, id: Int, take until: Text?) -> Piece {
  segno = @rng.below(@segnos + 1)
  with_repeats = @rng.below(3) == 0
  jump =
    Piece.mark(:jump(Jump { id, segno: if segno > 0 { segno } else { none }, until, with_repeats }))
  if @can_open_passage and @rng.below(3) > 0 { @passage(1, [jump]) } else { jump }
}

pub fn compose(seed: u64, has_passages: Bool) -> Sample {
  var composer = Composer { rng: random.new(seed), exits: ["coda"], can_open_passage: has_passages }
  verses = if composer.rng.below(20) == 0 { 10 } else { 1 + composer.rng.below(3) }
  composer.verses = verses
  has_fine = composer.rng.below(3) == 0
  if has_fine { composer.exits.push("fine") }

  var music: List<Piece> = [composer.bar()]
  jumps = composer.rng.below(4)
  for id in 0..jumps {
    music += composer.pieces(3, false) + composer.pieces(3, false)
    until: Text? = if composer.rng.below(2) == 0 { "coda" } else { none }
    music.push(composer.jump(id, until))
  }

  music += composer.pieces(3, false)
  if has_fine { music.push(composer.jump(jumps, "fine")) }

  composer.exits.clear()
  composer.verses = 1
  composer.can_open_passage = false
  coda = composer.pieces(2, false)
  Sample { verses, chosen: List.filled_by(verses, index => index + 1), music, coda }
}
