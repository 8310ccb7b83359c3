// Writes a song down, with varied spelling and layout.
import random { Rng }
import ./composer
import ./music { Mark, Passage, Piece, Repeat, Sample }

// The song's tokens, in one of the ways to spell them, which the seed picks.
pub fn tokens_of(sample: Sample, seed: u64) -> List<Text> {
  var copyist = Copyist { rng: random.new(seed), verses: sample.verses }
  if sample.verses > 1 or copyist.flips() { copyist.direction("verses {sample.verses}") }
  copyist.write(sample.music)
  if not sample.coda.is_empty() or copyist.needs_coda or copyist.flips() {
    copyist.direction("coda")
  }

  copyist.write(sample.coda)
  copyist.tokens
}

// The same song with some of its verses chosen, and one of the ways to list them.
pub fn shortened(sample: Sample, seed: u64) -> (Sample, Text) {
  var copyist = Copyist { rng: random.new(~seed), verses: sample.verses }
  chosen = composer.pick_verses(edit copyist.rng, sample.verses)
  lists_last = chosen.has(sample.verses) and copyist.flips()
  (Sample { ..sample, chosen }, copyist.verse_list(chosen, lists_last))
}

type Copyist { rng: Rng, verses: Int, tokens: List<Text> = [], needs_coda: Bool = false }

fn Copyist.flips(edit self) -> Bool { @rng.below(2) == 0 }

fn Copyist.direction(edit self, words: Str) {
  @tokens.push(match @rng.below(4) {
    0 => "({words.upper_ascii()})"
    1 => "( {words.replace(".", " ").replace(" with", ", with")} )"
    else => "({words})"
  })
}

fn Copyist.write(edit self, pieces: [Piece]) {
  for piece in pieces {
    match piece {
      :mark(mark) => @write_mark(mark)
      :repeat(repeat) => @write_repeat(repeat)
      :passage(passage) => @write_passage(passage)
    }
  }
}

fn Copyist.write_mark(edit self, mark: Mark) {
  match mark {
    :bar(bar) => {
      @tokens.push(bar.name)
      for words in bar.words {
        @tokens.push("\"{words.replace(`\`, `\\`).replace(`"`, `\"`)}\"")
      }
    }
    :skipped(_) | :smudge => panic("no song is composed with one")
    :segno(number) => @direction("segno{@segno_number(number)}")
    :exit(kind) => {
      if kind == "coda" { @needs_coda = true }
      @direction(if kind == "coda" { "to coda" } else { "fine" })
    }
    :jump(jump) => {
      target = if jump.segno is some(number) { "D.S.{@segno_number(number)}" } else { "D.C." }
      until = jump.until.map(kind => " al {kind}") else ""
      @direction("{target}{until}{if jump.with_repeats { " with repeats" } else { "" }}")
    }
  }
}

fn Copyist.segno_number(edit self, number: Int) -> Text {
  if number == 1 and @flips() { "" } else { " {number}" }
}

fn Copyist.write_repeat(edit self, repeat: Repeat) {
  @tokens.push("|:")
  @write(repeat.shared)
  for ending in repeat.endings {
    @tokens.push("[{@pass_list(ending.passes)}.")
    @write(ending.pieces)
    @tokens.push("]")
  }

  @tokens.push(":|")

  // With no count, a repeat has two passes, or as many as its highest ending.
  implied = repeat.endings.flat_map(ending => ending.passes).max() else 2
  if repeat.passes != implied or implied == 1 or @flips() { @tokens.push("x{repeat.passes}") }
  if repeat.is_always { @direction("always") }
}

fn Copyist.write_passage(edit self, passage: Passage) {
  list = @verse_list(passage.verses, passage.lists_last)
  @tokens.push("\{{list}.")
  @write(passage.pieces)
  @tokens.push("}")
}

// A verse may be named twice, and the last may be named by a word. That word only stands by itself
// if the list is meant to have it so.
fn Copyist.verse_list(edit self, verses: [Int], lists_last: Bool) -> Text {
  word = if @flips() { "last" } else { "Last" }
  numbered = if lists_last and @flips() { verses[..verses.size - 1] } else { verses }
  if numbered.is_empty() { return word }

  var list = @pass_list(numbered)
  if @flips() { list.add(",{verses[@rng.below(verses.size)]}") }
  if @flips() { list = list.replace("-{@verses}", "-{word}") }
  if not lists_last { return list }
  if @flips() { "{list}, {word}" } else { "{word},{list}" }
}

// Passes that follow each other may become a range, and the list may be written backward.
fn Copyist.pass_list(edit self, passes: [Int]) -> Text {
  var parts = List<Text>(), first = passes[0]
  for index, pass in passes {
    next = passes.get(index + 1)
    if next == pass + 1 and @rng.below(4) > 0 { continue }
    parts.push(if first == pass { "{pass}" } else { "{first}-{pass}" })
    first = next else break
  }

  if @flips() { parts.reverse() }
  parts.join(if @flips() { ", " } else { "," })
}

// A song's source, and where each token begins in it, as "line:column".
pub data Page { source: Text, places: List<Text> }

const gaps: List<Text> = [" ", " ", "   ", "\t", " | ", "\u{a0}", "\n", "\n  ", " # (é |:\n\n"]

const line_ends: List<Text> = ["\n", "\r\n", "\r"]

// A count stays on the line of its :|, and a digit doesn't touch one.
fn is_allowed(before: Str, gap: Str, token: Str) -> Bool {
  if not before.ends_with(":|") { return true }
  if token.bytes[0] == 'x' and token[1..].to_int() is not none { return not gap.has('\n') }
  gap != "" or not token.bytes[0].is_digit()
}

pub fn lay_out(tokens: [Text], seed: u64) -> Page {
  var rng = random.new(seed), source = "", places = List<Text>(), line = 1, column = 1
  for token in tokens {
    can_touch =
      token.bytes[0] is '|' | ':' | '[' | ']' | '{' | '}' | '(' | '"' or source.ends_with(":|")
    drawn = if can_touch and rng.below(3) == 0 { "" } else { gaps[rng.below(gaps.size)][..] }
    gap = if is_allowed(source, drawn, token) { drawn } else { " " }
    for c in gap.chars {
      if c == '\n' { line += 1 }
      column = if c == '\n' { 1 } else { column + 1 }
    }

    places.push("{line}:{column}")
    column += token.char_count()
    source.add("{gap.replace("\n", line_ends[rng.below(line_ends.size)])}{token}")
  }

  Page { source, places }
}
