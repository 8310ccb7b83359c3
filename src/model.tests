// A slow and obvious model of the notation, which shares no code with the program. It keeps a song
// as a tree, writes the repeats out in full as a copyist would, and reads along the result.
import random { Rng }

type Mark = bar(Text) | segno(Int) | exit(Text) | jump(Jump)
type Piece = mark(Mark) | repeat(Repeat)

data Jump { id: Int, segno: Int?, until: Text?, with_repeats: Bool }
data Ending { passes: List<Int>, pieces: List<Piece> }
data Repeat { shared: List<Piece>, endings: List<Ending>, passes: Int, is_always: Bool }

pub type Sample { verses: Int, music: List<Piece>, coda: List<Piece> }

// An exit is only copied out on the last pass of every repeat around it.
fn written_out(pieces: [Piece], has_repeats: Bool, is_last_pass: Bool = true) -> List<Mark> {
  var marks = List<Mark>()
  for piece in pieces {
    match piece {
      :mark(mark) => if is_last_pass or mark is not :exit(_) { marks.push(mark) }
      :repeat(repeat) => {
        first = if has_repeats or repeat.is_always { 1 } else { repeat.passes }
        for pass in first..=repeat.passes {
          endings = repeat.endings.filter(ending => ending.passes.has(pass))
          passage = repeat.shared + endings.flat_map(ending => ending.pieces)
          marks += written_out(passage, has_repeats, is_last_pass and pass == repeat.passes)
        }
      }
    }
  }

  marks
}

// Returns the names of a verse's bars, or none if it never ends.
fn Sample.sing_verse(self, is_last_verse: Bool) -> List<Text>? {
  var sung = List<Text>(), taken = List<Jump>(), marks = written_out(@music, true), at = 0
  while at < marks.size {
    mark = copy marks[at]
    at += 1
    match mark {
      :bar(name) => sung.push(name)
      :segno(_) => {}
      :exit(kind) => if taken.last() is some(jump) and jump.until == kind {
        if kind != "coda" or not is_last_verse { return sung }
        marks = written_out(@coda, jump.with_repeats)
        at = 0
      }
      :jump(jump) => if not taken.has(jump) {
        taken.push(jump)
        marks = written_out(@music, jump.with_repeats)
        at = if jump.segno is some(n) { marks.find(:segno(n)) else panic("it's marked") } else { 0 }
      } else if jump.until is not none {
        return none
      }
    }
  }

  sung
}

// Returns each bar as (verse, name), or none if the song never ends.
pub fn Sample.sing(self) -> List<(Int, Text)>? {
  var sung = List<(Int, Text)>()
  for verse in 1..=@verses {
    for name in try @sing_verse(verse == @verses) { sung.push((verse, name)) }
  }

  sung
}

// Each line has one token, and only the names of bars begin with B.
pub fn Sample.source_lines(self) -> List<Text> {
  var lines: List<Text> = ["(verses {@verses})"]
  write(@music, edit lines)
  lines.push("(coda)")
  write(@coda, edit lines)
  lines
}

fn write(pieces: [Piece], edit lines: List<Text>) {
  for piece in pieces {
    match piece {
      :mark(mark) => lines.push(mark.written())
      :repeat(repeat) => {
        lines.push("|:")
        write(repeat.shared, edit lines)
        for ending in repeat.endings {
          lines.push("[{ending.passes.map(pass => "{pass}").join(", ")}.")
          write(ending.pieces, edit lines)
          lines.push("]")
        }

        lines.push(":|x{repeat.passes}")
        if repeat.is_always { lines.push("(always)") }
      }
    }
  }
}

fn Mark.written(self) -> Text {
  match self {
    :bar(name) => name
    :segno(number) => "(segno {number})"
    :exit(kind) => if kind == "coda" { "(to coda)" } else { "(fine)" }
    :jump(jump) => {
      target = jump.segno.map(number => "D.S. {number}") else "D.C."
      until = jump.until.map(kind => " al {kind}") else ""
      "({target}{until}{if jump.with_repeats { " with repeats" } else { "" }})"
    }
  }
}

// Makes up songs that the notation allows.
type Composer { rng: Rng, bars: Int = 0, segnos: Int = 0, exits: List<Text> }

fn Composer.bar(edit self) -> Piece {
  @bars += 1
  :mark(:bar("B{@bars}"))
}

fn Composer.passage(edit self, depth: Int, is_in_ending: Bool) -> List<Piece> {
  var pieces = List<Piece>()
  length = @rng.below(4)
  for _ in 0..length {
    choice = @rng.below(8)
    if choice < 2 and depth > 0 {
      pieces.push(:repeat(@repeat(depth - 1, is_in_ending)))
    } else if choice == 2 and not is_in_ending {
      @segnos += 1
      pieces.push(:mark(:segno(@segnos)))
    } else if choice is 3 | 4 and @rng.choice(@exits) is some(kind) {
      pieces.push(:mark(:exit(kind)))
    } else {
      pieces.push(@bar())
    }
  }

  pieces
}

// The endings share out the passes in any order, and sometimes one pass that never comes.
fn Composer.repeat(edit self, depth: Int, is_in_ending: Bool) -> Repeat {
  passes = 1 + @rng.below(3)
  shared = @passage(depth, is_in_ending)
  var endings = List<Ending>()
  if @rng.below(3) > 0 {
    var groups = Map<Int, List<Int>>()
    highest = passes + @rng.below(2)
    for pass in 1..=highest { groups.get_or_insert(@rng.below(3), []).push(pass) }
    for key in groups.keys().sorted() {
      endings.push(Ending { passes: groups[key], pieces: @passage(depth, true) })
    }
  }

  Repeat { shared, endings, passes, is_always: @rng.below(4) == 0 }
}

fn Composer.jump(edit self, id: Int, take until: Text?) -> Piece {
  segno = @rng.below(@segnos + 1)
  with_repeats = @rng.below(3) == 0
  :mark(:jump(Jump { id, segno: if segno > 0 { segno } else { none }, until, with_repeats }))
}

pub fn compose(seed: u64) -> Sample {
  var composer = Composer { rng: random.new(seed), exits: ["coda"] }
  has_fine = composer.rng.below(3) == 0
  if has_fine { composer.exits.push("fine") }

  var music: List<Piece> = [composer.bar()]
  jumps = composer.rng.below(4)
  for id in 0..jumps {
    music += composer.passage(3, false) + composer.passage(3, false)
    until: Text? = if composer.rng.below(2) == 0 { "coda" } else { none }
    music.push(composer.jump(id, until))
  }

  music += composer.passage(3, false)
  if has_fine { music.push(composer.jump(jumps, "fine")) }

  composer.exits.clear()
  coda = composer.passage(2, false)
  Sample { verses: 1 + composer.rng.below(3), music, coda }
}
