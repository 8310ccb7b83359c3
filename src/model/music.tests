// This folder is a slow and obvious model of the notation, which shares no code with the program.
// It keeps a song as a tree. The composer makes one up, the copyist writes it down for the program
// to read, and the singer says what the program should answer.

// Only the written-out music has `skipped`, for a bar in an ending that belongs to another pass,
// and `smudge`, where a passage was rubbed out.
pub type Mark = bar(Bar) | skipped(Bar) | smudge | segno(Int) | exit(Text) | jump(Jump)
pub type Piece = mark(Mark) | repeat(Repeat) | passage(Passage)

// `only_in` has the verses of the bar's passage, if it's in one, in rising order.
pub data Bar { name: Text, words: List<Text>, only_in: List<Int>? }
pub data Jump { id: Int, segno: Int?, until: Text?, with_repeats: Bool }
pub data Ending { passes: List<Int>, pieces: List<Piece> }
pub data Passage { verses: List<Int>, lists_last: Bool, pieces: List<Piece> }
pub data Repeat { shared: List<Piece>, endings: List<Ending>, passes: Int, is_always: Bool }

// The `chosen` verses are in rising order.
pub data Sample { verses: Int, chosen: List<Int>, music: List<Piece>, coda: List<Piece> }

pub fn bars_in(pieces: [Piece]) -> List<Bar> {
  var bars = List<Bar>()
  for piece in pieces {
    match piece {
      :mark(mark) => if mark is :bar(bar) { bars.push(bar) }
      :passage(passage) => bars += bars_in(passage.pieces)
      :repeat(repeat) => {
        bars += bars_in(repeat.shared)
        for ending in repeat.endings { bars += bars_in(ending.pieces) }
      }
    }
  }

  bars
}
