// Says what the program should answer. It writes the repeats out in full, and reads along the
// result.
import ./music { Ending, Jump, Mark, Piece, Repeat, Sample, bars_in }

// A verse's copy of the song has its own passages without braces, and the others rubbed out.
fn copy_for(verse: Int, is_last: Bool, pieces: [Piece]) -> List<Piece> {
  var kept = List<Piece>()
  for piece in pieces {
    match piece {
      :mark(_) => kept.push(piece)
      :passage(passage) if passage.verses.has(verse) or (is_last and passage.lists_last) => {
        kept += copy_for(verse, is_last, passage.pieces)
      }
      :passage(_) => kept.push(:mark(:smudge))
      :repeat(repeat) => {
        endings = repeat.endings.map(ending => Ending {
          ..ending,
          pieces: copy_for(verse, is_last, ending.pieces),
        })

        kept.push(:repeat(Repeat {
          ..repeat,
          shared: copy_for(verse, is_last, repeat.shared),
          endings,
        }))
      }
    }
  }

  kept
}

// An exit is only copied out on the last pass of every repeat around it.
fn written_out(pieces: [Piece], has_repeats: Bool, is_last_pass: Bool = true) -> List<Mark> {
  var marks = List<Mark>()
  for piece in pieces {
    match piece {
      :mark(mark) => if is_last_pass or mark is not :exit(_) { marks.push(mark) }
      :passage(_) => panic("a verse's copy has no braces")
      :repeat(repeat) => {
        first = if has_repeats or repeat.is_always { 1 } else { repeat.passes }
        for pass in first..=repeat.passes {
          endings = repeat.endings.filter(ending => ending.passes.has(pass))
          this_pass = repeat.shared + endings.flat_map(ending => ending.pieces)
          marks += written_out(this_pass, has_repeats, is_last_pass and pass == repeat.passes)
          for other in repeat.endings.filter(ending => not ending.passes.has(pass)) {
            for bar in bars_in(other.pieces) { marks.push(:skipped(bar)) }
          }
        }
      }
    }
  }

  marks
}

// Returns the marks that a verse goes past, or none if it never ends.
fn sing_verse(sample: Sample, verse: Int) -> List<Mark>? {
  is_last = sample.chosen.last() == verse
  own = copy_for(verse, is_last, sample.music)
  var passed = List<Mark>(), taken = List<Jump>(), marks = written_out(own, true), at = 0
  while at < marks.size {
    mark = copy marks[at]
    at += 1
    passed.push(mark)
    match mark {
      :bar(_) | :skipped(_) | :smudge | :segno(_) => {}
      :exit(kind) => if taken.last() is some(jump) and jump.until == kind {
        if kind != "coda" or not is_last { return passed }
        marks = written_out(sample.coda, jump.with_repeats)
        at = 0
      }
      :jump(jump) => if not taken.has(jump) {
        taken.push(jump)
        marks = written_out(own, jump.with_repeats)
        at = if jump.segno is some(n) { marks.find(:segno(n)) else panic("it's marked") } else { 0 }
      } else if jump.until is not none {
        return none
      }
    }
  }

  passed
}

// Returns what the command should print, or none if the song never ends. `has_skips` adds the start
// of the cue for each passage that's skipped.
pub fn listing(sample: Sample, has_skips: Bool = false) -> Text? {
  name_width =
    (bars_in(sample.music) + bars_in(sample.coda)).map(bar => width(bar.name)).max() else 0
  var listing = ""
  for verse in sample.chosen {
    label = "verse {verse}{if verse < 10 and sample.verses >= 10 { " " } else { "" }}"
    for mark in try sing_verse(sample, verse) {
      if has_skips and mark is :smudge { listing.add("{label}  > skip the passage\n") }
      :bar(bar) = mark else continue

      // A verse that the passage doesn't name is standing in for the last.
      earlier =
        bar.only_in.map(verses => verses.find(verse) else (verses.size - 1)) else (verse - 1)
      words = bar.words.get(if bar.words.size == 1 { 0 } else { earlier }) else ""
      listing.add("{label}  {bar.name}")
      if words != "" {
        listing.add("{" ".repeat(name_width - width(bar.name))}  {words}")
      }

      listing.add("\n")
    }
  }

  listing
}

// The only wide character in a made-up name is this one.
fn width(name: Str) -> Int { name.char_count() + name.count("歌") }

pub fn first_endless_verse(sample: Sample) -> Int? {
  sample.chosen.first_where(verse => sing_verse(sample, verse) is none)
}

pub fn sings(sample: Sample, name: Str) -> Bool {
  sample.chosen.any(verse => {
    passed = sing_verse(sample, verse) else panic("the song ends")
    passed.any(mark => mark is :bar(bar) and bar.name == name)
  })
}

// Says whether singers enter the coda, and go past this bar of it in another pass's ending.
pub fn skips_in_coda(sample: Sample, name: Str) -> Bool {
  passed = sing_verse(sample, sample.chosen[sample.chosen.size - 1]) else panic("the song ends")
  bars_in(sample.coda).any(bar => bar.name == name and passed.has(:skipped(bar)))
}

// Returns the name of each bar that no verse sings, and the reason.
pub fn unsung(sample: Sample) -> List<(Text, Text)> {
  var passed = List<Mark>()
  for verse in 1..=sample.verses {
    passed += sing_verse(sample, verse) else panic("the song ends")
  }

  has_left = passed.any(mark => mark is :jump(jump) and jump.until == "coda")
  var unsung = List<(Text, Text)>()
  for (pieces, if_not_reached) in [
    (sample.music, "every verse has ended before it"),
    (
      sample.coda,
      if has_left { "the last verse doesn't go to the coda" } else { "no jump leads to the coda" },
    ),
  ] {
    for bar in bars_in(pieces) {
      if passed.has(:bar(bar)) { continue }
      reason = if bar.only_in is not none {
        "none of its verses reaches it"
      } else if passed.has(:skipped(bar)) {
        "it is in an ending that is never taken"
      } else {
        if_not_reached
      }

      unsung.push((bar.name, reason))
    }
  }

  unsung
}
