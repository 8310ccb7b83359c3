// Lays out the sung order, with a line for each bar, and if asked for, a cue for each turn.
part proofs/listing

import io
import unicode
import ./route { Leg, Route, Step, Unfolded }
import ./rules
import ./song { Bar, Count, Jump, Song, is_in_passage, passage_at }

// All that's printed for a song: the legs for each chosen verse in turn, and then the coda, once,
// as part of the highest.
pub spec fn text(song: Song, route: Route, has_cues: Bool) -> [u8] {
  layout = Layout(song, has_cues)
  verses_text(layout, song, route, song.verses)
    + if route.coda is some(coda) { leg_text(layout, song, coda, song.last_sung) } else { [] }
}

spec fn verses_text(layout: Layout, song: Song, route: Route, verses: Int) -> [u8] {
  if not 1 <= verses <= song.verses { return [] }
  verses_text(layout, song, route, verses - 1)
    + if song.chosen.names(verses) { verse_text(layout, song, route, verses) } else { [] }
}

spec fn verse_text(layout: Layout, song: Song, route: Route, verse: Count) -> [u8] {
  rules.legs_of(route, verse)
    .flat_map(leg => jump_text(layout, leg, verse) + leg_text(layout, song, leg, verse))
}

spec fn jump_text(layout: Layout, leg: Leg, verse: Count) -> [u8] {
  jump = leg.after else return []
  if layout.has_cues { line_text(layout, verse, describe_jump(jump).bytes) } else { [] }
}

spec fn leg_text(layout: Layout, song: Song, leg: Leg, verse: Count) -> [u8] {
  leg.steps.flat_map(step => step_text(layout, song, step, verse))
}

// Only the wording of a cue, and the widths, are taken from the code.
spec fn step_text(layout: Layout, song: Song, step: Step, verse: Count) -> [u8] {
  if step is :bar(at) and song.items.get(at) is some(:bar(bar)) {
    return line_text(
      layout,
      verse,
      bar_text(layout, bar, verses_so_far(song, at, words_verse(song, at, verse))),
    )
  }

  if layout.has_cues {
    line_text(layout, verse, layout.describe(song, step, verse).bytes)
  } else {
    []
  }
}

// Whose words a verse sings. If it's only in a passage by standing in for the last, they're the
// last's.
spec fn words_verse(song: Song, at: Size, verse: Count) -> Count {
  passage = song.passages.first_where(around => is_in_passage(around, at)) else return verse
  if verse == song.last_sung and not passage.verses.names(verse) { song.verses } else { verse }
}

// How many of the verses from 1 to this one the bar at this position is for.
spec fn verses_so_far(song: Song, at: Size, verse: Count) -> Int {
  passage = song.passages.first_where(around => is_in_passage(around, at)) else return verse
  passage.verses.named_up_to(verse)
}

spec fn bar_text(layout: Layout, bar: Bar, nth: Int) -> [u8] {
  words = bar.words.get(if bar.words.size == 1 { 0 } else { nth - 1 }) else return bar.name.bytes
  if words.size == 0 { return bar.name.bytes }
  unicode.pad_end(bar.name, layout.name_width).bytes + "  ".bytes + words.bytes
}

spec fn line_text(layout: Layout, verse: Count, rest: [u8]) -> [u8] {
  "verse ".bytes + "{verse}".pad_end(layout.verse_width).bytes + "  ".bytes + rest + ['\n']
}

// The widths line up the names and the words in columns.
type Layout { verse_width: Int, name_width: Int, has_cues: Bool }

fn Layout.new(song: Song, has_cues: Bool) -> Layout {
  claim result.has_cues == has_cues

  var name_width = 0
  for item in song.items {
    if item is :bar(bar) {
      name_width = max(name_width, unicode.display_width(bar.name))
    }
  }

  Layout { verse_width: "{song.verses}".size, name_width, has_cues }
}

// Says which of a bar's own verses this is: the first, the second and so on. A verse that only
// sings the bar by standing in for the last has the last verse's words.
fn nth_verse(song: Song, at: Size, verse: Count) -> Int {
  claim result == verses_so_far(song, at, words_verse(song, at, verse))

  passage = passage_at(song.passages, at) else return verse
  is_standing_in = verse == song.last_sung and not passage.verses.has(verse)
  passage.verses.count_up_to(if is_standing_in { song.verses } else { verse })
}

fn Layout.describe_bar(self, bar: Bar, nth: Int) -> Text {
  words = bar.words_in(nth)
  if words.is_empty() { bar.name } else { "{unicode.pad_end(bar.name, @name_width)}  {words}" }
}

fn describe_jump(jump: Jump) -> Text {
  target = if jump.target == 0 { "the beginning" } else { "the segno" }
  repeats = if jump.with_repeats { "with" } else { "without" }
  "> jump on line {jump.place.line}: back to {target}, {repeats} repeats"
}

fn Layout.describe(self, song: Song, step: Step, verse: Count) -> Text {
  match step {
    :bar(at) => @describe_bar(song.bar_at(at), nth_verse(song, at, verse))
    :take_ending(_, pass) => "> ending {pass}"
    :go_back(repeat, pass) => "> repeat: pass {pass} of {song.repeats[repeat].passes}"
    :skip(passage) => "> skip the passage on line {song.passages[passage].place.line}"
    :leave(:fine) => "> fine"
    :leave(:coda) => if verse == song.last_sung { "> to the coda" } else { "> to the next verse" }
  }
}

fn Layout.line(self, verse: Count, rest: Str) -> Text {
  claim result.bytes == line_text(self, verse, rest.bytes)

  "verse {"{verse}".pad_end(@verse_width)}  {rest}\n"
}

fn Layout.print_step(self, song: Song, step: Step, verse: Count) {
  claim io.printed() == step_text(self, song, step, verse)

  if @has_cues or step is :bar(_) { Stdout.write(@line(verse, @describe(song, step, verse))) }
}

fn Layout.print_leg(self, song: Song, leg: Leg, verse: Count) {
  claim io.printed() == leg_text(self, song, leg, verse)

  for step in leg.steps { @print_step(song, step, verse) }
}

fn Layout.print_verse(self, unfolded: Unfolded, verse: Count) {
  claim io.printed() == verse_text(self, unfolded.song, unfolded.route, verse)

  for leg in unfolded.legs_in(verse) {
    if @has_cues and leg.after is some(jump) { Stdout.write(@line(verse, describe_jump(jump))) }
    @print_leg(unfolded.song, leg, verse)
  }
}

// The output is buffered, so it takes a flush to learn whether any was lost.
pub fn print(unfolded: Unfolded, has_cues: Bool) {
  claim io.printed() == text(unfolded.song, unfolded.route, has_cues)

  Unfolded { song, route } = unfolded
  layout = Layout(song, has_cues)
  var done = 0
  while song.chosen.next_after(done) is some(verse) {
    invariant io.printed() == verses_text(layout, song, route, done)

    proof cut_verses_have_no_text(layout, song, route, done, verse - 1)
    layout.print_verse(unfolded, verse)
    done = verse
  }

  proof cut_verses_have_no_text(layout, song, route, done, song.verses)
  if route.coda is some(coda) { layout.print_leg(song, coda, song.last_sung) }
}
