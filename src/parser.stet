// Turns a song's source into a Song, or fails with its first Mistake.
part proofs/parser

import ./numbers { VerseRange }
import ./song {
  Bar, Count, Ending, Exit, Item, Jump, Mistake, NumberRange, Passage, Place, Repeat, Song, mistake,
}
import ./tokens { JumpWords, Token }
import ./verse_set { VerseSet }

// An ending whose ] is still to come.
type OpenEnding { place: Place, at: Size }

// A passage whose } is still to come.
type OpenPassage { place: Place, start: Size, verses: VerseSet, lists_last: Bool }

// A repeat while it's being read. It has an `end` once its closing sign has been found.
type Draft {
  place: Place,
  start: Size,
  end: Size? = none,
  times: Count? = none,
  is_always: Bool = false,
  ending_passes: List<NumberRange> = [],  // In rising order, and none overlap.
  open_ending: OpenEnding? = none,
}

type Parser {
  verses: Count? = none,
  items: List<Item> = [],
  repeats: List<Draft> = [],
  open_repeats: List<Size> = [],     // The innermost is last.
  segnos: Map<Count, Size> = Map(),  // The position of each sign, by its number.
  jumps: List<Jump> = [],
  passages: List<Passage> = [],
  unclosed_passage: OpenPassage? = none,
  exits: List<(Exit, Place)> = [],
  coda_at: Size? = none,
  bar_places: Map<Text, Place> = Map(),
}
  // These are what a Song claims, for one that isn't finished yet.
  claim lists_open_repeats(@open_repeats, @repeats)
  claim drafts_match(@items, @repeats)
  claim drafts_nest(@items, @repeats)
  claim open_endings_nest(@items, @repeats)
  claim song.endings_nest(@items)
  claim every _, at in @segnos { stays_outside_endings(@items, @repeats, at) }
  claim every jump in @jumps { stays_outside_endings(@items, @repeats, jump.target) }
  claim if @coda_at is some(at) { stays_outside_endings(@items, @repeats, at) }
  claim every jump in @jumps {
    jump.target <= jump.at <= @items.size and stays_outside_repeats(@repeats, jump.at)
  }
  claim if @coda_at is some(at) { stays_outside_repeats(@repeats, at) }
  claim if @coda_at is some(at) {
    every jump in @jumps { jump.at <= at }
  }
  claim if @coda_at is some(at) { song.has_no_exit_from(@items, at) }
  claim song.has_braces(@items, @passages) and song.are_in_order(@passages)
  claim opening_braces_match(@items, @passages, @unclosed_passage)
  claim song.passages_fit_endings(@items, @passages)
  claim passages_fit_drafts(@repeats, @passages)
  claim if @unclosed_passage is some(open) {
    @coda_at is none and can_close(@items, @repeats, @passages, open.start)
  }
  claim every _, at in @segnos { stays_outside_passages(@passages, @unclosed_passage, at) }
  claim every jump in @jumps {
    stays_outside_passages(@passages, @unclosed_passage, jump.target)
  }
  claim if @coda_at is some(at) {
    every passage in @passages { passage.end < at }
  }

pub fn parse(source: Str) -> Song {
  claim terminates
  claim if succeeds { result.is_whole() }

  var parser = Parser {}
  tokens.each_token(source, (token, previous) => parser.add(token, previous))
  parser.finish()
}

// A reason to refuse the verses that were chosen.
pub data BadChoice { message: Text }

// Reads the verses to sing, of a song that has this many. They're listed as a passage's are.
pub fn parse_choice(list: Str, verses: Count) -> VerseSet {
  claim terminates

  numbers.to_verse_set(numbers.read_verses(list), verses) catch bad {
    fail BadChoice { message: bad.message }
  }
}

fn Parser.add(edit self, token: Token, previous: Token?) {
  place = token.place

  // A } is a mistake after an ending too, but close_passage refuses it with a better message:
  // either it closes nothing, or its passage holds only part of the repeat.
  if previous?.symbol is some(:ending_end)
      and token.symbol is not :ending_start(_) | :repeat_end | :passage_end {
    fail mistake(place, "only another ending or :| can come after an ending")
  }

  match token.symbol {
    :name(name) => @add_bar(name, place)
    :words(words) => @add_words(words, previous, place)
    :verses(count) => @set_verses(count, previous, place)
    :repeat_start => @open_repeat(place)
    :repeat_end => @close_repeat(place)
    :times(count) => @set_times(count, previous, place)
    :ending_start(passes) => @open_ending(passes, place)
    :ending_end => @close_ending(place)
    :passage_start(ranges) => @open_passage(ranges, place)
    :passage_end => @close_passage(place)
    :always => @set_always(previous, place)
    :segno(number) => @add_segno(number, place)
    :jump(words) => @add_jump(words, place)
    :exit(exit) => @add_exit(exit, place)
    :coda => @start_coda(place)
  }
}

fn Parser.set_verses(edit self, count: Count, previous: Token?, place: Place) {
  if previous is not none {
    fail mistake(place, "the number of verses has to come first")
  }

  @verses = count
}

fn Parser.add_bar(edit self, name: Str, place: Place) {
  if @bar_places.get(name) is some(first) {
    fail mistake(place, "there is already a bar named {name}, on line {first.line}")
  }

  @bar_places[name] = place
  @items.push(:bar(Bar { name, place }))
}

fn Parser.add_words(edit self, words: Str, previous: Token?, place: Place) {
  if previous?.symbol is not some(:name(_) | :words(_)) {
    fail mistake(place, "words have to come right after their bar")
  }

  if @coda_at is not none and previous?.symbol is some(:words(_)) {
    fail mistake(
      place,
      "the coda is only sung in the last verse, so its bars have one set of words",
    )
  }

  :bar(bar) = edit @items[@items.size - 1] else panic("the last token was a bar or its words")
  bar.words.push(words)
}

fn Parser.open_repeat(edit self, place: Place) {
  @open_repeats.push(@repeats.size)
  @repeats.push(Draft { place, start: @items.size })
}

fn Parser.close_repeat(edit self, place: Place) {
  repeat = @open_repeats.last() else fail mistake(place, "this :| has no |: before it")
  @expect_in_same_passage(repeat)
  @repeats[repeat].expect_no_open_ending()
  _ = @open_repeats.pop()
  @repeats[repeat].end = @items.size
  @items.push(:repeat_end(repeat))
}

fn Parser.set_times(edit self, count: Count, previous: Token?, place: Place) {
  if previous?.symbol is not some(:repeat_end) {
    fail mistake(place, "x{count} has to come right after :|")
  }

  @repeats[@just_closed()].times = count
}

fn Parser.set_always(edit self, previous: Token?, place: Place) {
  if previous?.symbol is not some(:repeat_end | :times(_)) {
    fail mistake(place, "(always) has to come right after :| or its count")
  }

  @repeats[@just_closed()].is_always = true
}

fn Parser.just_closed(self) -> Size {
  some(:repeat_end(repeat)) = @items.last() else panic("the last item closed a repeat")
  repeat
}

fn Parser.open_ending(edit self, passes: [NumberRange], place: Place) {
  repeat = @open_repeats.last()
    else fail mistake(place, "an ending has to be inside its repeat, before the :|")

  @expect_in_same_passage(repeat)
  edit draft = @repeats[repeat]
  draft.expect_no_open_ending()
  for range in passes { draft.add_passes(range, place) }
  draft.open_ending = OpenEnding { place, at: @items.size }
  @items.push(:ending(Ending { repeat, passes, size: 0 }))
}

fn Parser.close_ending(edit self, place: Place) {
  repeat = @open_repeats.last() else fail mistake(place, "this ] has no [ before it")
  @expect_in_same_passage(repeat)
  open = @repeats[repeat].open_ending.take()
    else fail mistake(place, "this ] has no [ before it in the same repeat")

  size = @items.size - open.at - 1
  :ending(ending) = edit @items[open.at] else panic("an ending was opened there")
  ending.size = size
}

fn Parser.open_passage(edit self, ranges: [VerseRange], place: Place) {
  @expect_no_open_passage("another passage", place)
  if @coda_at is not none {
    fail mistake(place, "the coda is only sung in the last verse, so it can't have a passage")
  }

  verses = numbers.to_verse_set(ranges, @verses else 1) catch bad { fail bad.at(place) }
  lists_last = ranges.has(VerseRange { from: :last, to: none })
  @unclosed_passage = OpenPassage { place, start: @items.size, verses, lists_last }
  @items.push(:passage_start(@passages.size))
}

fn Parser.close_passage(edit self, place: Place) {
  open = @unclosed_passage else fail mistake(place, "unexpected character '}'")
  if @open_repeats.last() is some(repeat) and @repeats[repeat].start > open.start {
    fail open.splits_a_repeat()
  }

  @passages.push(Passage {
    place: open.place,
    start: open.start,
    end: @items.size,
    verses: open.verses,
    lists_last: open.lists_last,
  })

  @items.push(:passage_end)
  @unclosed_passage = none
}

// A repeat's endings and closing sign can only be in a passage if its opening sign is.
fn Parser.expect_in_same_passage(self, repeat: Size) {
  if @unclosed_passage is some(open) and @repeats[repeat].start <= open.start {
    fail open.splits_a_repeat()
  }
}

fn OpenPassage.splits_a_repeat(self) -> Mistake {
  mistake(@place, "this passage holds only part of a repeat: its } is missing or misplaced")
}

fn Parser.expect_no_open_passage(self, found: Str, place: Place) {
  if @unclosed_passage is some(open) {
    fail mistake(
      place,
      "the passage on line {open.place.line} is still open, and can't hold {found}",
    )
  }
}

fn Parser.add_segno(edit self, number: Count, place: Place) {
  @expect_no_open_passage("a segno", place)

  // A jump into an ending could land in one that mustn't be sung after a jump.
  if @open_repeats.any(repeat => @repeats[repeat].open_ending is not none) {
    fail mistake(
      place,
      "a segno can't be inside an ending: put it before the endings or after the :|",
    )
  }

  if @segnos.has(number) {
    fail mistake(place, "this segno is already marked: give each its own number, as in (segno 2)")
  }

  @segnos[number] = @items.size
}

fn Parser.add_jump(edit self, words: JumpWords, place: Place) {
  if not @open_repeats.is_empty() {
    fail mistake(place, "a jump can't be inside a repeat: put it after the :|")
  }

  if @coda_at is not none {
    fail mistake(place, "the coda closes the song, so it can't have a jump")
  }

  target = if words.segno is some(number) {
    @segnos.get(number) else fail mistake(place, "this jump's segno has to be marked before it")
  } else {
    0
  }

  @jumps.push(Jump {
    place,
    at: @items.size,
    target,
    until: words.until,
    with_repeats: words.with_repeats,
  })
}

fn Parser.add_exit(edit self, exit: Exit, place: Place) {
  if @coda_at is not none {
    fail mistake(place, "{exit.mark} has to come before the coda")
  }

  @exits.push((exit, place))
  @items.push(:exit(exit))
}

fn Parser.start_coda(edit self, place: Place) {
  if @coda_at is not none { fail mistake(place, "the song already has a coda") }
  if not @open_repeats.is_empty() { fail mistake(place, "the coda can't begin inside a repeat") }
  @expect_no_open_passage("the coda", place)
  @coda_at = @items.size
}

// A (to coda) that no jump asks for is allowed, since its effect is that the coda is never sung.
// An idle (fine) would leave no such trace.
fn Parser.exit_mistakes(self) -> List<Mistake> {
  has_al_fine = @jumps.any(jump => jump.until is some(:fine))
  @exits.filter_map(((exit, place)) => match exit {
    :coda if @coda_at is none => mistake(place, "the song has no (coda) to go to")
    :fine if not has_al_fine => mistake(place, "(fine) needs a jump that says al fine")
    else => none
  })
}

fn Draft.expect_no_open_ending(self) {
  if @open_ending is some(open) { fail mistake(open.place, "this ending has no ] to close it") }
}

// No pass can have two endings, so that there's no doubt which is the last.
fn Draft.add_passes(edit self, range: NumberRange, place: Place) {
  at = @ending_passes.partition_point(earlier => earlier.last < range.first)
  if @ending_passes.get(at) is some(next) and next.first <= range.last {
    fail mistake(place, "pass {max(next.first, range.first)} already has an ending")
  }

  @ending_passes.insert(at, range)
}

fn Draft.passes(self) -> Count { @times else max(@ending_passes.last()?.last else 0, 2) }

// If a repeat has endings, each pass needs one. An ending for a pass that never comes is allowed.
fn Draft.pass_with_no_ending(self) -> Int? {
  if @ending_passes.is_empty() { return none }

  var covered = 0
  for range in @ending_passes {
    if range.first - 1 > covered { break }
    covered = range.last
  }

  if covered < @passes() { covered + 1 } else { none }
}

fn repeat_mistake(draft: Draft) -> Mistake? {
  if draft.end is none { return mistake(draft.place, "this |: has no :| after it") }

  pass = try draft.pass_with_no_ending()
  mistake(draft.place, "pass {pass} of this repeat has no ending (an empty one is [{pass}.])")
}

fn Parser.words_mistakes(self) -> List<Mistake> {
  var mistakes = List<Mistake>()
  for at, item in @items {
    :bar(bar) = item else continue
    if bar.words.size <= 1 { continue }

    (owner, verses) = match song.passage_at(@passages, at) {
      some(passage) => ("its passage", passage.verses.count())
      none => ("the song", Int(@verses else 1))
    }

    if bar.words.size != verses {
      found = "bar {bar.name} has words for {bar.words.size} verses"
      mistakes.push(mistake(bar.place, "{found}, but {owner} has {verses}"))
    }
  }

  mistakes
}

fn Draft.finish(self) -> Repeat {
  end = @end else panic("a song with an open repeat was refused")
  Repeat { start: @start, end, passes: @passes(), is_always: @is_always }
}

fn Parser.finish(take self) -> Song {
  if @bar_places.is_empty() {
    fail mistake(Place { line: 1, column: 1 }, "the song has no bars")
  }

  // These take the whole song to see. All are collected, so that the first written is reported.
  var mistakes = @exit_mistakes() + @words_mistakes() + @repeats.filter_map(repeat_mistake)
  if @unclosed_passage is some(open) {
    mistakes.push(mistake(open.place, "this passage has no } to close it"))
  }

  if mistakes.min_by(found => (found.place.line, found.place.column)) is some(first) { fail first }

  repeats = @repeats.map(draft => draft.finish())
  coda_at = @coda_at else @items.size
  Song(@verses else 1, @items, repeats, @jumps, @passages, coda_at)
}
