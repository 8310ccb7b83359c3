// Turns a song's source into a Song, or fails with its first Mistake.
import ./song { Bar, Count, Item, Place, Repeat, Song, mistake }
import ./tokens { Symbol, Token }

// A repeat while it's being read. It has an `end` once its closing sign has been found.
type Draft { place: Place, start: Size, end: Size? = none, times: Count? = none }

type Parser {
  verses: Count? = none,
  items: List<Item> = [],
  repeats: List<Draft> = [],
  open_repeats: List<Size> = [],  // The innermost is last.
  bar_places: Map<Text, Place> = Map(),
  previous: Symbol? = none,
}

pub fn parse(source: Str) -> Song {
  var parser = Parser {}
  for token in tokens.tokenize(source) { parser.add(token) }
  parser.finish()
}

fn Parser.add(edit self, token: Token) {
  place = token.place
  match token.symbol {
    :name(name) => @add_bar(name, place)
    :words(words) => @add_words(words, place)
    :verses(count) => @set_verses(count, place)
    :repeat_start => @open_repeat(place)
    :repeat_end => @close_repeat(place)
    :times(count) => @set_times(count, place)
  }

  @previous = token.symbol
}

fn Parser.set_verses(edit self, count: Count, place: Place) {
  if @previous is not none {
    fail mistake(place, "the number of verses has to come first")
  }

  @verses = count
}

fn Parser.add_bar(edit self, name: Str, place: Place) {
  if @bar_places.get(name) is some(first) {
    fail mistake(place, "there is already a bar named {name}, on line {first.line}")
  }

  @bar_places[name] = place
  @items.push(:bar(Bar { name, place }))
}

fn Parser.add_words(edit self, words: Str, place: Place) {
  if @previous is not some(:name(_) | :words(_)) {
    fail mistake(place, "words have to come right after their bar")
  }

  :bar(bar) = edit @items[@items.size - 1] else panic("the last token was a bar or its words")
  bar.words.push(words)
}

fn Parser.open_repeat(edit self, place: Place) {
  @open_repeats.push(@repeats.size)
  @repeats.push(Draft { place, start: @items.size })
}

fn Parser.close_repeat(edit self, place: Place) {
  repeat = @open_repeats.pop() else fail mistake(place, "this :| has no |: before it")
  @repeats[repeat].end = @items.size
  @items.push(:repeat_end(repeat))
}

fn Parser.set_times(edit self, count: Count, place: Place) {
  if @previous is not some(:repeat_end) {
    fail mistake(place, "x{count} has to come right after :|")
  }

  @repeats[@just_closed()].times = count
}

fn Parser.just_closed(self) -> Size {
  some(:repeat_end(repeat)) = @items.last() else panic("the last item closed a repeat")
  repeat
}

fn Draft.finish(self) -> Repeat {
  end = @end else fail mistake(@place, "this |: has no :| after it")
  Repeat { start: @start, end, passes: @times else 2 }
}

fn check_words(bar: Bar, verses: Count) {
  if bar.words.size > 1 and bar.words.size != verses {
    found = "bar {bar.name} has words for {bar.words.size} verses"
    fail mistake(bar.place, "{found}, but the song has {verses}")
  }
}

fn Parser.finish(take self) -> Song {
  if @bar_places.is_empty() {
    fail mistake(Place { line: 1, column: 1 }, "the song has no bars")
  }

  verses = @verses else 1
  for item in @items {
    if item is :bar(bar) { check_words(bar, verses) }
  }

  Song { verses, items: @items, repeats: @repeats.map(draft => draft.finish()) }
}
