// Turns a song's source into a Song, or fails with its first Mistake.
import ./song { Bar, Count, Item, Place, Song, mistake }
import ./tokens { Symbol, Token }

type Parser {
  verses: Count? = none,
  items: List<Item> = [],
  bar_places: Map<Text, Place> = Map(),
  previous: Symbol? = none,
}

pub fn parse(source: Str) -> Song {
  var parser = Parser {}
  for token in tokens.tokenize(source) { parser.add(token) }
  parser.finish()
}

fn Parser.add(edit self, token: Token) {
  place = token.place
  match token.symbol {
    :name(name) => @add_bar(name, place)
    :words(words) => @add_words(words, place)
    :verses(count) => @set_verses(count, place)
  }

  @previous = token.symbol
}

fn Parser.set_verses(edit self, count: Count, place: Place) {
  if @previous is not none {
    fail mistake(place, "the number of verses has to come first")
  }

  @verses = count
}

fn Parser.add_bar(edit self, name: Str, place: Place) {
  if @bar_places.get(name) is some(first) {
    fail mistake(place, "there is already a bar named {name}, on line {first.line}")
  }

  @bar_places[name] = place
  @items.push(:bar(Bar { name, place }))
}

fn Parser.add_words(edit self, words: Str, place: Place) {
  if @previous is not some(:name(_) | :words(_)) {
    fail mistake(place, "words have to come right after their bar")
  }

  :bar(bar) = edit @items[@items.size - 1] else panic("the last token was a bar or its words")
  bar.words.push(words)
}

fn check_words(bar: Bar, verses: Count) {
  if bar.words.size > 1 and bar.words.size != verses {
    found = "bar {bar.name} has words for {bar.words.size} verses"
    fail mistake(bar.place, "{found}, but the song has {verses}")
  }
}

fn Parser.finish(take self) -> Song {
  if @bar_places.is_empty() {
    fail mistake(Place { line: 1, column: 1 }, "the song has no bars")
  }

  verses = @verses else 1
  for item in @items {
    if item is :bar(bar) { check_words(bar, verses) }
  }

  Song { verses, items: @items }
}
