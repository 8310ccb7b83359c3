// Turns a song's source into a Song, or fails with its first Mistake.
import ./song { Bar, Item, Place, Song, mistake }
import ./tokens { Token }

type Parser { items: List<Item> = [], bar_places: Map<Text, Place> = Map() }

pub fn parse(source: Str) -> Song {
  var parser = Parser {}
  for token in tokens.tokenize(source) { parser.add(token) }
  parser.finish()
}

fn Parser.add(edit self, token: Token) {
  match token.symbol {
    :name(name) => @add_bar(name, token.place)
  }
}

fn Parser.add_bar(edit self, name: Str, place: Place) {
  if @bar_places.get(name) is some(first) {
    fail mistake(place, "there is already a bar named {name}, on line {first.line}")
  }

  @bar_places[name] = place
  @items.push(:bar(Bar { name, place }))
}

fn Parser.finish(take self) -> Song {
  if @bar_places.is_empty() {
    fail mistake(Place { line: 1, column: 1 }, "the song has no bars")
  }

  Song { items: @items }
}
