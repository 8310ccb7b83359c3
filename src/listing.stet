// Lays out the sung order, with a line for each bar.
import unicode
import ./route { Leg, Route }
import ./song { Bar, Count, Song }

// The widths of the columns, which line up the names and the words.
type Layout { verse_width: Int, name_width: Int }

fn Layout.new(song: Song) -> Layout {
  var name_width = 0
  for item in song.items {
    if item is :bar(bar) {
      name_width = max(name_width, unicode.display_width(bar.name))
    }
  }

  Layout { verse_width: "{song.verses}".size, name_width }
}

fn Layout.bar_line(self, bar: Bar, verse: Count) -> Text {
  label = "verse {"{verse}".pad_end(@verse_width)}"
  words = bar.words_in(verse)
  if words.is_empty() { return "{label}  {bar.name}" }

  "{label}  {unicode.pad_end(bar.name, @name_width)}  {words}"
}

fn Layout.leg_lines<E>(self, song: Song, leg: Leg, verse: Count, emit: fn(Str) fails E) {
  for step in leg.steps {
    if step is :bar(at) { emit(@bar_line(song.bar_at(at), verse)) }
  }
}

pub fn each_line<E>(song: Song, route: Route, emit: fn(Str) fails E) {
  layout = Layout(song)
  for verse in 1..=song.verses {
    for leg in route.legs { layout.leg_lines(song, leg, verse, emit) }
  }

  if route.coda is some(coda) { layout.leg_lines(song, coda, song.verses, emit) }
}
