// Lays out the sung order, with a line for each bar, and if asked for, a cue for each turn.
import unicode
import ./route { Leg, Route, Step }
import ./song { Bar, Count, Jump, Song }

// The widths line up the names and the words in columns.
type Layout { verse_width: Int, name_width: Int, has_cues: Bool }

fn Layout.new(song: Song, has_cues: Bool) -> Layout {
  var name_width = 0
  for item in song.items {
    if item is :bar(bar) {
      name_width = max(name_width, unicode.display_width(bar.name))
    }
  }

  Layout { verse_width: "{song.verses}".size, name_width, has_cues }
}

fn Layout.describe_bar(self, bar: Bar, verse: Count) -> Text {
  words = bar.words_in(verse)
  if words.is_empty() { bar.name } else { "{unicode.pad_end(bar.name, @name_width)}  {words}" }
}

fn describe_jump(jump: Jump) -> Text {
  target = if jump.target == 0 { "the beginning" } else { "the segno" }
  repeats = if jump.with_repeats { "with" } else { "without" }
  "> jump on line {jump.place.line}: back to {target}, {repeats} repeats"
}

fn Layout.describe(self, song: Song, step: Step, verse: Count) -> Text {
  match step {
    :bar(at) => @describe_bar(song.bar_at(at), verse)
    :take_ending(_, pass) => "> ending {pass}"
    :go_back(repeat, pass) => "> repeat: pass {pass} of {song.repeats[repeat].passes}"
    :leave(:fine) => "> fine"
    :leave(:coda) => if verse == song.verses { "> to the coda" } else { "> to the next verse" }
  }
}

fn Layout.line(self, verse: Count, text: Str) -> Text {
  "verse {"{verse}".pad_end(@verse_width)}  {text}"
}

fn Layout.leg_lines<E>(self, song: Song, leg: Leg, verse: Count, emit: fn(Str) fails E) {
  for step in leg.steps {
    if @has_cues or step is :bar(_) { emit(@line(verse, @describe(song, step, verse))) }
  }
}

pub fn each_line<E>(song: Song, route: Route, has_cues: Bool, emit: fn(Str) fails E) {
  layout = Layout(song, has_cues)
  for verse in 1..=song.verses {
    for leg in route.legs {
      if has_cues and leg.after is some(jump) { emit(layout.line(verse, describe_jump(jump))) }
      layout.leg_lines(song, leg, verse, emit)
    }
  }

  if route.coda is some(coda) { layout.leg_lines(song, coda, song.verses, emit) }
}
