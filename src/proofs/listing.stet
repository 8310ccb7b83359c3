// Shows what cutting verses does to the text.
part of listing

proof fn cut_verses_have_no_text(layout: Layout, song: Song, route: Route, after: Int, to: Int) {
  require 0 <= after <= to <= song.verses
  require every verse in after + 1..=to { not song.chosen.names(verse) }
  claim verses_text(layout, song, route, to) == verses_text(layout, song, route, after)
  decreases to

  if after < to { cut_verses_have_no_text(layout, song, route, after, to - 1) }
}

// A chosen verse has the lines that it has in the whole song, unless it stands in for the last.
pub proof fn verse_keeps_its_lines(
  whole: Song,
  whole_route: Route,
  short: Song,
  short_route: Route,
  verse: Count,
  has_cues: Bool,
) {
  require whole.is_whole(), rules.is_route(whole, whole_route)
  require short.has_music_of(whole), rules.is_route(short, short_route)
  require short.chosen.names(verse), verse < short.last_sung or verse == whole.verses
  claim verse_text(Layout(short, has_cues), short, short_route, verse)
    == verse_text(Layout(whole, has_cues), whole, whole_route, verse)

  legs = rules.legs_of(whole_route, verse)
  rules.each_verse_has_its_legs(whole, whole_route, verse)
  rules.each_verse_has_its_legs(short, short_route, verse)
  rules.verses_are_alike(short, verse, whole, verse, legs)
  route.verse_begins_with(short, verse, rules.legs_of(short_route, verse), legs)
  prove rules.legs_of(short_route, verse) == legs

  layout = Layout(whole, has_cues)
  prove Layout(short, has_cues) == layout
  prove every leg in legs {
    leg_text(layout, short, leg, verse) == leg_text(layout, whole, leg, verse)
  } by {
    prove every step in leg.steps {
      step_text(layout, short, step, verse) == step_text(layout, whole, step, verse)
    }
  }
}
