// Shows what cutting verses does to the text.
part of listing

proof fn cut_verses_have_no_text(layout: Layout, song: Song, route: Route, after: Int, to: Int) {
  require 0 <= after <= to <= song.verses
  require every verse in after + 1..=to { not song.chosen.names(verse) }
  claim verses_text(layout, song, route, to) == verses_text(layout, song, route, after)
  decreases to

  if after < to { cut_verses_have_no_text(layout, song, route, after, to - 1) }
}
