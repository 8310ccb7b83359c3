// Shows that in a song with no passages, the first verse's legs are right for every verse.
part of rules

pub proof fn each_verse_has_its_legs(song: Song, route: Route, verse: Count) {
  require is_route(song, route), verse <= song.verses
  claim is_verse(song, verse, legs_of(route, verse))

  if song.passages.size == 0 { verses_are_alike(song, verse, route.verses[0]) }
}

proof fn verses_are_alike(song: Song, verse: Count, legs: [Leg]) {
  require song.passages.size == 0, is_verse(song, 1, legs)
  claim is_verse(song, verse, legs)
}
