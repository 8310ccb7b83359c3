// Shows that a verse's legs depend only on the music, and on which passages name the verse.
part of rules

pub proof fn each_verse_has_its_legs(song: Song, route: Route, verse: Count) {
  require is_route(song, route), song.chosen.names(verse)
  claim is_verse(song, verse, legs_of(route, verse))

  if song.passages.size == 0 { verses_are_alike(song, verse, song, 1, route.verses[0]) }
}

// This verse of `song` has the same music and passages as verse `twin` of the `other`.
pub spec fn are_alike(song: Song, verse: Count, other: Song, twin: Count) -> Bool {
  song.has_music_of(other) and every passage in song.passages {
    names_verse(song, passage, verse) == names_verse(other, passage, twin)
  }
}

pub proof fn verses_are_alike(song: Song, verse: Count, other: Song, twin: Count, legs: [Leg]) {
  require are_alike(song, verse, other, twin), is_verse(other, twin, legs)
  claim is_verse(song, verse, legs)

  prove every jump in song.jumps {
    is_rubbed_out(song, verse, jump.at) == is_rubbed_out(other, twin, jump.at)
  }

  prove jumps_of(song, verse) == jumps_of(other, twin)
  prove every jumps_taken, leg in legs { is_nth_leg(song, verse, leg, jumps_taken) } by {
    to = stop_of(other, twin, jumps_taken)
    legs_are_alike(song, verse, other, twin, leg, leg.after?.target else 0, to)
  }
}

proof fn legs_are_alike(
  song: Song,
  verse: Count,
  other: Song,
  twin: Count,
  leg: Leg,
  from: Size,
  to: Size,
) {
  require are_alike(song, verse, other, twin), is_leg(other, twin, leg, from, to)
  claim is_leg(song, verse, leg, from, to)

  prove every done in 0..=leg.steps.size {
    leg.steps.get(done) == next_step(song, verse, leg.after, leg.steps[..done], from, to)
  }
}
