// Shows that in a song with no passages, the first verse's legs are right for every verse.
part of rules

pub proof fn each_verse_has_its_legs(song: Song, route: Route, verse: Count) {
  require is_route(song, route), song.chosen.names(verse)
  claim is_verse(song, verse, legs_of(route, verse))

  if song.passages.size == 0 { verses_are_alike(song, verse, route.verses[0]) }
}

proof fn verses_are_alike(song: Song, verse: Count, legs: [Leg]) {
  require song.passages.size == 0, is_verse(song, 1, legs)
  claim is_verse(song, verse, legs)

  prove jumps_of(song, verse) == song.jumps and jumps_of(song, 1) == song.jumps
  prove every jumps_taken, leg in legs { is_nth_leg(song, verse, leg, jumps_taken) } by {
    legs_are_alike(song, verse, leg, leg.after?.target else 0, stop_of(song, 1, jumps_taken))
  }
}

proof fn legs_are_alike(song: Song, verse: Count, leg: Leg, from: Size, to: Size) {
  require song.passages.size == 0, is_leg(song, 1, leg, from, to)
  claim is_leg(song, verse, leg, from, to)

  prove every done in 0..=leg.steps.size {
    leg.steps.get(done) == next_step(song, verse, leg.after, leg.steps[..done], from, to)
  } by {
    at = if leg.steps[..done].last() is some(step) { resumes_at(song, step) else 0 } else { from }
    reads_alike(song, verse, leg.after, leg.steps[..done], at, to)
  }
}

proof fn reads_alike(song: Song, verse: Count, after: Jump?, steps: [Step], at: Int, to: Size) {
  require song.passages.size == 0
  claim read_on(song, verse, after, steps, at, to) == read_on(song, 1, after, steps, at, to)
  decreases max(to - at, 0)

  if 0 <= at < to { reads_alike(song, verse, after, steps, past(song, at), to) }
}
