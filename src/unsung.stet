// Finds the bars that nobody ever sings. They're the bars that are on no verse's route.
import ./harms
import ./route { Leg, Performance, Route, Unfolded }
import ./rules
import ./song { Count, Song, is_in_passage, passage_at }

pub table Reason   | explanation: Str {
  ending_not_taken | "it is in an ending that is never taken"
  after_the_end    | "every verse has ended before it"
  coda_not_entered | "no jump leads to the coda"
  coda_too_early   | "the last verse doesn't go to the coda"
  in_a_passage     | "none of its verses reaches it"
}

spec fn verse_sings(legs: [Leg], at: Size) -> Bool {
  any leg in legs { leg.steps.has(:bar(at)) }
}

spec fn sings(route: Route, at: Size) -> Bool {
  (any legs in route.verses { verse_sings(legs, at) })
    or (route.coda is some(coda) and coda.steps.has(:bar(at)))
}

// A bar isn't unsung for being cut, and a verse that stands in for the last may sing bars that the
// whole song doesn't.
spec fn is_unsung_bar(performance: Performance, at: Size) -> Bool {
  performance.whole.song.items.get(at) is some(:bar(_))
    and not sings(performance.whole.route, at)
    and if performance.shortened is some(short) { not sings(short.route, at) }
}

// Returns the positions of those bars, in written order.
pub fn find(performance: Performance) -> List<Size> {
  claim terminates
  claim every at: Size { result.has(at) == is_unsung_bar(performance, at) }
  claim every i in 1..result.size { result[i - 1] < result[i] }

  var sung = sung_bars(performance.whole.route)
  if performance.shortened is some(short) { sung.add_all(sung_bars(short.route)) }

  var unsung = List<Size>()
  for at, item in performance.whole.song.items {
    if item is :bar(_) and not sung.has(at) { unsung.push(at) }
  }

  unsung
}

fn sung_bars(route: Route) -> Set<Size> {
  claim every at: Size { result.has(at) == sings(route, at) }

  var sung = Set<Size>()
  for index, legs in route.verses {
    invariant every at: Size {
      sung.has(at) == any done in route.verses[..index] { verse_sings(done, at) }
    }

    add_verse(legs, edit sung)
  }

  if route.coda is some(coda) { add_bars(coda, edit sung) }
  sung
}

fn add_verse(legs: [Leg], edit sung: Set<Size>) {
  claim every at: Size {
    sung.has(at) == ((old sung).has(at) or verse_sings(legs, at))
  }

  for leg in legs { add_bars(leg, edit sung) }
}

fn add_bars(leg: Leg, edit sung: Set<Size>) {
  claim every at: Size {
    sung.has(at) == ((old sung).has(at) or leg.steps.has(:bar(at)))
  }

  for step in leg.steps {
    if step is :bar(at) { sung.add(at) }
  }
}

// How far the verses get between them. It's worked out once, since there may be many verses and
// many bars to explain. No verse gets to position `end`, unless that's by way of an exit.
pub type Reach { end: Size, has_exit_to_coda: Bool }

pub fn Reach.new(whole: Unfolded) -> Reach {
  claim result.is_of(whole)

  Unfolded { song, route } = whole
  Reach {
    end: route.verses.map(legs => end_of(song, legs)).max() else 0,
    has_exit_to_coda: route.verses.any(legs => legs.last()?.after?.until is some(:coda)),
  }
}

spec fn Reach.is_of(self, whole: Unfolded) -> Bool {
  Unfolded { song, route } = whole
  (every legs in route.verses { end_of(song, legs) <= @end })
    and (@end == 0 or any legs in route.verses { end_of(song, legs) == @end })
    and @has_exit_to_coda == any legs in route.verses { legs.last()?.after?.until == :coda }
}

// A verse never gets past a jump that asks for an exit.
fn end_of(song: Song, legs: [Leg]) -> Size {
  if legs.last()?.after is some(jump) and jump.until is not none { jump.at } else { song.coda_at }
}

spec fn ends_before(legs: [Leg], at: Size) -> Bool {
  legs.last()?.after is some(jump) and jump.until is not none and jump.at <= at
}

spec fn leaves_for_coda(legs: [Leg]) -> Bool {
  legs.last() is some(leg) and harms.leaves_at(leg, :coda)
}

// Says why the bar at this position, which `find` returned, is never sung. It's the whole song's
// reason, unless the bar is in a coda that the shortened song enters.
pub fn reason(performance: Performance, reach: Reach, at: Size) -> Reason {
  proved require reach.is_of(performance.whole)
  spec song = performance.whole.song
  spec route = performance.whole.route
  spec shortened = performance.shortened
  claim if song.is_whole()
      and rules.is_route(song, route)
      and is_unsung_bar(performance, at)
      and if shortened is some(short) {
        short.song.has_music_of(song) and rules.is_route(short.song, short.route)
      } {
    is_in_unsung_coda = at >= song.coda_at and route.coda is none and shortened?.route.coda is none
    is_coda_asked_for = any legs in route.verses { leaves_for_coda(legs) }
    match result {
      :ending_not_taken => harms.is_in_earlier_ending(song, at)
      :after_the_end => at < song.coda_at and every legs in route.verses { ends_before(legs, at) }
      :coda_not_entered => is_in_unsung_coda and not is_coda_asked_for
      :coda_too_early => is_in_unsung_coda and is_coda_asked_for
      :in_a_passage => true
    }
  } by {
    prove every index, legs in route.verses {
      if harms.is_due(song, index + 1, at) and at < end_of(song, legs) { verse_sings(legs, at) }
    } by {
      harms.due_bar_is_sung(song, index + 1, legs, at)
    }

    // Whichever song enters the coda sings all of it but its earlier endings.
    if route.coda is some(coda) { harms.due_coda_bar_is_sung(song, coda, at) }
    if shortened is some(short) and short.route.coda is some(coda) {
      harms.due_coda_bar_is_sung(short.song, coda, at)
    }
  }

  claim (result is :in_a_passage) == any passage in song.passages { is_in_passage(passage, at) }

  whole = performance.whole
  if passage_at(whole.song.passages, at) is not none { return :in_a_passage }
  if at < whole.song.coda_at {
    return if at >= reach.end { :after_the_end } else { :ending_not_taken }
  }

  if whole.route.coda is not none or performance.printed().route.coda is not none {
    return :ending_not_taken
  }

  if reach.has_exit_to_coda { :coda_too_early } else { :coda_not_entered }
}
