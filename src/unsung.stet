// Finds the bars that nobody ever sings. They're the bars that are on no verse's route.
import ./harms
import ./route { Leg, Route }
import ./rules
import ./song { Song }

pub table Reason   | explanation: Str {
  ending_not_taken | "it is in an ending that is never taken"
  after_the_end    | "every verse has ended before it"
  coda_not_entered | "no jump leads to the coda"
}

spec fn verse_sings(legs: [Leg], at: Size) -> Bool {
  any leg in legs { leg.steps.has(:bar(at)) }
}

spec fn sings(route: Route, at: Size) -> Bool {
  (any legs in route.verses { verse_sings(legs, at) })
    or (route.coda is some(coda) and coda.steps.has(:bar(at)))
}

// Returns the positions of those bars, in written order.
pub fn find(song: Song, route: Route) -> List<Size> {
  claim terminates
  claim every at: Size {
    result.has(at) == (song.items.get(at) is some(:bar(_)) and not sings(route, at))
  }

  claim every i in 1..result.size { result[i - 1] < result[i] }

  sung = sung_bars(route)
  var unsung = List<Size>()
  for at, item in song.items {
    if item is :bar(_) and not sung.has(at) { unsung.push(at) }
  }

  unsung
}

fn sung_bars(route: Route) -> Set<Size> {
  claim every at: Size { result.has(at) == sings(route, at) }

  var sung = Set<Size>()
  for index, legs in route.verses {
    invariant every at: Size {
      sung.has(at) == any done in route.verses[..index] { verse_sings(done, at) }
    }

    add_verse(legs, edit sung)
  }

  if route.coda is some(coda) { add_bars(coda, edit sung) }
  sung
}

fn add_verse(legs: [Leg], edit sung: Set<Size>) {
  claim every at: Size {
    sung.has(at) == ((old sung).has(at) or verse_sings(legs, at))
  }

  for index, leg in legs {
    invariant every at: Size {
      sung.has(at) == ((old sung).has(at) or verse_sings(legs[..index], at))
    }

    add_bars(leg, edit sung)
  }
}

fn add_bars(leg: Leg, edit sung: Set<Size>) {
  claim every at: Size {
    sung.has(at) == ((old sung).has(at) or leg.steps.has(:bar(at)))
  }

  for step in leg.steps {
    if step is :bar(at) { sung.add(at) }
  }
}

// Says why the bar at this position, which `find` returned, is never sung.
pub fn reason(song: Song, route: Route, at: Size) -> Reason {
  claim if rules.is_route(song, route)
      and song.items.get(at) is some(:bar(_))
      and not sings(route, at) {
    match result {
      :ending_not_taken => harms.is_in_earlier_ending(song, at)
      :after_the_end => at < song.coda_at
        and any jump in song.jumps { jump.until is not none and jump.at <= at }
      :coda_not_entered => at >= song.coda_at and route.coda is none
    }
  } by {
    harms.due_bar_is_sung(song, song.verses, route.legs_in(song.verses), at)
  }

  if at >= song.coda_at {
    return if route.coda is none { :coda_not_entered } else { :ending_not_taken }
  }

  last_jump = route.legs_in(song.verses).last()?.after
  if last_jump is some(jump) and jump.until is not none and at >= jump.at { return :after_the_end }

  :ending_not_taken
}
