// Finds the bars that nobody ever sings. A song has just one route, so they're the bars off it.
import ./route { Leg, Route }
import ./song { Song }

pub table Reason   | explanation: Str {
  ending_not_taken | "it is in an ending that is never taken"
  after_the_end    | "every verse has ended before it"
  coda_not_entered | "no jump leads to the coda"
}

// Returns the positions of those bars, in written order.
pub fn find(song: Song, route: Route) -> List<Size> {
  var sung = Set<Size>()
  for leg in route.legs { add_bars(leg, edit sung) }
  if route.coda is some(coda) { add_bars(coda, edit sung) }

  var unsung = List<Size>()
  for at, item in song.items {
    if item is :bar(_) and not sung.has(at) { unsung.push(at) }
  }

  unsung
}

fn add_bars(leg: Leg, edit sung: Set<Size>) {
  for step in leg.steps {
    if step is :bar(at) { sung.add(at) }
  }
}

// Says why the bar at this position, which `find` returned, is never sung.
pub fn reason(song: Song, route: Route, at: Size) -> Reason {
  if at >= song.coda_at {
    return if route.coda is none { :coda_not_entered } else { :ending_not_taken }
  }

  last_jump = route.legs.last()?.after
  if last_jump is some(jump) and jump.until is not none and at >= jump.at { return :after_the_end }

  :ending_not_taken
}
