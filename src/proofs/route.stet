// Shows that the budget lasts for any song that has a route within the limit.
part of route

proof fn legs_agree(song: Song, a: Leg, b: Leg, from: Size, to: Size, done: Size) {
  require a.after == b.after, rules.is_leg(song, a, from, to), rules.is_leg(song, b, from, to)
  require done <= a.steps.size, done <= b.steps.size, a.steps[..done] == b.steps[..done]
  claim a == b
  decreases a.steps.size - done

  if done < a.steps.size { legs_agree(song, a, b, from, to, done + 1) }
}

proof fn route_begins_with(song: Song, route: Route, legs: [Leg]) {
  require rules.is_route(song, route), legs.is_empty() or rules.are_first_legs(song, legs)
  claim legs.is_prefix_of(route.legs)

  prove every i in 0..legs.size { legs[i] == route.legs[i] } by {
    legs_agree(
      song,
      legs[i],
      route.legs[i],
      legs[i].after?.target else 0,
      rules.stop_of(song, i),
      0,
    )
  }
}

proof fn next_leg_fits(song: Song, route: Route, legs: [Leg], max_steps: Int) {
  require rules.is_route_within(song, route, max_steps)
  require legs.is_empty() or rules.are_first_legs(song, legs)
  require legs.size <= song.jumps.size, every i in 0..legs.size - 1 { song.jumps[i].until is none }
  claim has_next_leg(song, route, legs, max_steps)

  route_begins_with(song, route, legs)
}

spec fn has_next_leg(song: Song, route: Route, legs: [Leg], max_steps: Int) -> Bool {
  route.legs.get(legs.size) is some(next)
    and rules.is_nth_leg(song, next, legs.size)
    and (if next.after?.until is some(exit) { next.steps.last() == :leave(exit) })
    and rules.steps_in_legs(song, legs) + song.verses + next.steps.size * song.verses <= max_steps
}

proof fn next_leg_is_affordable(song: Song, legs: [Leg], max_steps: Int) {
  require legs.is_empty() or rules.are_first_legs(song, legs)
  require legs.size <= song.jumps.size, every i in 0..legs.size - 1 { song.jumps[i].until is none }
  claim every route: Route {
    if rules.is_route_within(song, route, max_steps) { has_next_leg(song, route, legs, max_steps) }
  } by {
    next_leg_fits(song, route, legs, max_steps)
  }
}

proof fn coda_is_affordable(song: Song, legs: [Leg], max_steps: Int) {
  require rules.are_first_legs(song, legs)
  claim every route: Route {
    if rules.is_route_within(song, route, max_steps) and legs.last()?.after?.until == :coda {
      route.coda is some(coda)
        and coda.after == legs.last()?.after
        and rules.is_leg(song, coda, song.coda_at, song.items.size)
        and rules.steps_in_legs(song, legs) + coda.steps.size <= max_steps
    }
  } by {
    route_begins_with(song, route, legs)
  }
}
