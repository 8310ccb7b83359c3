// Shows that the budget lasts for any song that has a route within the limit.
part of route

proof fn legs_agree(song: Song, verse: Count, a: Leg, b: Leg, from: Size, to: Size, done: Size) {
  require a.after == b.after,
    rules.is_leg(song, verse, a, from, to),
    rules.is_leg(song, verse, b, from, to)
  require done <= a.steps.size, done <= b.steps.size, a.steps[..done] == b.steps[..done]
  claim a == b
  decreases a.steps.size - done

  if done < a.steps.size { legs_agree(song, verse, a, b, from, to, done + 1) }
}

pub proof fn verse_begins_with(song: Song, verse: Count, whole: [Leg], legs: [Leg]) {
  require rules.is_verse(song, verse, whole),
    legs.is_empty() or rules.are_first_legs(song, verse, legs)
  claim legs.is_prefix_of(whole)

  prove every i in 0..legs.size { legs[i] == whole[i] } by {
    legs_agree(
      song,
      verse,
      legs[i],
      whole[i],
      legs[i].after?.target else 0,
      rules.stop_of(song, verse, i),
      0,
    )
  }
}

proof fn next_leg_fits(song: Song, verse: Count, whole: [Leg], legs: [Leg], max_steps: Int) {
  require rules.is_verse_within(song, verse, whole, max_steps), is_unfinished(song, verse, legs)
  claim has_next_leg(song, verse, whole, legs, max_steps)

  verse_begins_with(song, verse, whole, legs)
}

spec fn is_unfinished(song: Song, verse: Count, legs: [Leg]) -> Bool {
  jumps = rules.jumps_of(song, verse)
  (legs.is_empty() or rules.are_first_legs(song, verse, legs))
    and legs.size <= jumps.size
    and every i in 0..legs.size - 1 { jumps[i].until is none }
}

spec fn has_next_leg(song: Song, verse: Count, whole: [Leg], legs: [Leg], max_steps: Int) -> Bool {
  times = rules.times_sung(song)
  whole.get(legs.size) is some(next)
    and rules.is_nth_leg(song, verse, next, legs.size)
    and (if next.after?.until is some(exit) { next.steps.last() == :leave(exit) })
    and rules.steps_in_legs(song, legs) + times + next.steps.size * times <= max_steps
}

proof fn next_leg_is_affordable(song: Song, verse: Count, legs: [Leg], max_steps: Int) {
  require is_unfinished(song, verse, legs)
  claim every whole: List<Leg> {
    if rules.is_verse_within(song, verse, whole, max_steps) {
      has_next_leg(song, verse, whole, legs, max_steps)
    }
  } by {
    next_leg_fits(song, verse, whole, legs, max_steps)
  }
}

proof fn route_begins_with(song: Song, route: Route, verses: [List<Leg>]) {
  require rules.is_route(song, route), rules.are_first_verses(song, verses)
  claim verses.is_prefix_of(route.verses)

  prove every i in 0..verses.size { verses[i] == route.verses[i] } by {
    if not rules.is_cut(song, i + 1) { verse_begins_with(song, i + 1, route.verses[i], verses[i]) }
  }
}

proof fn next_verse_is_affordable(song: Song, verses: [List<Leg>], max_steps: Int) {
  require rules.are_first_verses(song, verses), verses.size < rules.distinct_verses(song)
  require not rules.is_cut(song, verses.size + 1)
  claim every route: Route {
    if rules.is_route_within(song, route, max_steps) {
      left = max_steps - rules.steps_in_verses(song, verses)
      route.verses.get(verses.size) is some(next)
        and rules.is_verse_within(song, verses.size + 1, next, left)
    }
  } by {
    route_begins_with(song, route, verses)
  }
}

proof fn coda_is_affordable(song: Song, verses: [List<Leg>], max_steps: Int) {
  require rules.are_first_verses(song, verses), verses.size == rules.distinct_verses(song)
  claim every route: Route {
    after = verses[verses.size - 1].last()?.after
    if rules.is_route_within(song, route, max_steps) and after?.until == :coda {
      route.coda is some(coda)
        and coda.after == after
        and rules.is_leg(song, song.last_sung, coda, song.coda_at, song.items.size)
        and rules.steps_in_verses(song, verses) + coda.steps.size <= max_steps
    }
  } by {
    route_begins_with(song, route, verses)
  }
}
