// Shows that singers who keep to the rules come to no harm. The lemmas follow them along a leg:
// they have taken its first `done` steps, and are looking at position `at`.
part of harms

pub proof fn rules_do_no_harm(song: Song, route: Route) {
  require rules.is_route(song, route)
  claim is_harmless(song, route)

  prove every jumps_taken, leg in route.legs {
    is_harmless_leg(song, leg, leg.after?.target else 0, rules.stop_of(song, jumps_taken))
  } by {
    leg_does_no_harm(song, leg, leg.after?.target else 0, rules.stop_of(song, jumps_taken))
  }

  // The coda is one more leg.
  if route.coda is some(coda) { leg_does_no_harm(song, coda, song.coda_at, song.items.size) }
}

// Between them, the legs go by all the music up to where the last one stops.
pub proof fn due_bar_is_sung(song: Song, route: Route, at: Size) {
  claim if rules.is_route(song, route) and is_due(song, at) {
    (if at < rules.stop_of(song, route.legs.size - 1) {
      any leg in route.legs { leg.steps.has(:bar(at)) }
    }) and if at >= song.coda_at and route.coda is some(coda) { coda.steps.has(:bar(at)) }
  }

  if not rules.is_route(song, route) or not is_due(song, at) { return }
  rules_do_no_harm(song, route)
  if at < rules.stop_of(song, route.legs.size - 1) {
    sung_by_leg(song, route, at, route.legs.size - 1)
  }

  if route.coda is some(coda) { rest_of_coda_has_no_exit(song, coda, 0, song.coda_at) }
}

proof fn sung_by_leg(song: Song, route: Route, at: Size, jumps_taken: Size) {
  require rules.is_route(song, route), is_harmless(song, route), is_due(song, at)
  require jumps_taken < route.legs.size, at < rules.stop_of(song, jumps_taken)
  claim any leg in route.legs { leg.steps.has(:bar(at)) }
  decreases jumps_taken

  if jumps_taken > 0 and at < song.jumps[jumps_taken - 1].at {
    sung_by_leg(song, route, at, jumps_taken - 1)
    return
  }
}

proof fn leg_does_no_harm(song: Song, leg: Leg, from: Size, to: Size) {
  require rules.is_leg(song, leg, from, to), to <= song.items.size
  require is_outside_endings(song.items, from), is_outside_repeats(song.repeats, to)
  claim is_harmless_leg(song, leg, from, to)

  if leg.after is some(jump) and not jump.with_repeats {
    rest_avoids_earlier_endings(song, leg, from, to, 0, from)
  }

  rest_skips_no_bar(song, leg, from, to, 0, from)
  prove every index, repeat in song.repeats {
    every bar in from..to {
      if is_owed(leg, repeat, from, to) and is_on_every_pass(song, repeat, bar) {
        leg.steps.count_of(:bar(bar)) >= repeat.passes
      }
    }
  } by {
    rest_drops_no_pass(song, leg, from, to, 0, from, index, bar)
  }
}

spec fn is_on_leg(song: Song, leg: Leg, from: Size, to: Size, done: Int, at: Int) -> Bool {
  opaque
  rules.is_leg(song, leg, from, to)
    and 0 <= done <= leg.steps.size
    and 0 <= at
    and to <= song.items.size
    and leg.steps.get(done) == rules.read_on(song, leg.after, leg.steps[..done], at, to)
}

proof fn moves_on(song: Song, leg: Leg, from: Size, to: Size, done: Int, at: Int) {
  require is_on_leg(song, leg, from, to, done, at)
  claim 0 <= done <= leg.steps.size and 0 <= at and to <= song.items.size
  claim if at >= to { done == leg.steps.size }
  claim if at < to {
    match rules.step_at(song, leg.after, leg.steps[..done], at) {
      none => is_on_leg(song, leg, from, to, done, rules.past(song, at))
      some(step) => leg.steps.get(done) == step and match rules.resumes_at(song, step) {
        some(next) => is_on_leg(song, leg, from, to, done + 1, next)
        none => done + 1 == leg.steps.size
      }
    }
  }
}

proof fn rest_avoids_earlier_endings(
  song: Song,
  leg: Leg,
  from: Size,
  to: Size,
  done: Int,
  at: Int,
) {
  require is_on_leg(song, leg, from, to, done, at), 0 <= done <= leg.steps.size
  require leg.after is some(jump) and not jump.with_repeats
  require is_open_after_jump(song, at)
  claim every i in done..leg.steps.size {
    if leg.steps[i] is :bar(bar) { is_open_after_jump(song, bar) }
  }

  decreases (leg.steps.size - done, max(to - at, 0))

  if at >= to { return }
  step = rules.step_at(song, leg.after, leg.steps[..done], at)
    else return rest_avoids_earlier_endings(song, leg, from, to, done, rules.past(song, at))

  if rules.resumes_at(song, step) is some(next) {
    rest_avoids_earlier_endings(song, leg, from, to, done + 1, next)
  }
}

// A bar that's due, and that singers have gone past, is in a repeat that will bring them back. No
// repeat has gone beyond its last pass.
spec fn will_return(song: Song, after: Jump?, steps: [Step], from: Size, at: Int) -> Bool {
  if any index, repeat in song.repeats { rules.pass_begun(song, steps, index) > repeat.passes } {
    return false
  }

  every missed in from..min(at, song.items.size) {
    if is_due(song, missed) and not steps.has(:bar(missed)) {
      any index, repeat in song.repeats {
        repeat.start <= missed < at <= repeat.end
          and rules.current_pass(song, after, steps, index) < repeat.passes
      }
    }
  }
}

proof fn will_return_past(song: Song, after: Jump?, steps: [Step], from: Size, at: Size) {
  require at < song.items.size, will_return(song, after, steps, from, at)
  require rules.step_at(song, after, steps, at) is none
  claim will_return(song, after, steps, from, rules.past(song, at))
}

proof fn rest_skips_no_bar(song: Song, leg: Leg, from: Size, to: Size, done: Int, at: Int) {
  require is_on_leg(song, leg, from, to, done, at), 0 <= done <= leg.steps.size
  require is_outside_repeats(song.repeats, to)
  require leg.steps[..done].last() is not some(:leave(_))
  require will_return(song, leg.after, leg.steps[..done], from, at)
  claim skips_no_bar(song, leg, from, to)
  decreases (leg.steps.size - done, max(to - at, 0))

  if at >= to { return }
  step = rules.step_at(song, leg.after, leg.steps[..done], at) else {
    will_return_past(song, leg.after, leg.steps[..done], from, at)
    return rest_skips_no_bar(song, leg, from, to, done, rules.past(song, at))
  }

  next = rules.resumes_at(song, step) else {
    prove sings_all_between(song, leg.steps, from, at)
    return
  }

  rest_skips_no_bar(song, leg, from, to, done + 1, next)
}

// How many of this repeat's passes have sung the bar.
spec fn passes_sung(song: Song, steps: [Step], at: Int, index: Size, bar: Size) -> Int {
  repeat = song.repeats.get(index) else return 0
  if at > repeat.end { return repeat.passes }
  rules.pass_begun(song, steps, index) - if at <= bar { 1 } else { 0 }
}

proof fn rest_drops_no_pass(
  song: Song,
  leg: Leg,
  from: Size,
  to: Size,
  done: Int,
  at: Int,
  index: Size,
  bar: Size,
) {
  require is_on_leg(song, leg, from, to, done, at), 0 <= done <= leg.steps.size
  require index < song.repeats.size, is_owed(leg, song.repeats[index], from, to)
  require is_on_every_pass(song, song.repeats[index], bar)
  require leg.steps[..done].count_of(:bar(bar))
    >= passes_sung(song, leg.steps[..done], at, index, bar)
  claim leg.steps.count_of(:bar(bar)) >= song.repeats[index].passes
  decreases (leg.steps.size - done, max(to - at, 0))

  moves_on(song, leg, from, to, done, at)
  if at >= to { return }
  step = rules.step_at(song, leg.after, leg.steps[..done], at)
    else return rest_drops_no_pass(song, leg, from, to, done, rules.past(song, at), index, bar)

  if rules.resumes_at(song, step) is some(next) {
    rest_drops_no_pass(song, leg, from, to, done + 1, next, index, bar)
  }
}

proof fn rest_of_coda_has_no_exit(song: Song, coda: Leg, done: Int, at: Int) {
  require is_on_leg(song, coda, song.coda_at, song.items.size, done, at)
  require 0 <= done <= coda.steps.size, at >= song.coda_at
  claim every i in done..coda.steps.size { coda.steps[i] is not :leave(_) }
  decreases (coda.steps.size - done, max(song.items.size - at, 0))

  if at >= song.items.size { return }
  step = rules.step_at(song, coda.after, coda.steps[..done], at)
    else return rest_of_coda_has_no_exit(song, coda, done, rules.past(song, at))

  if rules.resumes_at(song, step) is some(next) {
    rest_of_coda_has_no_exit(song, coda, done + 1, next)
  }
}
