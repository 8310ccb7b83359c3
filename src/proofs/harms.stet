// Shows that singers who keep to the rules come to no harm. The lemmas follow them along a leg:
// they have taken its first `done` steps, and are looking at position `at`.
part of harms

pub proof fn rules_do_no_harm(song: Song, route: Route) {
  require rules.is_route(song, route)
  claim is_harmless(song, route)

  prove every verse in 1..=song.verses {
    if song.chosen.names(verse) { is_harmless_verse(song, verse, rules.legs_of(route, verse)) }
  } by {
    rules.each_verse_has_its_legs(song, route, verse)
    verse_does_no_harm(song, verse, rules.legs_of(route, verse))
  }

  // The coda is one more leg.
  if route.coda is some(coda) {
    leg_does_no_harm(song, song.last_sung, coda, song.coda_at, song.items.size)
  }
}

proof fn verse_does_no_harm(song: Song, verse: Count, legs: [Leg]) {
  require rules.is_verse(song, verse, legs)
  claim is_harmless_verse(song, verse, legs)

  prove every jumps_taken, leg in legs {
    to = rules.stop_of(song, verse, jumps_taken)
    is_harmless_leg(song, verse, leg, leg.after?.target else 0, to)
  } by {
    leg_does_no_harm(
      song,
      verse,
      leg,
      leg.after?.target else 0,
      rules.stop_of(song, verse, jumps_taken),
    )
  }
}

// Between them, a verse's legs go by all the music up to where the last one stops.
pub proof fn due_bar_is_sung(song: Song, verse: Count, legs: [Leg], at: Size) {
  require rules.is_verse(song, verse, legs)
  claim if is_due(song, verse, at) and at < rules.stop_of(song, verse, legs.size - 1) {
    any leg in legs { leg.steps.has(:bar(at)) }
  }

  verse_does_no_harm(song, verse, legs)
  if is_due(song, verse, at) and at < rules.stop_of(song, verse, legs.size - 1) {
    sung_by_leg(song, verse, legs, at, legs.size - 1)
  }
}

pub proof fn due_coda_bar_is_sung(song: Song, coda: Leg, at: Size) {
  require rules.is_leg(song, song.last_sung, coda, song.coda_at, song.items.size)
  claim if is_due(song, song.last_sung, at) and at >= song.coda_at { coda.steps.has(:bar(at)) }

  leg_does_no_harm(song, song.last_sung, coda, song.coda_at, song.items.size)
  rest_of_coda_has_no_exit(song, song.last_sung, coda, 0, song.coda_at)
}

proof fn sung_by_leg(song: Song, verse: Count, legs: [Leg], at: Size, jumps_taken: Size) {
  require rules.is_verse(song, verse, legs), is_harmless_verse(song, verse, legs)
  require is_due(song, verse, at)
  require jumps_taken < legs.size, at < rules.stop_of(song, verse, jumps_taken)
  claim any leg in legs { leg.steps.has(:bar(at)) }
  decreases jumps_taken

  if jumps_taken > 0 and at < rules.jumps_of(song, verse)[jumps_taken - 1].at {
    sung_by_leg(song, verse, legs, at, jumps_taken - 1)
    return
  }
}

proof fn leg_does_no_harm(song: Song, verse: Count, leg: Leg, from: Size, to: Size) {
  require rules.is_leg(song, verse, leg, from, to), to <= song.items.size
  require is_outside_endings(song.items, from), is_outside_repeats(song.repeats, to)
  require not is_rubbed_out(song, verse, from)
  claim is_harmless_leg(song, verse, leg, from, to)

  rest_sings_own_bars(song, verse, leg, from, to, 0, from)
  if leg.after is some(jump) and not jump.with_repeats {
    rest_avoids_earlier_endings(song, verse, leg, from, to, 0, from)
  }

  rest_skips_no_bar(song, verse, leg, from, to, 0, from)
  prove every index, repeat in song.repeats {
    every bar in from..to {
      if is_owed(leg, repeat, from, to) and is_on_every_pass(song, verse, repeat, bar) {
        leg.steps.count_of(:bar(bar)) >= repeat.passes
      }
    }
  } by {
    rest_drops_no_pass(song, verse, leg, from, to, 0, from, index, bar)
  }
}

spec fn is_on_leg(
  song: Song,
  verse: Count,
  leg: Leg,
  from: Size,
  to: Size,
  done: Int,
  at: Int,
) -> Bool {
  opaque
  rules.is_leg(song, verse, leg, from, to)
    and 0 <= done <= leg.steps.size
    and 0 <= at
    and to <= song.items.size
    and leg.steps.get(done) == rules.read_on(song, verse, leg.after, leg.steps[..done], at, to)
}

proof fn moves_on(song: Song, verse: Count, leg: Leg, from: Size, to: Size, done: Int, at: Int) {
  require is_on_leg(song, verse, leg, from, to, done, at)
  claim 0 <= done <= leg.steps.size and 0 <= at and to <= song.items.size
  claim if at >= to { done == leg.steps.size }
  claim if at < to {
    match rules.step_at(song, verse, leg.after, leg.steps[..done], at) {
      none => is_on_leg(song, verse, leg, from, to, done, rules.past(song, at))
      some(step) => leg.steps.get(done) == step and match rules.resumes_at(song, step) {
        some(next) => is_on_leg(song, verse, leg, from, to, done + 1, next)
        none => done + 1 == leg.steps.size
      }
    }
  }
}

// No move leads into a passage but through its opening brace.
proof fn rest_sings_own_bars(
  song: Song,
  verse: Count,
  leg: Leg,
  from: Size,
  to: Size,
  done: Int,
  at: Int,
) {
  require is_on_leg(song, verse, leg, from, to, done, at), 0 <= done <= leg.steps.size
  require not is_rubbed_out(song, verse, at)
  claim every i in done..leg.steps.size {
    if leg.steps[i] is :bar(bar) { not is_rubbed_out(song, verse, bar) }
  }

  decreases (leg.steps.size - done, max(to - at, 0))

  if at >= to { return }
  step = rules.step_at(song, verse, leg.after, leg.steps[..done], at)
    else return rest_sings_own_bars(song, verse, leg, from, to, done, rules.past(song, at))

  if rules.resumes_at(song, step) is some(next) {
    rest_sings_own_bars(song, verse, leg, from, to, done + 1, next)
  }
}

proof fn rest_avoids_earlier_endings(
  song: Song,
  verse: Count,
  leg: Leg,
  from: Size,
  to: Size,
  done: Int,
  at: Int,
) {
  require is_on_leg(song, verse, leg, from, to, done, at), 0 <= done <= leg.steps.size
  require leg.after is some(jump) and not jump.with_repeats
  require is_open_after_jump(song, at)
  claim every i in done..leg.steps.size {
    if leg.steps[i] is :bar(bar) { is_open_after_jump(song, bar) }
  }

  decreases (leg.steps.size - done, max(to - at, 0))

  if at >= to { return }
  step = rules.step_at(song, verse, leg.after, leg.steps[..done], at)
    else return rest_avoids_earlier_endings(song, verse, leg, from, to, done, rules.past(song, at))

  if rules.resumes_at(song, step) is some(next) {
    rest_avoids_earlier_endings(song, verse, leg, from, to, done + 1, next)
  }
}

// A bar that's due, and that singers have gone past, is in a repeat that will bring them back. No
// repeat has gone beyond its last pass.
spec fn will_return(
  song: Song,
  verse: Count,
  after: Jump?,
  steps: [Step],
  from: Size,
  at: Int,
) -> Bool {
  if any index, repeat in song.repeats { rules.pass_begun(song, steps, index) > repeat.passes } {
    return false
  }

  every missed in from..min(at, song.items.size) {
    if is_due(song, verse, missed) and not steps.has(:bar(missed)) {
      any index, repeat in song.repeats {
        repeat.start <= missed < at <= repeat.end
          and rules.current_pass(song, after, steps, index) < repeat.passes
      }
    }
  }
}

proof fn will_return_past(
  song: Song,
  verse: Count,
  after: Jump?,
  steps: [Step],
  from: Size,
  at: Size,
) {
  require at < song.items.size, will_return(song, verse, after, steps, from, at)
  require rules.step_at(song, verse, after, steps, at) is none
  claim will_return(song, verse, after, steps, from, rules.past(song, at))
}

proof fn rest_skips_no_bar(
  song: Song,
  verse: Count,
  leg: Leg,
  from: Size,
  to: Size,
  done: Int,
  at: Int,
) {
  require is_on_leg(song, verse, leg, from, to, done, at), 0 <= done <= leg.steps.size
  require is_outside_repeats(song.repeats, to), not is_rubbed_out(song, verse, at)
  require leg.steps[..done].last() is not some(:leave(_))
  require will_return(song, verse, leg.after, leg.steps[..done], from, at)
  claim skips_no_bar(song, verse, leg, from, to)
  decreases (leg.steps.size - done, max(to - at, 0))

  if at >= to { return }
  step = rules.step_at(song, verse, leg.after, leg.steps[..done], at) else {
    will_return_past(song, verse, leg.after, leg.steps[..done], from, at)
    return rest_skips_no_bar(song, verse, leg, from, to, done, rules.past(song, at))
  }

  next = rules.resumes_at(song, step) else {
    prove sings_all_between(song, verse, leg.steps, from, at)
    return
  }

  rest_skips_no_bar(song, verse, leg, from, to, done + 1, next)
}

// How many of this repeat's passes have sung the bar.
spec fn passes_sung(song: Song, steps: [Step], at: Int, index: Size, bar: Size) -> Int {
  repeat = song.repeats.get(index) else return 0
  if at > repeat.end { return repeat.passes }
  rules.pass_begun(song, steps, index) - if at <= bar { 1 } else { 0 }
}

proof fn rest_drops_no_pass(
  song: Song,
  verse: Count,
  leg: Leg,
  from: Size,
  to: Size,
  done: Int,
  at: Int,
  index: Size,
  bar: Size,
) {
  require is_on_leg(song, verse, leg, from, to, done, at), 0 <= done <= leg.steps.size
  require index < song.repeats.size, is_owed(leg, song.repeats[index], from, to)
  require is_on_every_pass(song, verse, song.repeats[index], bar)
  require leg.steps[..done].count_of(:bar(bar))
    >= passes_sung(song, leg.steps[..done], at, index, bar)
  claim leg.steps.count_of(:bar(bar)) >= song.repeats[index].passes
  decreases (leg.steps.size - done, max(to - at, 0))

  moves_on(song, verse, leg, from, to, done, at)
  if at >= to { return }
  step = rules.step_at(song, verse, leg.after, leg.steps[..done], at)
    else return rest_drops_no_pass(
      song,
      verse,
      leg,
      from,
      to,
      done,
      rules.past(song, at),
      index,
      bar,
    )

  if rules.resumes_at(song, step) is some(next) {
    rest_drops_no_pass(song, verse, leg, from, to, done + 1, next, index, bar)
  }
}

proof fn rest_of_coda_has_no_exit(song: Song, verse: Count, coda: Leg, done: Int, at: Int) {
  require is_on_leg(song, verse, coda, song.coda_at, song.items.size, done, at)
  require 0 <= done <= coda.steps.size, at >= song.coda_at
  claim every i in done..coda.steps.size { coda.steps[i] is not :leave(_) }
  decreases (coda.steps.size - done, max(song.items.size - at, 0))

  if at >= song.items.size { return }
  step = rules.step_at(song, verse, coda.after, coda.steps[..done], at)
    else return rest_of_coda_has_no_exit(song, verse, coda, done, rules.past(song, at))

  if rules.resumes_at(song, step) is some(next) {
    rest_of_coda_has_no_exit(song, verse, coda, done + 1, next)
  }
}
