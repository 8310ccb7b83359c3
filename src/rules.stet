// Says which route a song has, for the claims in route.stet. None of this runs, and it calls none
// of the code that it judges.
part proofs/rules

import ./route { Leg, Route, Step }
import ./song { Count, Ending, Jump, Repeat, Song, is_rubbed_out, names_verse }

// Each chosen verse has its legs, and the only way into the coda is for the highest of them to
// leave for it.
pub spec fn is_route(song: Song, route: Route) -> Bool {
  if route.verses.size != distinct_verses(song) or not are_first_verses(song, route.verses) {
    return false
  }

  after = route.verses[route.verses.size - 1].last()?.after
  match route.coda {
    none => after?.until != :coda
    some(coda) => after?.until == :coda
      and coda.after == after
      and is_leg(song, song.last_sung, coda, song.coda_at, song.items.size)
  }
}

// In a song with no passages, the first verse stands for them all.
pub spec fn distinct_verses(song: Song) -> Count {
  if song.passages.size == 0 { 1 } else { song.last_sung }
}

// This one of the distinct verses stands for none that's chosen.
pub spec fn is_cut(song: Song, verse: Int) -> Bool {
  song.passages.size > 0 and not song.chosen.names(verse)
}

pub spec fn legs_of(route: Route, verse: Count) -> [Leg] {
  legs = route.verses.get(if route.verses.size == 1 { 0 } else { verse - 1 }) else return []
  legs
}

pub spec fn are_first_verses(song: Song, verses: [List<Leg>]) -> Bool {
  verses.size <= distinct_verses(song) and every index, legs in verses {
    if is_cut(song, index + 1) { legs.size == 0 } else { is_verse(song, index + 1, legs) }
  }
}

// A verse takes its jumps in the order that they're written, up to the first that asks for an exit.
// It has to reach that exit.
pub spec fn is_verse(song: Song, verse: Count, legs: [Leg]) -> Bool {
  if not are_first_legs(song, verse, legs) { return false }

  last = legs[legs.size - 1]
  exit = last.after?.until else return legs.size == jumps_of(song, verse).size + 1
  last.steps.last() == :leave(exit)
}

pub spec fn jumps_of(song: Song, verse: Count) -> [Jump] {
  song.jumps.filter(jump => not is_rubbed_out(song, verse, jump.at))
}

pub spec fn is_route_within(song: Song, route: Route, max_steps: Int) -> Bool {
  opaque
  is_route(song, route) and step_count(song, route) <= max_steps
}

pub spec fn is_verse_within(song: Song, verse: Count, legs: [Leg], max_steps: Int) -> Bool {
  opaque
  is_verse(song, verse, legs) and steps_in_legs(song, legs) <= max_steps
}

// Each verse has a step for its start or its jump at the head of each leg. The coda counts once.
pub spec fn step_count(song: Song, route: Route) -> Int {
  steps_in_verses(song, route.verses) + (route.coda?.steps.size else 0)
}

pub spec fn steps_in_verses(song: Song, verses: [List<Leg>]) -> Int {
  verses.sum(legs => steps_in_legs(song, legs))
}

pub spec fn steps_in_legs(song: Song, legs: [Leg]) -> Int {
  legs.sum(leg => times_sung(song) + leg.steps.size * times_sung(song))
}

// How many verses each of the distinct ones stands for, unless it's cut.
pub spec fn times_sung(song: Song) -> Count {
  if song.passages.size == 0 { song.chosen.named_up_to(song.last_sung) } else { 1 }
}

pub spec fn are_first_legs(song: Song, verse: Count, legs: [Leg]) -> Bool {
  jumps = jumps_of(song, verse)
  1 <= legs.size <= jumps.size + 1
    and (every jumps_taken, leg in legs { is_nth_leg(song, verse, leg, jumps_taken) })
    and every i in 0..legs.size - 2 { jumps[i].until is none }
}

pub spec fn is_nth_leg(song: Song, verse: Count, leg: Leg, jumps_taken: Int) -> Bool {
  leg.after == jumps_of(song, verse).get(jumps_taken - 1)
    and is_leg(song, verse, leg, leg.after?.target else 0, stop_of(song, verse, jumps_taken))
}

// A leg ends at the next jump, unless its own jump asks for an exit, which has to come before it.
pub spec fn stop_of(song: Song, verse: Count, jumps_taken: Int) -> Size {
  jumps = jumps_of(song, verse)
  if jumps.get(jumps_taken - 1) is some(jump) and jump.until is not none { return jump.at }
  jumps.get(jumps_taken)?.at else song.coda_at
}

// Each step is the one that's due after those before it, and none is due after the last.
pub spec fn is_leg(song: Song, verse: Count, leg: Leg, from: Size, to: Size) -> Bool {
  every done in 0..=leg.steps.size {
    leg.steps.get(done) == next_step(song, verse, leg.after, leg.steps[..done], from, to)
  }
}

pub spec fn next_step(
  song: Song,
  verse: Count,
  after: Jump?,
  steps: [Step],
  from: Size,
  to: Size,
) -> Step? {
  at = if steps.last() is some(step) { try resumes_at(song, step) } else { from }
  read_on(song, verse, after, steps, at, to)
}

// Where a step leaves singers. There's nothing more to sing after an exit.
pub spec fn resumes_at(song: Song, step: Step) -> Int? {
  match step {
    :bar(at) | :take_ending(at, _) => at + 1
    :go_back(index, _) => (try song.repeats.get(index)).start
    :skip(index) => (try song.passages.get(index)).end + 1
    :leave(_) => none
  }
}

// The first thing that there is to do from position `at` on, for singers who have taken `steps`.
pub spec fn read_on(
  song: Song,
  verse: Count,
  after: Jump?,
  steps: [Step],
  at: Int,
  to: Size,
) -> Step? {
  claim if result is some(:leave(exit)) { after?.until == exit }
  decreases to - at

  if not 0 <= at < min(to, song.items.size) { return none }
  step_at(song, verse, after, steps, at) else read_on(song, verse, after, steps, past(song, at), to)
}

// What singers do when they come to position `at`, if anything.
pub spec fn step_at(song: Song, verse: Count, after: Jump?, steps: [Step], at: Size) -> Step? {
  match try song.items.get(at) {
    :bar(_) => return :bar(at)
    :ending(ending) => {
      pass = current_pass(song, after, steps, ending.repeat)
      if names_pass(ending, pass) { return :take_ending(at, pass) }
    }
    :exit(exit) => if after?.until == exit and is_last_time(song, after, steps, at) {
      return :leave(exit)
    }
    :passage_start(index) => if not names_verse(song, song.passages[index], verse) {
      return :skip(index)
    }
    :passage_end => {}
    :repeat_end(index) => {
      pass = current_pass(song, after, steps, index)
      if pass < song.repeats[index].passes { return :go_back(index, pass + 1) }
    }
  }

  none
}

// Where they look next if there's nothing to do. An ending that isn't taken is skipped whole.
pub spec fn past(song: Song, at: Int) -> Int {
  if song.items.get(at) is some(:ending(ending)) { at + 1 + ending.size } else { at + 1 }
}

pub spec fn names_pass(ending: Ending, pass: Int) -> Bool {
  any range in ending.passes { range.first <= pass <= range.last }
}

// Every repeat around this position is on its last pass.
pub spec fn is_last_time(song: Song, after: Jump?, steps: [Step], at: Int) -> Bool {
  every index, repeat in song.repeats {
    if repeat.start <= at < repeat.end { current_pass(song, after, steps, index) >= repeat.passes }
  }
}

pub spec fn is_taken(repeat: Repeat, after: Jump?) -> Bool {
  repeat.is_always or if after is some(jump) { jump.with_repeats }
}

pub spec fn current_pass(song: Song, after: Jump?, steps: [Step], index: Size) -> Count {
  repeat = song.repeats.get(index) else return 1
  if is_taken(repeat, after) { pass_begun(song, steps, index) } else { repeat.passes }
}

// The pass that singers last went back for. A repeat starts afresh when one that closes later
// sends them back.
pub spec fn pass_begun(song: Song, steps: [Step], index: Size) -> Count {
  step = steps.last() else return 1
  if step is :go_back(other, pass) {
    if other == index { return pass }
    if closing_sign(song, other) > closing_sign(song, index) { return 1 }
  }

  pass_begun(song, steps[..steps.size - 1], index)
}

spec fn closing_sign(song: Song, index: Size) -> Int { song.repeats.get(index)?.end else 0 }
