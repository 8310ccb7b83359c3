// Works out the route that singers take through a song.
part proofs/route

import ./harms
import ./rules
import ./song { Count, Exit, Jump, Mistake, Repeat, Song, mistake, passage_at }
import ./verse_set { VerseSet }

pub type Step =
  | bar(at: Size)
  | take_ending(at: Size, pass: Count)
  | go_back(repeat: Size, pass: Count)  // This begins that pass.
  | skip(passage: Size)
  | leave(Exit)

// What's sung from the start of a verse, or from a jump, until the next jump or an exit.
pub data Leg { after: Jump?, steps: List<Step> }

// `verses` has the legs of each verse up to the last that's sung, and none for one that isn't
// chosen. If the verses share their legs, it has just one list. Only the last verse that's sung
// goes on to the coda.
pub data Route { verses: List<List<Leg>>, coda: Leg? }

// Only a passage can make one verse's legs differ from another's. Without any, they're worked out
// and kept once, however many verses there are.
fn verses_share_legs(song: Song) -> Bool { song.passages.is_empty() }

// The song takes more steps than it was allowed.
pub data TooLong {}

// Counts steps, so that a song that's endless in practice is refused and doesn't fill the memory.
type Budget { left: Int }
  claim @left >= 0

fn Budget.spend(edit self, steps: Count) {
  if steps > @left { fail TooLong {} }
  @left -= steps
}

// A leg that's still to be worked out, with the positions to sing from and up to. `times` is how
// many verses sing them as `verse` does.
type LegPlan { verse: Count, from: Size, to: Size, after: Jump?, times: Count }

spec fn LegPlan.gives(self, song: Song, leg: Leg) -> Bool {
  leg.after == @after and rules.is_leg(song, @verse, leg, @from, @to)
}

fn is_sung_once(repeat: Repeat, after: Jump?) -> Bool {
  after is some(jump) and not jump.with_repeats and not repeat.is_always
}

// Says which pass each repeat is on. It needs no visit to a repeat's start, so a jump can land in
// the middle of one.
type Passes { after: Jump?, returns: Map<Size, Size> = Map() }

// A repeat that's sung once goes straight to its last pass, and so to its last ending.
fn Passes.current(self, song: Song, repeat: Size) -> Count {
  if is_sung_once(song.repeats[repeat], @after) { return song.repeats[repeat].passes }
  (@returns.get(repeat) else 0) + 1
}

// An exit is only taken after a jump that asks for it, and on the last pass of every repeat that
// it's in.
fn Passes.allow_exit(self, song: Song, exit: Exit, at: Size) -> Bool {
  if @after?.until != exit { return false }
  for index, repeat in song.repeats {
    if repeat.start <= at < repeat.end and @current(song, index) < repeat.passes { return false }
  }

  true
}

// `returns` has just the repeats that singers are in, and has them on the right pass.
spec fn Passes.are_right(self, song: Song, steps: [Step], at: Int) -> Bool {
  every index, repeat in song.repeats {
    (if @returns.has(index) { repeat.start <= at <= repeat.end })
      and if at <= repeat.end {
        (@returns.get(index) else 0) + 1 == rules.pass_begun(song, steps, index)
      }
  }
}

fn sing(song: Song, plan: LegPlan, edit budget: Budget) -> Leg {
  claim if succeeds { rules.is_leg(song, plan.verse, result, plan.from, plan.to) }

  claim if succeeds {
    result.after == plan.after and harms.stays_before(result, plan.to)
  }

  claim if succeeds { harms.obeys_jump(song, result) }

  // The rules allow no other leg, and this one is only refused if it's over the budget.
  claim every leg: Leg {
    if plan.gives(song, leg) {
      if succeeds { result == leg } else { leg.steps.size * plan.times > old budget.left }
    }
  }

  claim if succeeds {
    budget.left == old budget.left - result.steps.size * plan.times
  }

  var steps = List<Step>(), passes = Passes { after: plan.after }, at = plan.from
  while at < plan.to {
    // Going back is a step, and everything else moves forward.
    decreases (max(budget.left, 0), plan.to - at)
    invariant passes.after == plan.after and passes.are_right(song, steps, at)
    invariant rules.next_step(song, plan.verse, plan.after, steps, plan.from, plan.to)
      == rules.read_on(song, plan.verse, plan.after, steps, at, plan.to)
    invariant every done in 0..steps.size {
      steps[done]
        == rules.next_step(song, plan.verse, plan.after, steps[..done], plan.from, plan.to)
    }

    invariant budget.left == old budget.left - steps.size * plan.times
    invariant every leg: Leg {
      if plan.gives(song, leg) { steps.is_prefix_of(leg.steps) }
    }

    // With no repeat to take, singers only move forward. Saying so keeps the proof short.
    invariant if plan.after?.with_repeats == false
        and every repeat in song.repeats { not repeat.is_always } {
      every taken in steps {
        if taken is :bar(sung) { sung < at }
      }
    }

    step = advance(song, plan.verse, edit at, edit passes) else continue

    // The step is the one that's due. Saying so here keeps the proof short.
    prove step == rules.next_step(song, plan.verse, plan.after, steps, plan.from, plan.to)
    budget.spend(plan.times)
    steps.push(step)
    if step is :leave(_) { break }
  }

  // Singers have reached the end of the leg or have left, so no step is due.
  prove rules.next_step(song, plan.verse, plan.after, steps, plan.from, plan.to) is none
  Leg { after: plan.after, steps }
}

// Moves on from the item at `at`, and returns the step that singers take there, if any.
fn advance(song: Song, verse: Count, edit at: Size, edit passes: Passes) -> Step? {
  here = at
  at += 1
  match song.items[here] {
    :bar(_) => :bar(here)
    :ending(ending) => {
      pass = passes.current(song, ending.repeat)
      if ending.is_for(pass) { return :take_ending(here, pass) }
      at += ending.size
      none
    }
    :exit(exit) => if passes.allow_exit(song, exit, here) { :leave(exit) } else { none }
    :passage_start(passage) => {
      if song.is_sung_in(song.passages[passage], verse) { return none }
      at = song.passages[passage].end + 1
      :skip(passage)
    }
    :passage_end => none
    :repeat_end(repeat) => {
      pass = passes.current(song, repeat)
      if pass < song.repeats[repeat].passes {
        passes.returns[repeat] = pass
        at = song.repeats[repeat].start
        return :go_back(repeat, pass + 1)
      }

      // If an outer repeat brings singers here again, this one starts afresh.
      _ = passes.returns.swap_remove(repeat)
      none
    }
  }
}

// A verse skips the jumps in other verses' passages.
fn jumps_in(song: Song, verse: Count) -> List<Jump> {
  claim result == rules.jumps_of(song, verse)

  song.jumps.filter(jump => if passage_at(song.passages, jump.at) is some(passage) {
    song.is_sung_in(passage, verse)
  } else {
    true
  })
}

// Where the music that comes before jump number `index` stops. Nobody just walks into the coda.
fn stop_before(song: Song, jumps: [Jump], index: Size) -> Size {
  jumps.get(index)?.at else song.coda_at
}

fn endless_loop(song: Song, verse: Count, jump: Jump, exit: Exit) -> Mistake {
  reason = "singers come back to this jump without being able to leave at a {exit.mark}"

  // With no passage, every verse has the loop, so naming one would send its writer astray.
  which = if song.passages.is_empty() { "" } else { " in verse {verse}" }
  mistake(jump.place, "endless loop: {reason}{which}")
}

// Takes each of the verse's jumps once, in the order that they're written, until one leads to an
// exit. Starting a verse and taking a jump count as steps too.
fn sing_verse(song: Song, verse: Count, edit budget: Budget) -> List<Leg> {
  claim if succeeds { rules.is_verse(song, verse, result) }
  claim if succeeds {
    every leg in result {
      harms.stays_before(leg, song.coda_at) and harms.obeys_jump(song, leg)
    }
  }

  claim if succeeds {
    budget.left == old budget.left - rules.steps_in_legs(song, result)
  }

  claim every whole: List<Leg> {
    if rules.is_verse_within(song, verse, whole, old budget.left) { succeeds }
  }

  times = if verses_share_legs(song) { song.chosen.count_up_to(song.last_sung) } else { 1 }
  jumps = jumps_in(song, verse)
  budget.spend(times)
  opening = LegPlan { verse, from: 0, to: stop_before(song, jumps, 0), after: none, times }
  var legs: List<Leg> = [sing(song, opening, edit budget)]

  for index, jump in jumps {
    invariant legs.size == index + 1 and rules.are_first_legs(song, verse, legs)
    invariant every leg in legs {
      harms.stays_before(leg, song.coda_at) and harms.obeys_jump(song, leg)
    }

    invariant budget.left == old budget.left - rules.steps_in_legs(song, legs)

    proof next_leg_is_affordable(song, verse, legs, old budget.left)
    budget.spend(times)
    to = if jump.until is none { stop_before(song, jumps, index + 1) } else { jump.at }
    leg = sing(song, LegPlan { verse, from: jump.target, to, after: jump, times }, edit budget)
    if jump.until is some(exit) and leg.steps.last() is not some(:leave(_)) {
      fail endless_loop(song, verse, jump, exit)
    }

    legs.push(leg)
    if jump.until is not none { return legs }
  }

  legs
}

fn sing_coda(song: Song, jump: Jump, edit budget: Budget) -> Leg {
  sing(
    song,
    LegPlan {
      verse: song.last_sung,
      from: song.coda_at,
      to: song.items.size,
      after: jump,
      times: 1,
    },
    edit budget,
  )
}

// Works out the verses in order, so an endless loop is reported for the lowest verse that has one.
pub fn unfold(song: Song, max_steps: Count) -> Route {
  claim terminates

  // The route is the one that the rules give, step for step, even for verses that share their legs.
  claim if succeeds { rules.is_route(song, result) }
  claim if succeeds {
    every verse in 1..=song.verses {
      if song.chosen.names(verse) { rules.is_verse(song, verse, rules.legs_of(result, verse)) }
    }
  } by {
    rules.each_verse_has_its_legs(song, result, verse)
  }

  // A song is accepted if, and only if, it has a route that's within the limit.
  claim if succeeds { rules.step_count(song, result) <= max_steps }
  claim every route: Route {
    if rules.is_route_within(song, route, max_steps) { succeeds }
  }

  // A verse begins with no jump behind it, and then takes its jumps in order.
  claim if succeeds {
    every index, legs in result.verses {
      jumps = rules.jumps_of(song, index + 1)
      if not rules.is_cut(song, index + 1) {
        1 <= legs.size <= jumps.size + 1
          and legs[0].after is none
          and every i in 1..legs.size { legs[i].after == jumps[i - 1] }
      }
    }
  }

  // No bar of the coda is sung among the legs, and no exit is taken before its jump.
  claim if succeeds {
    every legs in result.verses {
      every leg in legs { harms.stays_before(leg, song.coda_at) }
    }
  }

  // The coda is sung if, and only if, the last verse ends by leaving for it.
  claim if succeeds {
    rules.legs_of(result, song.last_sung).last() is some(last)
      and (result.coda is not none) == harms.leaves_at(last, :coda)
  }

  // After a jump, repeats are sung once, in the coda too.
  claim if succeeds {
    every legs in result.verses {
      every leg in legs { harms.obeys_jump(song, leg) }
    }
  }

  claim if succeeds and result.coda is some(coda) {
    coda.after == rules.legs_of(result, song.last_sung).last()?.after
      and harms.obeys_jump(song, coda)
  }

  // A verse has nothing from a passage that doesn't name it. None of its bars or passes is left
  // out, and after a jump, no bar of an earlier ending is sung.
  claim if succeeds { harms.is_harmless(song, result) } by { harms.rules_do_no_harm(song, result) }

  var budget = Budget { left: max_steps }, verses = List<List<Leg>>()
  distinct = if verses_share_legs(song) { 1 } else { song.last_sung }
  for done in 0..distinct {
    invariant verses.size == done and rules.are_first_verses(song, verses)
    invariant budget.left == max_steps - rules.steps_in_verses(song, verses)

    if not verses_share_legs(song) and not song.chosen.has(done + 1) {
      verses.push([])
      continue
    }

    proof next_verse_is_affordable(song, verses, max_steps)
    verses.push(sing_verse(song, done + 1, edit budget))
  }

  proof coda_is_affordable(song, verses, max_steps)
  last_jump = verses[distinct - 1].last()?.after
  coda = if last_jump is some(jump) and jump.until is some(:coda) {
    sing_coda(song, jump, edit budget)
  } else {
    none
  }

  Route { verses, coda }
}

// A song with its route.
pub type Unfolded { pub readonly song: Song, pub readonly route: Route }
  claim @route.verses.size == rules.distinct_verses(@song)

pub fn Unfolded.new(take song: Song, max_steps: Count) -> Unfolded {
  claim if succeeds {
    result.song == song and result.route == unfold(song, max_steps)
  }

  claim if unfold(song, max_steps) returns _ { succeeds }

  route = unfold(song, max_steps)
  Unfolded { song, route }
}

pub fn Unfolded.legs_in(self, verse: Count) -> [Leg] {
  claim result == rules.legs_of(@route, verse)

  @route.verses[if verses_share_legs(@song) { 0 } else { verse - 1 }]
}

// Cuts a song down to the chosen verses, and unfolds that.
pub fn shorten(whole: Song, take chosen: VerseSet, max_steps: Count) -> Unfolded {
  claim if succeeds {
    result.song.is_cut_from(whole, chosen) and result.route == unfold(result.song, max_steps)
  }

  claim if unfold(whole.shortened(chosen), max_steps) returns _ { succeeds }

  Unfolded(whole.shortened(chosen), max_steps)
}

// The whole song, and the shortened one if verses were chosen.
pub data Performance { whole: Unfolded, shortened: Unfolded? }

pub fn Performance.printed(self) -> read Unfolded {
  if @shortened is some(short) { short } else { @whole }
}
