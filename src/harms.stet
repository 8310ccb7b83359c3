// What must never happen to singers, for the claims in route.stet. It's worded without the walk in
// rules.stet, so that a mistake there doesn't carry over.
part proofs/harms

import ./route { Leg, Route, Step }
import ./rules
import ./song {
  Count, Exit, Jump, Repeat, Song, is_in_ending, is_outside_endings, is_outside_repeats,
  is_rubbed_out,
}

// Singers stay before position `limit`, and only leave at the exit that their jump asks for.
pub spec fn stays_before(leg: Leg, limit: Int) -> Bool {
  every step in leg.steps {
    match step {
      :bar(at) => at < limit
      :leave(exit) => leg.after is some(jump) and jump.until == exit
      else => true
    }
  }
}

// A verse begins with no jump behind it, and takes none from a passage that doesn't name it.
pub spec fn takes_own_jumps(song: Song, verse: Count, legs: [Leg]) -> Bool {
  legs.first() is some(first) and first.after is none and every leg in legs {
    if leg.after is some(jump) {
      song.jumps.has(jump) and not is_rubbed_out(song, verse, jump.at)
    }
  }
}

pub spec fn sings_own_bars(song: Song, verse: Count, leg: Leg) -> Bool {
  every step in leg.steps {
    if step is :bar(at) { not is_rubbed_out(song, verse, at) }
  }
}

pub spec fn leaves_at(leg: Leg, exit: Exit) -> Bool { leg.steps.last() == :leave(exit) }

// Unless the repeat asks otherwise, singers don't go back, and only take the last pass's ending.
spec fn is_without_repeats(song: Song, step: Step) -> Bool {
  match step {
    :go_back(index, _) => song.repeats.get(index) is some(repeat) and repeat.is_always
    :take_ending(at, _) => song.items.get(at) is some(:ending(ending))
      and song.repeats.get(ending.repeat) is some(repeat)
      and (repeat.is_always
        or any range in ending.passes { range.first <= repeat.passes <= range.last })
    else => true
  }
}

spec fn has_no_bar_twice(steps: [Step]) -> Bool {
  every j in 0..steps.size {
    every i in 0..j {
      if steps[i] is :bar(first) and steps[j] is :bar(second) { first < second }
    }
  }
}

// The rule for what follows a jump, and then the harm that it's there to prevent.
pub spec fn obeys_jump(song: Song, leg: Leg) -> Bool {
  if leg.after is some(jump) and not jump.with_repeats {
    (every step in leg.steps { is_without_repeats(song, step) })
      and if every repeat in song.repeats { not repeat.is_always } { has_no_bar_twice(leg.steps) }
  }
}

// Says whether the ending at position `sign` is the one for its repeat's last pass.
spec fn is_last_ending(song: Song, sign: Int) -> Bool {
  song.items.get(sign) is some(:ending(ending))
    and song.repeats.get(ending.repeat) is some(repeat)
    and any range in ending.passes { range.first <= repeat.passes <= range.last }
}

spec fn is_always_repeated(song: Song, sign: Int) -> Bool {
  song.items.get(sign) is some(:ending(ending))
    and song.repeats.get(ending.repeat) is some(repeat)
    and repeat.is_always
}

// The position is in no ending but a last one, or one of a repeat that asks to be taken.
pub spec fn is_open_after_jump(song: Song, at: Int) -> Bool {
  every sign in 0..song.items.size {
    if is_in_ending(song.items, sign, at) {
      is_last_ending(song, sign) or is_always_repeated(song, sign)
    }
  }
}

pub spec fn avoids_earlier_endings(song: Song, leg: Leg) -> Bool {
  if leg.after is some(jump) and not jump.with_repeats {
    every step in leg.steps {
      if step is :bar(at) { is_open_after_jump(song, at) }
    }
  }
}

pub spec fn is_in_earlier_ending(song: Song, at: Size) -> Bool {
  any sign in 0..song.items.size {
    is_in_ending(song.items, sign, at) and not is_last_ending(song, sign)
  }
}

// Singers who go by this position have to sing a bar there.
pub spec fn is_due(song: Song, verse: Count, at: Size) -> Bool {
  song.items.get(at) is some(:bar(_))
    and not is_in_earlier_ending(song, at)
    and not is_rubbed_out(song, verse, at)
}

pub spec fn sings_all_between(
  song: Song,
  verse: Count,
  steps: [Step],
  from: Size,
  to: Size,
) -> Bool {
  every at in from..to {
    if is_due(song, verse, at) { steps.has(:bar(at)) }
  }
}

// No bar is left out on the way to position `to`, or to the mark at which singers leave.
pub spec fn skips_no_bar(song: Song, verse: Count, leg: Leg, from: Size, to: Size) -> Bool {
  some(:leave(exit)) =
    leg.steps.last() else return sings_all_between(song, verse, leg.steps, from, to)
  any mark in 0..to {
    song.items.get(mark) == :exit(exit)
      and not is_rubbed_out(song, verse, mark)
      and sings_all_between(song, verse, leg.steps, from, mark)
  }
}

// The song asks for this repeat, and a leg with no exit has all of it between these positions.
spec fn is_owed(leg: Leg, repeat: Repeat, from: Size, to: Size) -> Bool {
  (leg.after is none or leg.after?.with_repeats == true or repeat.is_always)
    and leg.steps.last() is not some(:leave(_))
    and from <= repeat.start
    and repeat.end < to
}

spec fn is_on_every_pass(song: Song, verse: Count, repeat: Repeat, at: Size) -> Bool {
  repeat.start <= at < repeat.end
    and song.items.get(at) is some(:bar(_))
    and is_outside_endings(song.items, at)
    and not is_rubbed_out(song, verse, at)
}

// A repeat's bars are sung once for each pass, or more if another repeat is around them too.
pub spec fn drops_no_pass(song: Song, verse: Count, leg: Leg, from: Size, to: Size) -> Bool {
  every repeat in song.repeats {
    every at in from..to {
      if is_owed(leg, repeat, from, to) and is_on_every_pass(song, verse, repeat, at) {
        leg.steps.count_of(:bar(at)) >= repeat.passes
      }
    }
  }
}

pub spec fn is_harmless_leg(song: Song, verse: Count, leg: Leg, from: Size, to: Size) -> Bool {
  sings_own_bars(song, verse, leg)
    and avoids_earlier_endings(song, leg)
    and skips_no_bar(song, verse, leg, from, to)
    and drops_no_pass(song, verse, leg, from, to)
}

pub spec fn is_harmless_verse(song: Song, verse: Count, legs: [Leg]) -> Bool {
  takes_own_jumps(song, verse, legs) and every jumps_taken, leg in legs {
    to = rules.stop_of(song, verse, jumps_taken)
    is_harmless_leg(song, verse, leg, leg.after?.target else 0, to)
  }
}

pub spec fn is_harmless(song: Song, route: Route) -> Bool {
  (every verse in 1..=song.verses {
    if song.chosen.names(verse) { is_harmless_verse(song, verse, rules.legs_of(route, verse)) }
  })
    and if route.coda is some(coda) {
      is_harmless_leg(song, song.last_sung, coda, song.coda_at, song.items.size)
    }
}
