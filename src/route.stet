// Works out the route that singers take through a song.
import ./song { Count, Jump, Repeat, Song }

pub type Step =
  | bar(at: Size)
  | take_ending(at: Size, pass: Count)
  | go_back(repeat: Size, pass: Count)  // This begins that pass.

// What's sung from the start of a verse, or from a jump, until the next jump.
pub data Leg { after: Jump?, steps: List<Step> }

// Every verse takes the same route.
pub data Route { legs: List<Leg> }

// The song takes more steps than it was allowed.
pub data TooLong {}

// Counts steps, so that a song that's endless in practice is refused and doesn't fill the memory.
type Budget { left: Int }

fn Budget.spend(edit self, steps: Count) {
  if steps > @left { fail TooLong {} }
  @left -= steps
}

// The positions to sing from and up to. `times` is how many verses sing them.
type Stretch { from: Size, to: Size, after: Jump?, times: Count }

fn is_sung_once(repeat: Repeat, after: Jump?) -> Bool {
  after is some(jump) and not jump.with_repeats and not repeat.is_always
}

// Says which pass each repeat is on. It needs no visit to a repeat's start, so a jump can land in
// the middle of one.
type Passes { after: Jump?, returns: Map<Size, Size> = Map() }

// A repeat that's sung once goes straight to its last pass, and so to its last ending.
fn Passes.current(self, song: Song, repeat: Size) -> Count {
  if is_sung_once(song.repeats[repeat], @after) { return song.repeats[repeat].passes }
  (@returns.get(repeat) else 0) + 1
}

fn sing(song: Song, stretch: Stretch, edit budget: Budget) -> Leg {
  var steps = List<Step>(), passes = Passes { after: stretch.after }, at = stretch.from
  while at < stretch.to {
    step = advance(song, edit at, edit passes) else continue
    budget.spend(stretch.times)
    steps.push(step)
  }

  Leg { after: stretch.after, steps }
}

// Moves on from the item at `at`, and returns the step that singers take there, if any.
fn advance(song: Song, edit at: Size, edit passes: Passes) -> Step? {
  here = at
  at += 1
  match song.items[here] {
    :bar(_) => :bar(here)
    :ending(ending) => {
      pass = passes.current(song, ending.repeat)
      if ending.is_for(pass) { return :take_ending(here, pass) }
      at += ending.size
      none
    }
    :repeat_end(repeat) => {
      pass = passes.current(song, repeat)
      if pass < song.repeats[repeat].passes {
        passes.returns[repeat] = pass
        at = song.repeats[repeat].start
        return :go_back(repeat, pass + 1)
      }

      // If an outer repeat brings singers here again, this one starts afresh.
      _ = passes.returns.swap_remove(repeat)
      none
    }
  }
}

// Where the music that comes before jump number `index` stops.
fn stop_before(song: Song, index: Size) -> Size { song.jumps.get(index)?.at else song.items.size }

// Takes each jump once, in the order that they're written. Starting a verse and taking a jump
// count as steps too.
pub fn unfold(song: Song, max_steps: Count) -> Route {
  var budget = Budget { left: max_steps }
  budget.spend(song.verses)
  opening = Stretch { from: 0, to: stop_before(song, 0), after: none, times: song.verses }
  var legs: List<Leg> = [sing(song, opening, edit budget)]

  for index, jump in song.jumps {
    budget.spend(song.verses)
    to = stop_before(song, index + 1)
    legs.push(
      sing(song, Stretch { from: jump.target, to, after: jump, times: song.verses }, edit budget)
    )
  }

  Route { legs }
}
