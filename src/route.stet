// Works out the route that singers take through a song.
import ./song { Count, Song }

pub type Step =
  | bar(at: Size)
  | take_ending(at: Size, pass: Count)
  | go_back(repeat: Size, pass: Count)  // This begins that pass.

// Every verse takes the same route.
pub data Route { steps: List<Step> }

// The song takes more steps than it was allowed.
pub data TooLong {}

// Counts steps, so that a song that's endless in practice is refused and doesn't fill the memory.
type Budget { left: Int }

fn Budget.spend(edit self, steps: Count) {
  if steps > @left { fail TooLong {} }
  @left -= steps
}

// The positions to sing from and up to. `times` is how many verses sing them.
type Stretch { from: Size, to: Size, times: Count }

// Says which pass each repeat is on.
type Passes { returns: Map<Size, Size> = Map() }

fn Passes.current(self, repeat: Size) -> Count { (@returns.get(repeat) else 0) + 1 }

fn sing(song: Song, stretch: Stretch, edit budget: Budget) -> List<Step> {
  var steps = List<Step>(), passes = Passes {}, at = stretch.from
  while at < stretch.to {
    step = advance(song, edit at, edit passes) else continue
    budget.spend(stretch.times)
    steps.push(step)
  }

  steps
}

// Moves on from the item at `at`, and returns the step that singers take there, if any.
fn advance(song: Song, edit at: Size, edit passes: Passes) -> Step? {
  here = at
  at += 1
  match song.items[here] {
    :bar(_) => :bar(here)
    :ending(ending) => {
      pass = passes.current(ending.repeat)
      if ending.is_for(pass) { return :take_ending(here, pass) }
      at += ending.size
      none
    }
    :repeat_end(repeat) => {
      pass = passes.current(repeat)
      if pass < song.repeats[repeat].passes {
        passes.returns[repeat] = pass
        at = song.repeats[repeat].start
        return :go_back(repeat, pass + 1)
      }

      // If an outer repeat brings singers here again, this one starts afresh.
      _ = passes.returns.swap_remove(repeat)
      none
    }
  }
}

// Starting a verse counts as a step too.
pub fn unfold(song: Song, max_steps: Count) -> Route {
  var budget = Budget { left: max_steps }
  budget.spend(song.verses)
  whole = Stretch { from: 0, to: song.items.size, times: song.verses }
  Route { steps: sing(song, whole, edit budget) }
}
