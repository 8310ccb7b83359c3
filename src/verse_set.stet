// The verses that a passage is for, or that are chosen to be sung. They're kept as ranges, since a
// song may have any number.
import ./song { Count, NumberRange }

// The set has the verses from `first` to `last`, and `earlier` verses before them.
data Run { first: Count, last: Count, earlier: Int }

pub type VerseSet { runs: List<Run> }
  // The runs are in rising order, and none overlap.
  claim every j, run in @runs {
    run.first <= run.last and every i in 0..j { @runs[i].last < run.first }
  }
  claim every j, run in @runs {
    run.earlier
      == if j == 0 {
        0
      } else {
        @runs[j - 1].earlier + @runs[j - 1].last - @runs[j - 1].first + 1
      }
  }

pub spec fn VerseSet.names(self, verse: Int) -> Bool {
  any run in @runs { run.first <= verse <= run.last }
}

pub spec fn VerseSet.named_up_to(self, verse: Int) -> Int {
  claim 0 <= result <= max(verse, 0)

  if verse < 1 { return 0 }
  @named_up_to(verse - 1) + if @names(verse) { 1 } else { 0 }
}

// The ranges may overlap, and come in any order.
pub fn VerseSet.new(ranges: [NumberRange]) -> VerseSet {
  claim every verse: Int {
    result.names(verse) == any range in ranges { range.first <= verse <= range.last }
  }

  var set = VerseSet { runs: [] }
  sorted = ranges.sorted_by(range => range.first)
  for index, range in sorted {
    invariant every verse: Int {
      set.names(verse) == any done in sorted[..index] { done.first <= verse <= done.last }
    }

    // So from the next range's first verse on, the set has no gap.
    invariant if set.highest() is some(highest) {
      any done in sorted[..index] { done.last == highest }
    }

    set.extend_to(range)
  }

  set
}

// Adds the part of the range that's above all the verses so far.
fn VerseSet.extend_to(edit self, range: NumberRange) {
  require range.first <= range.last
  claim @highest() == max((old self).highest() else 0, range.last)
  claim every verse: Int {
    is_added = range.first <= verse <= range.last and verse > ((old self).highest() else 0)
    @names(verse) == ((old self).names(verse) or is_added)
  }

  highest = @highest() else 0
  if range.last <= highest { return }
  @runs.push(Run { first: max(range.first, highest + 1), last: range.last, earlier: @count() })
}

pub fn VerseSet.highest(self) -> Count? {
  claim if result is some(highest) { @names(highest) }
  claim every verse: Int {
    if @names(verse) { result is some(highest) and verse <= highest }
  }

  @runs.last()?.last
}

// The lowest verse of the set that's above this one.
pub fn VerseSet.next_after(self, verse: Int) -> Count? {
  claim if result is some(next) { verse < next and @names(next) }
  claim every later: Int {
    if verse < later and @names(later) { result is some(next) and next <= later }
  }

  run = try @runs.get(@runs.partition_point(earlier => earlier.last <= verse))
  max(run.first, verse + 1)
}

// The last run that begins at or before this verse.
fn VerseSet.run_for(self, verse: Count) -> Run? {
  @runs.get(@runs.partition_point(run => run.first <= verse) - 1)
}

pub fn VerseSet.has(self, verse: Count) -> Bool {
  claim result == @names(verse)

  @run_for(verse) is some(run) and verse <= run.last
}

// How many of the verses from 1 to this one are in the set.
pub fn VerseSet.count_up_to(self, verse: Count) -> Int {
  claim result == @named_up_to(verse) by { counts_agree(self, verse) }

  run = @run_for(verse) else return 0
  run.earlier + (min(verse, run.last) - run.first + 1)
}

pub fn VerseSet.count(self) -> Int { @count_up_to(Int.max_value()) }

proof fn counts_agree(set: VerseSet, verse: Int) {
  claim if set.runs.size == 0 or verse < set.runs[0].first { set.named_up_to(verse) == 0 }
  claim every i, run in set.runs {
    if run.first <= verse and (i + 1 == set.runs.size or verse < set.runs[i + 1].first) {
      set.named_up_to(verse) == run.earlier + min(verse, run.last) - run.first + 1
    }
  }

  decreases max(verse, 0)

  if verse >= 1 { counts_agree(set, verse - 1) }
}
