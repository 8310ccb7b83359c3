// What's true of a half-read song. An ending that's still open has a size of 0.
part of parser

spec fn lists_open_repeats(open: [Size], drafts: [Draft]) -> Bool {
  (every index in open { index < drafts.size and drafts[index].end is none })
    and (every index, draft in drafts {
      if draft.end is none { open.has(index) }
    })
    and every j in 0..open.size {
      every i in 0..j { open[i] < open[j] }
    }
}

spec fn drafts_match(items: [Item], drafts: [Draft]) -> Bool {
  (every index, draft in drafts {
    draft.start <= items.size
      and (if draft.end is some(end) {
        draft.start <= end < items.size and items[end] == :repeat_end(index)
      })
      and if draft.open_ending is some(open) {
        draft.end is none
          and open.at < items.size
          and items[open.at] is :ending(ending)
          and ending.repeat == index
          and ending.size == 0
      }
  })
    and every at, item in items {
      match item {
        :repeat_end(index) => index < drafts.size and drafts[index].end == at
        :ending(ending) => ending.repeat < drafts.size
          and drafts[ending.repeat].start <= at
          and at + ending.size < (drafts[ending.repeat].end else items.size)
        else => true
      }
    }
}

// A repeat that was opened after another is either inside it or past it.
spec fn drafts_nest(items: [Item], drafts: [Draft]) -> Bool {
  (every j, later in drafts {
    every i in 0..j {
      drafts[i].start <= later.start
        and if drafts[i].end is some(end) {
          end < later.start or (later.end is some(inner_end) and inner_end < end)
        }
    }
  })
    and every sign in 0..items.size {
      every draft in drafts {
        song.is_in_ending(items, sign, draft.start)
          == (draft.end is some(end) and song.is_in_ending(items, sign, end))
      }
    }
}

// Whatever was opened inside a repeat before its open ending has been closed before that ending.
spec fn open_endings_nest(items: [Item], drafts: [Draft]) -> Bool {
  every i, draft in drafts {
    if draft.open_ending is some(open) {
      song.is_outside_endings(items, open.at) and every j in i + 1..drafts.size {
        open.at < drafts[j].start or (drafts[j].end is some(end) and end < open.at)
      }
    }
  }
}

// The position is in no ending, and won't be once the open ones are closed.
spec fn stays_outside_endings(items: [Item], drafts: [Draft], at: Int) -> Bool {
  at <= items.size and song.is_outside_endings(items, at) and every draft in drafts {
    if draft.open_ending is some(open) { at <= open.at }
  }
}

spec fn stays_outside_repeats(drafts: [Draft], at: Int) -> Bool {
  every draft in drafts { at <= draft.start or (draft.end is some(end) and end < at) }
}

spec fn opening_braces_match(
  items: [Item],
  passages: [Passage],
  unclosed_passage: OpenPassage?,
) -> Bool {
  every at, item in items {
    if item is :passage_start(index) {
      if index < passages.size {
        passages[index].start == at
      } else {
        index == passages.size and unclosed_passage?.start == at
      }
    }
  }
}

spec fn passages_fit_drafts(drafts: [Draft], passages: [Passage]) -> Bool {
  every passage in passages {
    every draft in drafts {
      song.is_in_passage(passage, draft.start)
          == (draft.end is some(end) and song.is_in_passage(passage, end))
        and if draft.open_ending is some(open) { not song.is_in_passage(passage, open.at) }
    }
  }
}

// Since the passage at `start` was opened, nothing that began before it has been added to or
// closed.
spec fn can_close(items: [Item], drafts: [Draft], passages: [Passage], start: Size) -> Bool {
  start < items.size
    and items[start] is :passage_start(index)
    and index == passages.size
    and song.is_outside_endings(items, start)
    and (every passage in passages { passage.end < start })
    and every draft in drafts {
      if draft.start <= start {
        (if draft.end is some(end) { end < start })
          and if draft.open_ending is some(open) { open.at < start }
      }
    }
}

spec fn stays_outside_passages(
  passages: [Passage],
  unclosed_passage: OpenPassage?,
  at: Int,
) -> Bool {
  song.is_outside_passages(passages, at) and if unclosed_passage is some(open) { at <= open.start }
}
