# Notes

## Open questions about the spec
- **Is a repeat taken if singers first meet it after a jump, as in a coda?** Many musicians would
  take it. The spec says that after a jump back repeated passages are sung just once unless the song
  asks otherwise, and makes no exception, so here it is sung once. `(always)` on the repeat, or
  `with repeats` on the jump, asks for it.
- **Should the limit on steps bound the time too?** An ending or an exit that singers pass without
  taking isn't a step, so a song within the limit can be slow. One repeat with 20,000 endings takes
  seconds, and a 15 KB song with 1,000 repeats and 1,000 exits inside a repeat of 400,000 passes takes
  minutes. No choir's song comes near that, but it would matter if strangers could submit songs.
  Counting those as steps would be the alternative.
- **Should more slips be refused?** `verses 2` and `D. C.` without parentheses are each sung as two
  bars, and `Intro #1 #2` is one bar and a comment. Refusing them would rule out some names and
  comments that are allowed today.

## Rules that must always hold
1. Bars come out in the order that a choir would sing them, each with its verse and that verse's
   words.
2. Nobody leaves for the coda before the jump that sends them there.
3. After a jump back, a repeated passage is sung once, with its last ending, unless the song asks
   otherwise.
4. Every bar that is never sung is reported with its place in the source, and no sung bar is.
5. The command always finishes. A song that would go on forever is refused before any bar is
   printed.

## Other rules that a user would notice
- Only a song's first mistake is reported, as `FILE:LINE:COLUMN: error: …`. A mistake that
  takes the whole song to see, such as a repeat that's never closed, a pass with no ending or words
  for the wrong number of verses, is looked for after all the others, and an endless loop after
  those. A file that isn't UTF-8 is refused before any of it is read as a song.
- Columns count characters, and a line ends with LF, CR LF or CR.
- A song is UTF-8, and needs at least one bar.
- So that a misplaced or misspelled sign isn't quietly sung as a bar, these are refused:
  - a bar named `x` and a number; or `DC`, `DS`, `segno`, `coda`, `fine` or `always`, with any
    capitals or dots; or with a name that begins `D.C.` or `D.S.`
  - a bar that looks like a count, such as `X3`, `x3.`, `x 3` or `3x`, right after a `:|` on the same
    line
  - more passes after an ending's dot, as in `[2.3.` or `[2. - 4.`. If that was meant as a bar, a `|`
    before it says so.
- Capitals and commas make no difference in a direction, and a space can stand for a dot. `(segno)`
  is the same as `(segno 1)`.
- Words stay on one line, and can't hold tabs, other control characters or text-direction marks.
  If a message quotes one, from the song or from its file's name, it's escaped, as in `\x1b`.
- A bar has the same words on every pass within a verse. A bar in the coda has one set of words.
- A song has at most one coda. `(to coda)` and `(fine)` come before it, and may be written more than
  once: singers leave at the first that they're allowed to.
- `(to coda)` without a `(coda)` is refused, and so is `(fine)` without an `al fine` jump. A coda that
  no jump leads to isn't refused, and its bars are reported as never sung.
- An ending for a pass beyond its repeat's count is allowed, and its bars are reported as never sung.
- A jump to a sign inside a repeat begins on the repeat's first pass if the repeat is to be taken.
- With several jumps, the latest one decides whether repeats are taken and which exit is open.
