# Notes

## Open questions about the spec
None.

## Rules that must always hold
With `--verses`, the highest chosen verse stands in for the last. It's the last verse of rule 2, and
`last` listed by itself names it in rule 6. Numbers and ranges name the same verses as ever.

1. Bars come out in the order that a choir would sing them, each with its verse and that verse's
   words.
2. Nobody leaves for the coda before a jump, taken in that same verse, that sends them there. Only
   the last verse sings the coda, and only if that verse itself leaves for it.
3. After a jump back, a repeat is sung once, with its last ending, unless the song asks otherwise.
   That includes a repeat that singers first meet after the jump.
4. Every bar that no verse sings is reported once, with its place in the source, and no sung bar is.
   A bar counts as sung if the whole song or the shortened one sings it, so a cut brings no new report.
5. The command always finishes. A song in which any verse would go on forever is refused before any
   bar is printed.
6. Each verse takes the route that it would if its own passages were written without braces and all
   others were rubbed out. No verse ever sings a bar of a passage that doesn't name it.
7. No verse is printed unless it's chosen. Each chosen verse but the highest has exactly the lines
   that it has without `--verses`.
8. Choosing every verse gives the same answer as leaving the option out.
9. A song that's refused without `--verses` is refused with it. The shortened song has to end too,
   and to be within the limit on steps, counted by itself.
10. A song with one of these slips is refused before any bar is printed, with its place and what to
    write instead:
    - a `-` that's the next thing on the line after an ending's or a passage's dot, at the `[` or `{`
    - a digit, in any script, that touches the `:|` before it, at that digit
    - a count on a later line than its `:|`, at the count
    - a bar's name that touches the closing quote before it, at that name
    - U+000B, U+000C, U+0085, U+2028 or U+2029 in a comment, at that character
11. No report says that singers don't go to the coda when the lines just printed do.

## Other rules that a user would notice
- Only a song's first mistake is reported, as `FILE:LINE:COLUMN: error: …`. A mistake that
  takes the whole song to see, such as a repeat or a passage that's never closed, a pass with no
  ending or words for the wrong number of verses, is looked for after all the others, and an endless
  loop after those. A file that isn't UTF-8 is refused before any of it is read as a song.
- If a song both loops and passes the limit on steps, whichever is met first, verse by verse, is
  reported. The limit's message names no verse.
- A bad `--verses` is refused after any mistake in the song's notation, but before a loop or the limit
  on steps. Those two are looked for in the whole song first, and then in the shortened one.
- `last-last` is a range, so it doesn't name a verse that stands in for the last.
- Columns count characters, and a line ends with LF, CR LF or CR. Between bars, the five characters
  of rule 10 are spaces.
- A song is UTF-8, and needs at least one bar.
- So that a misplaced or misspelled sign isn't quietly sung as a bar, these are refused:
  - a bar named `x` and a number; or `DC`, `DS`, `segno`, `coda`, `fine` or `always`, with any
    capitals or dots; or with a name that begins `D.C.` or `D.S.`
  - a bar that looks like a count, such as `X3`, `x3.`, `x 3` or `3x`, right after a `:|` on the same
    line
  - more passes after an ending's dot, as in `[2.3.` or `[2. 3.`. If that was meant as a bar, a `|`
    before it says so. After a space, a name such as `8.a` or `3.C` is a bar.
  - more verses after a passage's dot, in the same way, as in `{1.2.` or `{2. last.`
- A passage that holds only part of a repeat is refused at its `{`. A `(segno)`, a `(coda)` or another
  `{` inside a passage is refused where it stands, even if the passage is never closed.
- Capitals and commas make no difference in a direction, and a space can stand for a dot. `(segno)`
  is the same as `(segno 1)`.
- Words stay on one line, and can't hold tabs, other control characters or text-direction marks.
  If a message quotes one, from the song or from its file's name, it's escaped, as in `\x1b`.
- A bar has the same words on every pass within a verse. A bar in the coda has one set of words.
- A song has at most one coda. `(to coda)` and `(fine)` come before it, and may be written more than
  once: singers leave at the first that they're allowed to.
- `(to coda)` without a `(coda)` is refused, and so is `(fine)` without an `al fine` jump anywhere
  in the song, whichever verses take it. A coda that no verse leaves for isn't refused, and its bars
  are reported with `no jump leads to the coda`.
- An ending for a pass beyond its repeat's count is allowed, and its bars are reported as never sung.
- A jump to a sign inside a repeat begins on the repeat's first pass if the repeat is to be taken.
- With several jumps, the latest one decides whether repeats are taken and which exit is open.
- Skipping an empty passage is a step too. A passage in an ending that isn't taken is never come to,
  so it has no step and no cue.
- An ending or an exit that isn't taken is no step, and the limit on steps needn't bound the time.
