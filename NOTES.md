# Notes

## Open questions about the spec
None.

## Rules that must always hold
1. Bars come out in the order that a choir would sing them, each with its verse and that verse's
   words.
2. Nobody leaves for the coda before a jump, taken in that same verse, that sends them there. Only
   the last verse sings the coda, and only if that verse itself leaves for it.
3. After a jump back, a repeat is sung once, with its last ending, unless the song asks otherwise.
   That includes a repeat that singers first meet after the jump.
4. Every bar that no verse sings, in the whole song or the shortened one, is reported once, with its
   place in the source. No other bar is, and no report says that singers don't go to the coda when
   the lines just printed do.
5. The command always finishes. A song in which any verse would go on forever is refused before any
   bar is printed.
6. Each verse takes the route that it would if its own passages were written without braces and all
   others were rubbed out. No verse ever sings a bar of a passage that doesn't name it.
7. `--verses` prints only the chosen verses, and hides no fault.
   - The highest chosen verse stands in for the last, both in rule 2 and where a passage lists `last`
     by itself. Each of the others has exactly the lines that it has without the option, and choosing
     every verse gives the same answer as leaving the option out.
   - A song that's refused without the option is refused with it. The shortened song has to end too,
     and to be within the limit on steps, counted by itself.
8. A song with one of these slips is refused before any bar is printed, with its place and what to
   write instead:
   - a `-` that's the next thing on the line after an ending's or a passage's dot, at the `[` or `{`
   - a digit, in any script, that touches the `:|` before it, at that digit
   - a count on a later line than its `:|`, at the count
   - a bar's name that touches the closing quote before it, at that name
   - U+000B, U+000C, U+0085, U+2028 or U+2029 in a comment, at that character

## Other rules that a user would notice
- Only one fault is reported, and a mistake in the song is given as `FILE:LINE:COLUMN: error: …`.
  Faults are looked for in this order:
  1. a file that isn't UTF-8
  2. the first mistake that can be seen where it's written
  3. the first mistake that takes the whole song to see, such as a repeat or a passage that's never
     closed, a pass with no ending or words for the wrong number of verses
  4. a bad `--verses`
  5. an endless loop or the limit on steps, whichever is met first, verse by verse, in the whole song
     and then in the shortened one. The limit's message names no verse.
- Columns count characters, and a line ends with LF, CR LF or CR. Between bars, the five characters
  of rule 8 are spaces.
- A song needs at least one bar.
- So that a misplaced or misspelled sign isn't quietly sung as a bar, these are refused:
  - a bar named `x` and a number; or `DC`, `DS`, `segno`, `coda`, `fine` or `always`, with any
    capitals or dots; or with a name that begins `D.C.` or `D.S.`
  - a bar that looks like a count, such as `X3`, `x3.`, `x 3` or `3x`, right after a `:|` on the same
    line
  - more passes or verses after an ending's or a passage's dot, as in `[2.3.`, `[2. 3.`, `{1.2.` or
    `{2. last.`. If that was meant as a bar, a `|` before it says so. After a space, a name such as
    `8.a` is a bar.
- A passage that holds only part of a repeat is refused at its `{`. A `(segno)`, a `(coda)` or another
  `{` inside a passage is refused where it stands, even if the passage is never closed.
- `last-last` is a range, so it doesn't name a verse that stands in for the last.
- Capitals and commas make no difference in a direction, and a space can stand for a dot. `(segno)`
  is the same as `(segno 1)`.
- Words stay on one line, and can't hold tabs, other control characters or text-direction marks.
  If a message quotes one, from the song or from its file's name, it's escaped, as in `\x1b`.
- A bar has the same words on every pass within a verse. A bar in the coda has one set of words.
- A song has at most one coda. `(to coda)` and `(fine)` come before it, and may be written more than
  once: singers leave at the first that they're allowed to.
- `(to coda)` without a `(coda)` is refused, and so is `(fine)` without an `al fine` jump anywhere
  in the song, whichever verses take it.
- An ending for a pass beyond its repeat's count is allowed, and its bars are reported as never sung.
- A jump to a sign inside a repeat begins on the repeat's first pass if the repeat is to be taken.
- With several jumps, the latest one decides whether repeats are taken and which exit is open.
- An ending or an exit that isn't taken is no step, but skipping an empty passage is one. A passage in
  an ending that isn't taken is never come to, so it has no step and no cue.
