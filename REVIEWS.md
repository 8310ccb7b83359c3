# Reviews

## 2027-01-06, at 41131db (after `--verses`)

One bug, in reading a mistyped range. None was found in the route or in `--verses`.

### What was tried
- 40,000 made-up songs against a model written for this review, most with `--verses`. They had nested
  repeats, endings, passages, several jumps and codas. Each ran at exactly its number of steps, or one
  short. Output, cues, exit codes and the reported bars and their lines all agreed.
- Some 40 good and bad ways to give `--verses`, and songs that loop or pass the limit only when cut.
- Misspelled signs, notation inside words, byte order marks, mixed line ends, Persian and emoji,
  counts of 2^63 - 1, 999,999 bars (0.6 s) and 500,000 verses (0.1 s).
- A link, a folder, a pipe, the same song twice, the output piped back in, a full disk and closed
  streams.

### Bug: a range with its dot too early is sung as a bar, and verses or passes are lost
```
$ echo '(verses 3) A {2.-last Refrain}' | unfold
verse 1  A
verse 2  A
verse 2  -last
verse 2  Refrain
verse 3  A
```
**It should be refused,** with exit code 2 and no bars. NOTES.md says that "more verses after a
passage's dot" are refused, "so that a misplaced or misspelled sign isn't quietly sung as a bar". Its
examples all have a second dot, but the harm is the same, and both `{2.-last. Refrain}` and
`{2-last Refrain}` are refused.

**The program** exits with 0 and no warning. It sings a bar named `-last`, and verse 3 loses its
refrain. `{1.-3 Refrain}` and `{2. - last Refrain}` go the same way. So does an ending:
`|: A [1. B] [2.-4 C] :|` gives `A B A -4 C`, two passes where four were meant.

### For the owner to decide
None of these breaks a written rule, but each could hurt a user.

1. **A cut can still lose the Amen, with no warning.** With `--verses 1-2`, each of these prints no
   Amen and exits with 0, since numbers name the same verses as before. Should it say so?
   - `(verses 3) A (fine) B {1-2. (D.C. al fine)} {last. Amen}`
   - `(verses 3) A (to coda) B {3. (D.C. al coda)} (coda) Amen`
2. **A second `--verses` silently replaces the first.** `--verses 1 --verses 3` prints only verse 3.
   The first list isn't checked, so `--verses 9 --verses 3` is accepted for a song of four verses.
3. **Other slips are still read as bars or comments,** with exit code 0. `|: A :|3` gives `A A 3`, and
   `|: A :| (always) X3` gives `A A X3`. `{1.2 A}` sings a bar `2`, and leaves A out of verse 2.
   `verses 2 A` and `A D. C.` are three bars each, as README.md warns. `Intro #1 #2` is one bar.
4. **A report's reason can contradict the shortened song,** since it's the whole song's. With
   `--verses 1`, `(verses 2) A (to coda) B {1. (D.C. al coda)} (coda) |: Z [1. Y] [2. X] :|` sings the
   coda, and then reports Y because "the last verse doesn't go to the coda".
5. **A cut can hide a report,** which is the open question in NOTES.md. With just `Z` as that song's
   coda, `--verses 1` exits with 0, though the whole song never sings Z.
6. **A cut can make a good song endless.** `(verses 3) A {3. (fine)} B {last. (D.C. al fine)}` with
   `--verses 1-2` is refused for a loop "in verse 2". The message doesn't say that the cut caused it.
7. **The limit on steps doesn't bound the time,** as README.md says. 20,000 endings took 4 s. A song of
   4.5 KB, with 300 repeats and then 300 exits in a repeat of 200,000 passes, took 14 s. No real song
   comes near.

### What README.md calls proved
In a scratch copy, each of these slips left all 121 claims proved, and was caught only by a test or a
script. README.md now calls those jobs tested.

- The last verse sings every passage, by the same slip in `Song.is_sung_in` and `names_verse`. The
  rules and the harms share the second, so the harms are no separate check of it.
- Standard output is checked before the bars are printed, so a full disk no longer gives exit code 3.
- With `--verses`, a report takes its reason from the shortened song.
- A verse that stands in for the last is cued `> to the next verse` as it goes to the coda.

## 2027-01-06, at 2712829 (a second review, looking where the first didn't)

One more bug, a near relative of the one above. The code hasn't changed, so that one is still open.

### What was tried
- Which songs are refused, and what reports say. 60,000 made-up songs, most with a sign dropped, moved
  or added, were compared with a reader and a model written for this review. All agreed: 48,075 were
  refused for a mistake, 4,485 for a loop (at the right jump and verse), 5,080 had unsung bars (with the
  right line, column and reason), and 2,360 had none. Which mistake is named wasn't compared.
- Both example songs cut short at every byte, a second song after a coda, and signs that do nothing.
- Signs written tight against bars and comments, bars that look like counts, and quotes inside words.
- Control characters and direction marks in words, options and file names; UTF-16; wide names in columns.
- Good and bad values of `--max-steps`, a terminal, input a byte at a time, and both outputs in one
  non-blocking pipe whose reader stalls for 12 s. Nothing was lost or out of order.
- 100,000 jumps (0.2 s), 100,000 endings in falling order (2 s), and 10 MB of words (0.1 s).

### Bug: `[2. - 4.` isn't refused if its first bar touches the dot, and passes or verses are lost
```
$ echo '|: A [1.B] [2. - 4.C] :|' | unfold
verse 1  A
verse 1  B
verse 1  A
verse 1  -
verse 1  4.C
```
**It should be refused,** with exit code 2 and no bars. `[2. - 4.` is NOTES.md's own example of what's
refused. A bar may touch the dot, since `[2-4.C]` gives all four passes, and both `[2. - 4. C]` and
`[2.-4.C]` are refused. Unlike the first review's input, this one has its second dot.

**The program** exits with 0 and no warning. It sings bars named `-` and `4.C`, and two passes where
four were meant. `[2. -4.C]` loses them too. So does a passage: in `(verses 3) A {2. - last.Refrain}`,
verse 2 sings `-` and `last.Refrain`, and verse 3 has no refrain.

### For the owner to decide
Each of these exits with 0 and no warning. Each could be wanted, but could hurt a user.

1. **A bar named `x1` vanishes if it's the first after a repeat, and changes that repeat.** With
   `|: A B :|` on one line and `| x1 | C |` on the next, the song is `A B C`. With `x12`, it has twelve
   passes. NOTES.md says that such a name is refused, and anywhere else it is. But barlines and line
   ends are ignored, so this is also a valid count. Should a count have to be on its repeat's line?
2. **A repeat that singers first meet after a jump is never taken,** as rule 3 in NOTES.md says. So in
   `A (to coda) B (D.C. al coda) (coda) |: Amen :|x3`, a threefold Amen is sung once, and nothing says
   that the `x3` can have no effect. `(always)` mends it. Should there be a warning?
3. **An empty coda is accepted.** examples/ferry.song, cut off just after `(coda)`, sends singers to a
   coda with no bars, and the Amen is lost. A `(segno)` whose jump was forgotten passes too, and so does
   a jump that no verse reaches, as in `A (fine) B (D.C. al fine) (D.C.)`.
4. **Wrongly quoted words become bars.** `A "Sing "Amen" now"` sings a second bar named `Amen`, and
   `A 'Row me over'` is four bars with no words.
5. **`[2. 3.C]` loses pass 3,** and sings a bar `3.C`. It's like the bug above, but a test allows a bar
   such as `8.a` there on purpose. NOTES.md doesn't give that exception.
6. **A comment runs on past a Unicode line separator** (U+2028, or U+0085), which some editors show as a
   new line. The bars after it, up to the next LF or CR, are neither sung nor reported. Between bars,
   the same character is accepted as a space.
