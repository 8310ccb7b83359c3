# unfold

unfold is a terminal command for choir directors, who need to know which bar comes next. Written music
saves space with repeats, numbered endings, verses and jumps, so a choir doesn't sing its bars in the
order that they're written. You describe a song in a small text file, and unfold prints its bars in the
order that they're sung, each with its verse and words. It also tells you of any bar that nobody ever
reaches.

## Unfolding a song

The song in examples/ferry.song has two verses, a repeat with two endings, and a jump that leads to a
coda. Each bar has a name, such as `A` or `Refrain`, and any words follow it in quotes.

```
# The Last Ferry
(verses 2)

Intro
(segno)
|: A "Row me over" "Row me homeward"
   [1. B "the water" "at evening"]
   [2. C "the bay" "to stay"]
:|
(to coda)
Refrain "Pull away"
(D.S. al coda)

(coda)
Amen "Ashore at last"
```

Build the command once, by running `stet release -o out/unfold` in this folder. Then give it the song:

```
$ out/unfold examples/ferry.song
verse 1  Intro
verse 1  A        Row me over
verse 1  B        the water
verse 1  A        Row me over
verse 1  C        the bay
verse 1  Refrain  Pull away
verse 1  A        Row me over
verse 1  C        the bay
verse 2  Intro
verse 2  A        Row me homeward
verse 2  B        at evening
verse 2  A        Row me homeward
verse 2  C        to stay
verse 2  Refrain  Pull away
verse 2  A        Row me homeward
verse 2  C        to stay
verse 2  Amen     Ashore at last
```

The whole command line is `out/unfold [--cues] [--verses LIST] [--max-steps N] [FILE]`. With no FILE,
it reads standard input. `--cues` adds a line for each repeat, ending, jump and exit, and for each
passage that a verse skips. The other two options are explained below.

A bar that no verse sings is reported on standard error, with its line and column:

```
$ echo 'A (to coda) B (coda) Z' | out/unfold
verse 1  A
verse 1  B
<stdin>:1:22: bar Z is never sung: no jump leads to the coda
```

The exit code is 0 if every bar is sung, 1 if some bar never is, 2 if the song or an option is
refused or the song can't be read (no bars are printed then), and 3 if standard output couldn't be
written. If standard error can't be, the reports are lost and the exit code stays the same.

## The notation

| Write | For |
|-|-|
| `A1`, `12`, `Intro` | A bar. Each has its own name, made of letters, digits and `_ - . ' #`. It can't begin with `#`. |
| `A "la"`, `A "one" "two"` | Its words: one text for all verses, or one for each. `\"` is a quote, and `\\` a backslash. |
| `(verses 3)` | The number of verses, at the very start. The default is 1. |
| `\|: A B :\|`, `\|: A B :\|x3` | A repeat. Its count goes on the same line as the `:\|`. With no count, it has two passes, or as many as its highest ending. |
| `\|: A [1, 3-4. B] [2. C] :\|` | Numbered endings. They come last in their repeat, before the `:\|`. |
| `:\| (always)`, `:\|x3 (always)` | A repeat that's taken even after a jump. |
| `{1. Intro}`, `{1, 3-last. A B}` | A passage that only these verses sing. `last` is the last verse. |
| `(segno)`, `(segno 2)` | A sign to jump back to. |
| `(D.C.)`, `(D.S.)`, `(D.S. 2)` | A jump back to the beginning, or to a sign. |
| `(D.S. al coda)`, `(D.C. al fine)` | A jump after which singers leave at `(to coda)` or stop at `(fine)`. |
| `(D.C. with repeats)`, `(D.S. al coda with repeats)` | A jump after which repeats are taken again. |
| `(coda)` | The start of the coda, which runs to the end of the song. |
| `\|`, `# text` | A plain barline, and a comment. Both are ignored. Leave a space between a name and its comment. |

### Repeats and jumps

- **Repeats can nest,** and an ending belongs to the innermost. If a repeat has endings, each pass
  needs exactly one, which may be empty, as in `[2.]`.
- **After a jump,** every repeat is sung once, with the ending of its last pass, for the rest of the
  verse and in the coda. `with repeats` or `(always)` asks otherwise.
- **Each jump is taken once in a verse.** After a plain jump, singers carry on past it the second
  time. A jump can't be inside a repeat or in the coda, and its sign has to come before it, outside
  any ending.
- **`(to coda)` and `(fine)` wait for the jump that names them.** Inside a repeat, they also wait for
  its last pass. An exit is the only way into the coda.

### Verses and passages

A passage in braces is for some verses only. The song in examples/hymn.song has an intro before its
first verse, and an Amen after its last:

```
# Evening Hymn
(verses 3)

{1. Intro}
A "Day is done" "Stars appear" "Morning comes"
{2-last. Refrain "Keep us still" "Wake us now"}
{last. Amen "Amen"}
```

```
$ out/unfold examples/hymn.song
verse 1  Intro
verse 1  A        Day is done
verse 2  A        Stars appear
verse 2  Refrain  Keep us still
verse 3  A        Morning comes
verse 3  Refrain  Wake us now
verse 3  Amen     Amen
```

- **Every verse starts from the beginning.** Only the last goes on to the coda, and only if that verse
  itself leaves for it. Earlier verses that leave for it end there.
- **A passage's verses sing it whenever they come to it.** The others skip it whole, with its jumps
  and exits. A bar in it has no words, one text, or one for each of those verses in rising order.
- **A passage can stand wherever a bar can,** but not in the coda or another passage. It may be
  empty, or hold bars, whole repeats, jumps, `(to coda)` and `(fine)`. It can't hold `(segno)`,
  `(coda)` or only part of a repeat.

### Endless songs

A song with an endless loop is refused. That's an `al coda` or `al fine` jump that singers would come
back to without having left, in any verse. If the song has a passage, the message names the lowest such
verse.

A song of more than 1,000,000 steps counts as endless too, unless `--max-steps` allows more. Each verse,
sung bar, ending, return, jump, exit and skip of a passage is a step.

### Slips

These slips are refused, since they would give a wrong order:

| The slip | Write | Or, if a bar was meant |
|-|-|-|
| A `-` next on the line after an ending's or a passage's dot, as in `[2. - 4` or `{2.-last` | `[2-4.`, `{2-last.` | `[2. \| -4` |
| A digit that touches a `:\|`, as in `:\|3` | `:\|x3` | `:\| 3` |
| A count on a later line than its `:\|` | `:\| x3`, on one line | A name that isn't `x` and a number |
| A bar's name that touches a closing quote, as in `"Sing "Amen" now"` | `"Sing \"Amen\" now"` | `"Sing" Amen` |
| U+000B, U+000C, U+0085, U+2028 or U+2029 in a comment, which may look like a new line | A space | A plain line break |

Other slips can't be told from what was meant, so they bring no warning:

| The slip | How it's read |
|-|-|
| `verses 2`, `D. C.` | Each is two bars, since a direction needs its parentheses. |
| `[2. 3.C]` | It has a bar `3.C`. |
| `{1.2 A}` | It has a bar `2`. |
| `:\|\|3` | It has a bar `3`. |
| `A 'Row me over'` | It's four bars. |
| `A "Sing " Amen " now"` | It has a bar `Amen`. |
| `A "Sing "#1" now"` | It has a comment from the `#` on. |

## Singing only some verses

`--verses` shortens a song to the verses that you list. They're sung in rising order, each with its
own number and words:

```
$ out/unfold --verses 1-2 examples/hymn.song
verse 1  Intro
verse 1  A        Day is done
verse 2  A        Stars appear
verse 2  Refrain  Keep us still
verse 2  Amen     Amen
```

- **The list is written like a passage's,** without the dot, as in `--verses 1,3-last`. Its `last` is
  the song's highest verse. It's refused if it's empty or malformed, runs backward or names a verse
  that the song doesn't have.
- **The highest chosen verse stands in for the last.** It sings the coda if it leaves for it, and a
  passage that lists `last` by itself, as `{last. Amen}` and `{1, last. Tag}` do. There it has its own
  words if the passage names it anyway, and otherwise the last verse's. Numbers and ranges, even
  `3-last`, name the same verses as in the whole song. So a cut that leaves out verse 3 leaves out
  `{3. (D.C. al coda)}` and its coda, with no warning. Write `{last. (D.C. al coda)}` to keep them.
- **A cut neither brings reports nor hides mistakes.** A bar is only reported if neither the whole song
  nor the shortened one sings it, so the exit code can be 0 where the whole song's is 1. Each of the
  two has to end, and to be within the limit on steps.
- **A report has the reason that it has in the whole song,** unless its bar is in the coda and the
  shortened song enters that. Then the reason is `it is in an ending that is never taken`.

## What's proved, and what's tested

A test tries some songs, while a proof covers every song. It's proved that once unfold has read a song,
it prints the bars in the order that the rules for singing give, each with its verse and words. Nobody
leaves for the coda before the jump that sends them there, and after a jump no repeat is taken unless
the song asks for it. The bars that it picks out as never sung are exactly those that nobody sings, and
a song that would never end prints no bars.

Reading the song is only tested. No proof says that unfold takes what you typed as this page describes,
or that it catches a slip. The wording of cues and messages is only tested too.

The rest of this section is for programmers. A song's *route* is the bars and turns that each verse
takes, and then those of the coda. A *leg* is a part of it, from the start of a verse, a jump's target
or the start of the coda, up to the next jump, the exit that's taken or the end. An *earlier ending* is
any but the one for its repeat's last pass. With `--verses`, the shortened song has a route too, whose
verses are the chosen ones.

### Proved

- **The route** is the one that src/rules.stet gives, step for step. That file restates this page's
  rules for the prover. A song that has been read is accepted exactly when it has a route within the
  limit on steps, and the shortened song has one too.
- **The output** has one line for each bar on the printed song's route, in order, with its verse's
  number and words, or the words of the verse that it stands in for. Nothing else is printed but cues,
  and those only with `--cues`. Each chosen verse but the highest has exactly the lines that it has in
  the whole song. A song that's refused for its notation, its list of verses, a loop or its length
  prints no bars.
- **One report** is made for each bar that's on neither route, in written order and with that bar's
  place, and none for any other. The exit code is 1 if there's a report, and otherwise 0. But if
  standard output is found to be lost, it's 3, and no report is promised.
- **The reason** that's worked out for an unsung bar fits where the bar is in the whole song: in a
  passage, which comes first, in an earlier ending, past the jump that ends each verse, or in a coda
  that no verse or only earlier verses leave for. It never denies a coda that the printed song enters.
- **A song that has been read** has repeats, endings and passages that nest properly, no passage in
  the coda, and no jump into an ending or a passage.
- **The work ends,** in reading the notation, working out the route and finding the unsung bars.

As a check on the rules, src/harms.stet says what must never happen, and that's proved too. It shares
two things with them, and wouldn't catch a mistake in either: where a leg stops, and whether a passage
names a verse, including one that stands in for the last.

- No verse sings a bar, or takes a jump, of a passage that doesn't name it.
- No bar of the coda is sung, and no exit is taken, until after a jump in that same verse that asks
  for that exit. The coda is entered exactly when the last verse ends by leaving for it.
- After a jump that doesn't say `with repeats`, and until the next jump, singers never go back for a
  repeat, and sing no bar of an earlier ending, unless the repeat says `(always)`. If no repeat says
  so, no bar is sung twice in that leg, or twice within a coda that follows it.
- A leg leaves out no bar, except those in earlier endings or in other verses' passages. If it
  ends at a `(to coda)` or a `(fine)`, this only covers the bars before the verse's first such mark.
- A repeat that's to be taken loses no pass: each of its bars outside endings and other verses'
  passages is sung at least once for each. This only covers a repeat that lies wholly in a leg
  with no exit taken.

Nothing is proved about time: even within the limit on steps, a song with thousands of endings, exits
or skipped jumps can take minutes. Nor is it proved that the command never panics, since indexes and
sums that aren't proved safe are checked as it runs.

### Only tested

- The notation and the list of verses are read as this page says, and so are the options and the input.
- The right songs are refused, with exit code 2, for the right mistake or verse, and a bar or a mistake
  is given the right line and column.
- A verse takes the route that it would with its own passages unbraced and all others rubbed out.
- Choosing every verse gives the same whole answer as leaving the option out.
- Cues and errors say the right thing, the columns line up, and lost output is noticed.
- A report is printed with its bar's place, name and reason. With `--verses`, the reason is the whole
  song's, except in a coda that the shortened song enters. If the reason is that an ending is never
  taken, all that's proved is that it's an earlier ending.

`stet prove` checks the proofs, and `stet test --scripts` runs the tests. Besides examples,
src/comparison.tests compares both outputs and the exit code with those of a separate model, in
src/model/, on over 3,000 made-up songs, and on over 1,000 with some of their verses chosen. The scripts
in test/ run the built command on a full disk, and on the largest song that the default limit allows.
