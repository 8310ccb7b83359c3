# unfold

Reads a song in a small text notation, prints its bars in the order that they're sung, with the
verse for each, and reports any bar that nobody ever reaches.

Build it with `stet release -o out/unfold`, and run it as `out/unfold [--cues] [--max-steps N] [FILE]`.
With no FILE, it reads standard input. `--cues` adds a line for each repeat, ending, jump and exit.

This is examples/ferry.song:

```
# The Last Ferry
(verses 2)

Intro
(segno)
|: A "Row me over" "Row me homeward"
   [1. B "the water" "at evening"]
   [2. C "the bay" "to stay"]
:|
(to coda)
Refrain "Pull away"
(D.S. al coda)

(coda)
Amen "Ashore at last"
```

```
$ out/unfold examples/ferry.song
verse 1  Intro
verse 1  A        Row me over
verse 1  B        the water
verse 1  A        Row me over
verse 1  C        the bay
verse 1  Refrain  Pull away
verse 1  A        Row me over
verse 1  C        the bay
verse 2  Intro
verse 2  A        Row me homeward
verse 2  B        at evening
verse 2  A        Row me homeward
verse 2  C        to stay
verse 2  Refrain  Pull away
verse 2  A        Row me homeward
verse 2  C        to stay
verse 2  Amen     Ashore at last
```

Bars that are never sung go to standard error, each with its line and column:

```
$ echo 'A (to coda) B (coda) Z' | out/unfold
verse 1  A
verse 1  B
<stdin>:1:22: bar Z is never sung: no jump leads to the coda
```

The exit code is 0 if every bar is sung, 1 if some bar never is, 2 if the song is refused or can't be
read (no bars are printed then), and 3 if the output couldn't be written.

## The notation

| Write | For |
|-|-|
| `A1`, `12`, `Intro` | A bar. Each has its own name, made of letters, digits and `_ - . ' #`. |
| `A "la"`, `A "one" "two"` | Its words: one text for all verses, or one for each. `\"` is a quote, and `\\` a backslash. |
| `(verses 3)` | The number of verses, at the very start. The default is 1. |
| `\|: A B :\|`, `\|: A B :\|x3` | A repeat. With no count, it has two passes, or as many as its highest ending. |
| `\|: A [1, 3-4. B] [2. C] :\|` | Numbered endings. They come last in their repeat, before the `:\|`. |
| `:\| (always)`, `:\|x3 (always)` | A repeat that's taken even after a jump. |
| `(segno)`, `(segno 2)` | A sign to jump back to. |
| `(D.C.)`, `(D.S.)`, `(D.S. 2)` | A jump back to the beginning, or to a sign. |
| `(D.S. al coda)`, `(D.C. al fine)` | A jump after which singers leave at `(to coda)` or stop at `(fine)`. |
| `(D.C. with repeats)`, `(D.S. al coda with repeats)` | A jump after which repeats are taken again. |
| `(coda)` | The start of the coda, which runs to the end of the song. |
| `\|`, `# text` | A plain barline, and a comment. Both are ignored. |

- **Repeats can nest,** and an ending belongs to the innermost. If a repeat has endings, each pass
  needs exactly one, which may be empty, as in `[2.]`.
- **After a jump,** every repeat is sung once, with the ending of its last pass, for the rest of the
  verse and in the coda. `with repeats` or `(always)` asks otherwise.
- **Each jump is taken once in a verse.** After a plain jump, singers carry on past it the second
  time. A jump can't be inside a repeat or in the coda, and its sign has to come before it, outside
  any ending.
- **`(to coda)` and `(fine)` wait for the jump that names them.** Inside a repeat, they also wait for
  its last pass. An exit is the only way into the coda.
- **Every verse takes the same route,** from the first bar. Only the last goes on to the coda, and
  the others end where they would have left for it.
- **Endless loops are refused.** That's an `al coda` or `al fine` jump that singers would come back
  to without having left. A song of more than 1,000,000 steps counts as endless too, unless
  `--max-steps` allows more. Each verse, sung bar, ending, return, jump and exit is a step.

## What's proved, and what's tested

These are proved of the route that's worked out for any song that is accepted:

- No bar of the coda is sung, and no exit is taken, until after a jump that asks for that exit. The
  coda is entered exactly when the verse ends by leaving for it.
- After a jump that doesn't say `with repeats`, and until the next jump, singers never go back for a
  repeat, and take no ending but that of its last pass, unless the repeat says `(always)`. If no
  repeat says so, no bar is sung twice in that stretch, or twice within a coda that follows it.
- The bars found to be unsung are exactly those that aren't on the route, each once, in written order.
- Working out the route always comes to an end. The proof relies on the limit on steps.

That every jump comes before the coda is checked on each run.

The rest is only tested: reading the notation, which songs are accepted or refused as endless, that
the route has the right bars in the right order (including that the other endings' bars are skipped),
the verses and words, the place and reason given for an unsung bar, and the printing. Besides
examples, the tests compare the whole command with a separate model on over 1,500 made-up songs, and
run it on the largest song that the default limit allows.
