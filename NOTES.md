# Notes

## Open questions about the spec
- **Is a repeat taken if singers first meet it after a jump, as in a coda?** Many musicians would
  take it. The spec says that after a jump back repeated passages are sung just once unless the song
  asks otherwise, and makes no exception, so here it is sung once. The song can ask for it.

## Rules that must always hold
1. Bars come out in the order that a choir would sing them, each with its verse and that verse's
   words.
2. Nobody leaves for the coda before the jump that sends them there.
3. After a jump back, a repeated passage is sung once, with its last ending, unless the song asks
   otherwise.
4. Every bar that is never sung is reported with its place in the source, and no sung bar is.
5. The command always finishes. A song that would go on forever is refused before any bar is
   printed.
