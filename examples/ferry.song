# The Last Ferry
(verses 2)

Intro
(segno)
|: A "Row me over" "Row me homeward"
   [1. B "the water" "at evening"]
   [2. C "the bay" "to stay"]
:|
(to coda)
Refrain "Pull away"
(D.S. al coda)

(coda)
Amen "Ashore at last"
