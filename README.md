# unfold

Reads a song in a small text notation, and prints its bars in the order that they're sung.
