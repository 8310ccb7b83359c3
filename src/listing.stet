// Lays out the sung order, with a line for each bar.
import ./song { Song }

pub fn each_line<E>(song: Song, emit: fn(Str) fails E) {
  for item in song.items {
    match item {
      :bar(bar) => emit("verse 1  {bar.name}")
    }
  }
}
