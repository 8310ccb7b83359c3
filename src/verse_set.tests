test "a set has each verse of its ranges, once" (spans: List<(u8, u8)>) {
  ranges = spans.map(((from, extra)) => {
    first = Int(from) % 20 + 1
    NumberRange { first, last: first + Int(extra) % 5 }
  })

  set = VerseSet(ranges)
  var count = 0, previous: Int? = none
  for verse in 1..=25 {
    is_named = ranges.any(range => range.first <= verse <= range.last)
    if is_named {
      expect set.next_after(previous else 0) == verse
      previous = verse
      count += 1
    }

    expect set.has(verse) == is_named
    expect set.count_up_to(verse) == count
  }

  expect set.count() == count
  expect set.highest() == previous and set.next_after(previous else 0) is none
}

test "a set can have as many verses as a song can" {
  last = Int.max_value()
  set = VerseSet([NumberRange { first: last, last }, NumberRange { first: 1, last }])
  expect set.has(last) and set.count() == last
  expect set.next_after(last - 1) == last and set.next_after(last) is none
}
