import ./by_hand

fn counts_between(first: Int, end: Int) -> List<Int> {
  var counts = List<Int>()
  each_count(first, end, (_, count) => counts.push(count))
  counts
}

expect counts_between(1, 13) == [1, 2, 2, 3, 2, 4, 2, 4, 3, 4, 2, 6]
expect counts_between(963_761_198_400, 963_761_198_401) == [6720]

test "the counts add up to the published total, across many pieces" {
  expect counts_between(1, 1_000_001).sum() == 13_970_034
}

test "the counts agree with trial division" (before: u32, size: u8) {
  first = Int(before) + 1
  expect counts_between(first, first + size)
    == List.filled_by(size, at => by_hand.count_divisors(first + at))
}
