fn ranked_ids(cents: [Int], limit: Size) -> List<Int> {
  gaps = List.filled_by(cents.size, at => Gap { portion_id: at, cents: cents[at] })
  largest(gaps.reversed(), limit).map(gap => gap.portion_id)
}

test "the largest gaps come first, and the older wins a tie" {
  expect ranked_ids([5, 9, 0, 5, 7], 10) == [1, 4, 0, 3]
  expect ranked_ids([5, 9, 0, 5, 7], 3) == [1, 4, 0]
}

test "complete paperwork leaves no gaps" {
  expect ranked_ids([0, 0], 10).is_empty() and ranked_ids([], 10).is_empty()
}
