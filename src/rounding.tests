test "exact shares are left alone" {
  expect apportion([7], 1_000_000) == [1_000_000]
  expect apportion([1, 0, 3], 1_000_000) == [250_000, 0, 750_000]
}

test "what's left goes to the largest remainders, and not to the largest shares" {
  // The quotas are 571428.57, 285714.29 and 142857.14.
  expect apportion([4, 2, 1], 1_000_000) == [571_429, 285_714, 142_857]

  // Here they're 999998.2, 0.9 and 0.9.
  expect apportion([9_999_982, 9, 9], 1_000_000) == [999_998, 1, 1]
}

test "a tie goes to the earlier weight" {
  expect apportion([1, 1, 1], 1_000_000) == [333_334, 333_333, 333_333]
  expect apportion([0, 1, 1, 1, 1, 1, 1], 1_000_000)
    == [0, 166_667, 166_667, 166_667, 166_667, 166_666, 166_666]
}

test "the largest weights don't overflow" {
  largest = Int.max_value()
  expect apportion([largest, 1, largest], 1_000_000) == [500_000, 0, 500_000]
}

type Count = Decimal(0)

test "it agrees with std's largest remainder" (drawn: List<Size>) {
  whole = each(1, 100, 10_000, 1_000_000)
  weights = drawn.map(weight => Int(weight))
  expected = Count.units(whole).split_by_weights(weights) else return
  expect apportion(weights, whole) == expected.map(share => share.units)
}
