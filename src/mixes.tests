fn shares_of(proportions: [F64]) -> List<Int> {
  Mix.of(Fit { proportions, residual: 0.0, unexplained: 0.0 }).shares
}

test "proportions that floats can't hold exactly still come out round" {
  expect shares_of([0.1, 0.2, 0.7]) == [100_000, 200_000, 700_000]
  expect shares_of([1.0, -0.0, 5e-324]) == [1_000_000, 0, 0]
}

test "a proportion's last bit can decide who is rounded up" {
  third = 1.0 / 3.0
  expect shares_of([third, third, third]) == [333_334, 333_333, 333_333]
  expect shares_of([third, third, F64.from_bits(third.bits() + 1)]) == [333_333, 333_333, 333_334]
}

test "what's unexplained is rounded to the nearest part per million" {
  (part, expected) =
    each((0.0, 0), (0.49e-6, 0), (0.51e-6, 1), (0.999_999_6, 1_000_000), (1.0, 1_000_000))
  expect Mix.of(Fit { proportions: [1.0], residual: 0.0, unexplained: part }).unexplained
    == expected
}
