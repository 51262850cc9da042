// Why shares that are rounded from fixed-point weights are close to the solver's floats.

part of mixes

spec fn as_fraction(weight: Int) -> F64 {
  require 0 <= weight < 1 << 63

  F64(weight) / two_to_the_62
}

spec fn stands_for(weight: Int, part: F64) -> Bool {
  0.0 <= part <= 1.0 and 0 <= weight <= 1 << 62 and (as_fraction(weight) - part).abs() <= 1e-15
}

// Each of `count` additions may have rounded the float's sum a little more.
spec fn stands_for_sum(total: Int, sum: F64, count: Int) -> Bool {
  0 <= total < 1 << 63 and (as_fraction(total) - sum).abs() <= F64(count) * 1e-14
}

proof fn one_more_is_close(total: Int, sum: F64, count: Int, weight: Int, part: F64) {
  require 0 <= count <= 100_000, 0.0 <= sum <= 1.5, sum + part <= 1.5
  require stands_for_sum(total, sum, count), stands_for(weight, part)

  claim stands_for_sum(total + weight, sum + part, count + 1)
}

proof fn total_is_close(weights: [Int], parts: [F64]) {
  require weights.size == parts.size <= 100_000
  require every i, part in parts { stands_for(weights[i], part) }

  claim parts.sum() >= 0.0
  claim if parts.sum() <= 1.5 { stands_for_sum(weights.sum(), parts.sum(), parts.size) }

  if parts.size > 0 {
    last = parts.size - 1
    total_is_close(weights[..last], parts[..last])
    prove parts.sum() == parts[..last].sum() + parts[last]
    prove weights.sum() == weights[..last].sum() + weights[last]
    if parts.sum() <= 1.5 {
      prove parts[..last].sum() <= 1.5
      one_more_is_close(
        weights[..last].sum(),
        parts[..last].sum(),
        last,
        weights[last],
        parts[last],
      )
    }
  }
}

proof fn share_is_close(share: Int, weight: Int, total: Int, part: F64) {
  require stands_for(weight, part), 0 <= share <= 1_000_000
  require 0 < total < 1 << 63, (as_fraction(total) - 1.0).abs() <= 5e-9
  require 0 <= share - weight * 1_000_000 / total <= 1

  claim (F64(share) - part * 1e6).abs() <= 1.01

  // A share is within one of its quota.
  prove (share - 1) * total <= weight * 1_000_000 <= (share + 1) * total

  // The total is within 2^35 of 2^62, and a share is below 2^20, so using 2^62 is off by under
  // 2^55.
  prove (share - 1) * (1 << 62) - (1 << 55)
    <= weight * 1_000_000
    <= (share + 1) * (1 << 62) + (1 << 55)
}

proof fn shares_are_close(shares: [Int], weights: [Int], parts: [F64]) {
  require weights.size == parts.size, every i, part in parts { stands_for(weights[i], part) }
  require (parts.sum() - 1.0).abs() <= 1e-9,
    rounding.is_largest_remainder(shares, weights, 1_000_000)
  require shares.sum() == 1_000_000, every share in shares { share >= 0 }

  claim if parts.size <= 100_000 { is_close(shares, parts) }

  if parts.size <= 100_000 {
    total_is_close(weights, parts)
    prove (as_fraction(weights.sum()) - 1.0).abs() <= 5e-9
    prove every i, part in parts {
      0 <= shares[i] <= 1_000_000 and (F64(shares[i]) - part * 1e6).abs() <= 1.01
    } by {
      share_is_close(shares[i], weights[i], weights.sum(), part)
    }
  }
}
