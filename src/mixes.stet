// What's reported for a grab that was unmixed.

part proofs/mixes

import ./rounding
import ./solver { Fit }

// There's a share for each end member. Those and `unexplained` are in parts per million.
pub type Mix {
  pub readonly shares: List<Int>,
  pub readonly residual: F64,
  pub readonly unexplained: Int,
}
  claim @shares.sum() == 1_000_000 and every share in @shares { share >= 0 }
  claim @residual >= 0.0
  claim 0 <= @unexplained <= 1_000_000

// This is a power of two, so multiplying by it is exact. A proportion only loses its bits below
// 2^-62, which are worth less than a trillionth of a part per million.
const fixed_point_one = F64(1 << 62)

// The claims have their own copy of that number, so that a slip in the code's is caught.
const two_to_the_62 = 4_611_686_018_427_387_904.0

fn to_fixed_point(proportion: F64) -> Int {
  require 0.0 <= proportion <= 1.0

  claim (proportion * two_to_the_62).to_int() == result
  claim stands_for(result, proportion)

  (proportion * fixed_point_one).to_int() else panic("a proportion is at most 1")
}

fn weights_of(proportions: [F64]) -> List<Int> {
  require proportions.all(part => 0.0 <= part <= 1.0)

  claim result.size == proportions.size
  claim every i, part in proportions {
    (part * two_to_the_62).to_int() == result[i] and stands_for(result[i], part)
  }

  proportions.map(part => to_fixed_point(part))
}

// No share is further from the solver's own proportion than rounding can take it. The extra
// hundredth is there because the proportions needn't sum to exactly one.
spec fn is_close(shares: [Int], proportions: [F64]) -> Bool {
  shares.size == proportions.size and every i, part in proportions {
    0 <= shares[i] <= 1_000_000 and (F64(shares[i]) - part * 1e6).abs() <= 1.01
  }
}

// The extra billionth is room for the rounding of floats.
spec fn is_nearest_ppm(reported: Int, part: F64) -> Bool {
  0 <= reported <= 1_000_000 and (F64(reported) - part * 1e6).abs() <= 0.5 + 1e-9
}

fn nearest_ppm(part: F64) -> Int {
  require 0.0 <= part <= 1.0

  claim is_nearest_ppm(result, part)

  (part * 1e6).round().to_int() else panic("a part is at most 1")
}

pub fn Mix.of(fit: Fit) -> Mix {
  require fit.residual >= 0.0, fit.proportions.all(part => 0.0 <= part <= 1.0)
  require (fit.proportions.sum() - 1.0).abs() <= 1e-9, 0.0 <= fit.unexplained <= 1.0

  claim rounding.is_largest_remainder(result.shares, weights_of(fit.proportions), 1_000_000)
  claim result.residual == fit.residual
  claim is_nearest_ppm(result.unexplained, fit.unexplained)

  // A float's sum of many more could hide too much rounding.
  claim if fit.proportions.size <= 100_000 { is_close(result.shares, fit.proportions) }

  weights = weights_of(fit.proportions)
  shares = rounding.apportion(weights, 1_000_000)
  proof shares_are_close(shares, weights, fit.proportions)
  Mix { shares, residual: fit.residual, unexplained: nearest_ppm(fit.unexplained) }
}
