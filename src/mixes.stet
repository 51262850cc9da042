// What's reported for a grab that was unmixed.

import ./ppm
import ./solver { Fit }

// There's a share for each end member, in parts per million.
pub type Mix { pub readonly shares: List<Int>, pub readonly residual: F64 }
  claim @shares.sum() == 1_000_000 and every share in @shares { share >= 0 }
  claim @residual >= 0.0

// This is a power of two, so multiplying by it is exact. A proportion only loses its bits below
// 2^-62, which are worth less than a trillionth of a part per million.
const fixed_point_one = F64(1 << 62)

fn to_fixed_point(proportions: [F64]) -> List<Int> {
  proportions.map(part => (part * fixed_point_one).to_int() else panic("a proportion is at most 1"))
}

pub fn Mix.of(fit: Fit) -> Mix {
  require fit.residual >= 0.0

  claim ppm.is_largest_remainder(result.shares, to_fixed_point(fit.proportions))
  claim result.residual == fit.residual

  Mix { shares: ppm.apportion(to_fixed_point(fit.proportions)), residual: fit.residual }
}
