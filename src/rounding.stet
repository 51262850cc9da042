// Rounds proportions to whole shares, by largest remainder.
//
// std's split_by_weights rounds the same way, but doesn't claim which shares it rounds up.

// The next three describe the rule. A weight's quota is `weight * whole / total`.
spec fn quota_floor(weight: Int, total: Int, whole: Int) -> Int { weight * whole / total }
spec fn quota_remainder(weight: Int, total: Int, whole: Int) -> Int { weight * whole % total }

// Each share is its quota, rounded down or up. Those that were rounded up have the largest
// remainders, and of two equal remainders the earlier goes first.
pub spec fn is_largest_remainder(shares: [Int], weights: [Int], whole: Int) -> Bool {
  total = weights.sum()
  total > 0
    and shares.size == weights.size
    and every i in 0..shares.size {
      shares[i] == quota_floor(weights[i], total, whole)
        or shares[i] == quota_floor(weights[i], total, whole) + 1
    }
    and every up in 0..shares.size {
      every down in 0..shares.size {
        if shares[up] > quota_floor(weights[up], total, whole)
            and shares[down] == quota_floor(weights[down], total, whole) {
          quota_remainder(weights[up], total, whole) > quota_remainder(weights[down], total, whole)
            or (quota_remainder(weights[up], total, whole)
                == quota_remainder(weights[down], total, whole)
              and up < down)
        }
      }
    }
}

// Divides `whole` among the weights.
pub fn apportion(weights: [Int], whole: Int) -> List<Int> {
  require weights.all(weight => weight >= 0), weights.any(weight => weight > 0), whole > 0

  claim result.sum() == whole and every share in result { share >= 0 }
  claim is_largest_remainder(result, weights, whole)

  // Each share is less than one from its quota.
  claim every i, weight in weights {
    (result[i] * weights.sum() - weight * whole).abs() < weights.sum()
  }

  // An end member that the solver didn't find is never reported.
  claim every i in 0..weights.size {
    if weights[i] == 0 { result[i] == 0 }
  }

  total = weights.sum(weight => i128(weight))
  var shares = List<Int>(), shortfalls = List<i128>()
  for at, weight in weights {
    invariant shares.size == at and shortfalls.size == at
    invariant every i in 0..at {
      shares[i] == quota_floor(weights[i], total, whole)
        and shortfalls[i] == quota_remainder(weights[i], total, whole)
    }

    invariant shares.sum() * total + shortfalls.sum() == weights[..at].sum() * whole

    shares.push(Int(i128(weight) * whole / total))
    shortfalls.push(i128(weight) * whole % total)
  }

  // Rounding a share up makes its shortfall negative, so it isn't chosen again.
  leftover = whole - shares.sum()
  for given in 0..leftover {
    invariant shares.size == weights.size and shortfalls.size == weights.size
    invariant shares.sum() == whole - leftover + given
    invariant shortfalls.sum() == (leftover - given) * total
    invariant every i in 0..shares.size {
      if shortfalls[i] >= 0 {
        shares[i] == quota_floor(weights[i], total, whole)
          and shortfalls[i] == quota_remainder(weights[i], total, whole)
      } else {
        shares[i] == quota_floor(weights[i], total, whole) + 1
          and quota_remainder(weights[i], total, whole) > 0
      }
    }

    invariant every up in 0..shares.size {
      every down in 0..shares.size {
        if shortfalls[up] < 0 and shortfalls[down] >= 0 {
          quota_remainder(weights[up], total, whole) > shortfalls[down]
            or (quota_remainder(weights[up], total, whole) == shortfalls[down] and up < down)
        }
      }
    }

    next = shortfalls.find_max_by(shortfall => shortfall) else panic("there's a weight")
    prove shortfalls[next] > 0
    shares[next] += 1
    shortfalls[next] -= total
  }

  shares
}
