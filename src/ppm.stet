// Rounds proportions to whole parts per million, by largest remainder.
//
// std's split_by_weights rounds the same way, but doesn't claim which shares it rounds up.

const million = 1_000_000

// The next three describe the rule. A weight's quota is `weight * 1_000_000 / total`.
spec fn quota_floor(weight: Int, total: Int) -> Int { weight * 1_000_000 / total }
spec fn quota_remainder(weight: Int, total: Int) -> Int { weight * 1_000_000 % total }

// Each share is its quota, rounded down or up. Those that were rounded up have the largest
// remainders, and of two equal remainders the earlier goes first.
pub spec fn is_largest_remainder(shares: [Int], weights: [Int]) -> Bool {
  total = weights.sum()
  total > 0
    and shares.size == weights.size
    and every i in 0..shares.size {
      shares[i] == quota_floor(weights[i], total) or shares[i] == quota_floor(weights[i], total) + 1
    }
    and every up in 0..shares.size {
      every down in 0..shares.size {
        if shares[up] > quota_floor(weights[up], total)
            and shares[down] == quota_floor(weights[down], total) {
          quota_remainder(weights[up], total) > quota_remainder(weights[down], total)
            or (quota_remainder(weights[up], total) == quota_remainder(weights[down], total)
              and up < down)
        }
      }
    }
}

// Divides a million among the weights.
pub fn apportion(weights: [Int]) -> List<Int> {
  require weights.all(weight => weight >= 0), weights.any(weight => weight > 0)

  claim result.sum() == 1_000_000 and every share in result { share >= 0 }
  claim is_largest_remainder(result, weights)

  // An end member that the solver didn't find is never reported.
  claim every i in 0..weights.size {
    if weights[i] == 0 { result[i] == 0 }
  }

  total = weights.sum(weight => i128(weight))
  var shares = List<Int>(), shortfalls = List<i128>()
  for at, weight in weights {
    invariant shares.size == at and shortfalls.size == at
    invariant every i in 0..at {
      shares[i] == quota_floor(weights[i], total)
        and shortfalls[i] == quota_remainder(weights[i], total)
    }

    invariant shares.sum() * total + shortfalls.sum() == weights[..at].sum() * million

    shares.push(Int(i128(weight) * million / total))
    shortfalls.push(i128(weight) * million % total)
  }

  // Rounding a share up makes its shortfall negative, so it isn't chosen again.
  leftover = million - shares.sum()
  for given in 0..leftover {
    invariant shares.size == weights.size and shortfalls.size == weights.size
    invariant shares.sum() == million - leftover + given
    invariant shortfalls.sum() == (leftover - given) * total
    invariant every i in 0..shares.size {
      if shortfalls[i] >= 0 {
        shares[i] == quota_floor(weights[i], total)
          and shortfalls[i] == quota_remainder(weights[i], total)
      } else {
        shares[i] == quota_floor(weights[i], total) + 1 and quota_remainder(weights[i], total) > 0
      }
    }

    invariant every up in 0..shares.size {
      every down in 0..shares.size {
        if shortfalls[up] < 0 and shortfalls[down] >= 0 {
          quota_remainder(weights[up], total) > shortfalls[down]
            or (quota_remainder(weights[up], total) == shortfalls[down] and up < down)
        }
      }
    }

    next = shortfalls.find_max_by(shortfall => shortfall) else panic("there's a weight")
    prove shortfalls[next] > 0
    shares[next] += 1
    shortfalls[next] -= total
  }

  shares
}
