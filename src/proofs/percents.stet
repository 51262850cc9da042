// Why largest remainder gives the nearest percentages, if those sum to 100.

part of percents

proof fn equal_if_same_sum(low: [Int], high: [Int]) {
  require low.size == high.size, every at in 0..low.size { low[at] <= high[at] }

  claim low.sum() <= high.sum()
  claim if low.sum() == high.sum() { low == high }

  if low.size > 0 {
    last = low.size - 1
    equal_if_same_sum(low[..last], high[..last])
  }
}

// If one is above its nearest, its remainder is under a half. So is that of any that was rounded
// down, which is then not below its nearest.
proof fn errs_one_way(steps: [Int], ppm: [Int], step: Int, above: Int, other: Int) {
  require step is 100 | 1000 | 10_000, is_whole_mix(ppm)
  require rounding.is_largest_remainder(steps, ppm, 1_000_000 / step)
  require 0 <= above < ppm.size, 0 <= other < ppm.size

  claim steps[above] <= nearest_steps(ppm, step)[above]
    or steps[other] >= nearest_steps(ppm, step)[other]
}

proof fn steps_are_rounded(steps: [Int], ppm: [Int], places: Int) {
  spec whole = 1_000_000 / ppm_per_step(places)

  require rounding.is_largest_remainder(steps, ppm, whole)
  require steps.sum() == whole, every count in steps { count >= 0 }
  require every at, share in ppm { (steps[at] * ppm.sum() - share * whole).abs() < ppm.sum() }

  claim if is_whole_mix(ppm) { is_rounded(steps, ppm, places) }

  if is_whole_mix(ppm) {
    step = ppm_per_step(places)
    nearest = nearest_steps(ppm, step)

    if range_list(0, ppm.size).first_where(at => steps[at] > nearest[at]) is some(above) {
      // One is above its nearest, so none is below.
      prove every at in 0..ppm.size { nearest[at] <= steps[at] } by {
        // The prover can do without this, but it's the reason why.
        errs_one_way(steps, ppm, step, above, at)
      }

      equal_if_same_sum(nearest, steps)
    } else {
      equal_if_same_sum(steps, nearest)
    }
  }
}
