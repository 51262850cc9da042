// Turns proportions in parts per million into percentages.

part proofs/percents

import cli
import ./rounding

pub table Decimals | places: Int {
  zero             | 0
  one              | 1
  two              | 2
}

pub Decimals is cli.Cli {
  zero as "0"
  one as "1"
  two as "2"
}

// A Decimal is always written with all of its places.
pub type Whole = Decimal(0)
pub type Tenths = Decimal(1)
pub type Hundredths = Decimal(2)

// A step is one in the last decimal place, so at one decimal 21.5% is 215 steps of 1,000 ppm.
spec fn ppm_per_step(places: Int) -> Int {
  match places {
    0 => 10_000
    1 => 1000
    else => 100
  }
}

spec fn nearest_steps(ppm: [Int], step: Int) -> [Int] {
  ppm.map(share => (share + step / 2) / step)
}

pub spec fn is_whole_mix(ppm: [Int]) -> Bool {
  ppm.sum() == 1_000_000 and every share in ppm { share >= 0 }
}

// They sum to 100%, and each is less than a step from its parts per million. If the nearest ones
// would sum to 100% too, they're the nearest.
pub spec fn is_rounded(steps: [Int], ppm: [Int], places: Int) -> Bool {
  step = ppm_per_step(places)
  rounding.is_largest_remainder(steps, ppm, 1_000_000 / step)
    and steps.sum() * step == 1_000_000
    and (every at, share in ppm { steps[at] >= 0 and (steps[at] * step - share).abs() < step })
    and if nearest_steps(ppm, step).sum() * step == 1_000_000 { steps == nearest_steps(ppm, step) }
}

// Rounding each to the nearest could make them sum to 99 or 101, so this uses largest remainder.
pub fn steps_of(ppm: [Int], places: Int) -> List<Int> {
  require 0 <= places <= 2

  claim result.size == ppm.size
  claim if is_whole_mix(ppm) { is_rounded(result, ppm, places) }

  steps = rounding.apportion(ppm, 100 * 10.pow(places))
  proof steps_are_rounded(steps, ppm, places)
  steps
}

// This is what a Decimal would print, where the number of places isn't known in advance.
pub fn written(steps: Int, places: Int) -> Text {
  require steps >= 0, 0 <= places <= 2

  claim result == fixed_point_text(steps, places)

  if places == 0 { return "{steps}" }
  per_percent = 10.pow(places)
  "{steps / per_percent}.{(steps % per_percent).zero_pad(places)}"
}

pub fn from_ppm<Percent: Decimal>(ppm: Map<Text, Int>) -> Map<Text, Percent> {
  require Percent.places <= 2

  claim result.keys() == ppm.keys()
  claim if is_whole_mix(ppm.values()) {
    is_rounded(result.values().map(percent => percent.units), ppm.values(), Percent.places)
  }

  steps = steps_of(ppm.values(), Percent.places)
  var percent = Map<Text, Percent>()
  for at, name in ppm.keys() {
    invariant percent.keys() == ppm.keys()[..at]
    invariant percent.values().map(part => part.units) == steps[..at]

    percent[name] = Percent.units(steps[at])
  }

  percent
}
