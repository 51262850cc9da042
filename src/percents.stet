// Turns proportions in parts per million into percentages.

import cli
import ./rounding

pub type Decimals = zero | one | two

pub Decimals is cli.Cli {
  zero as "0"
  one as "1"
  two as "2"
}

// A Decimal is always written with all of its places.
pub type Whole = Decimal(0)
pub type Tenths = Decimal(1)
pub type Hundredths = Decimal(2)

// Rounding each to the nearest could make them sum to 99 or 101, so this uses largest remainder.
pub fn from_ppm<Percent: Decimal>(ppm: Map<Text, Int>) -> Map<Text, Percent> {
  steps = rounding.apportion(ppm.values(), 100 * 10.pow(Percent.places))
  var percent = Map<Text, Percent>()
  for at, name in ppm.keys() { percent[name] = Percent.units(steps[at]) }
  percent
}
