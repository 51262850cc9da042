// Writes an answer as JSON.

import json { Json }
import ./percents { Decimals, Hundredths, Tenths, Whole }
import ./unmixer { Names, Outcome, Status }

// A field that's none is left out. `Percent` only matters once `percent` has replaced `ppm`.
pub data Answer<Percent = Whole> {
  line: Int,
  grab: Text?,
  status: Status,
  ppm: Map<Text, Int>? = none,
  percent: Map<Text, Percent>? = none,
  residual: F64? = none,
  unexplained: Int? = none,
  reason: Text? = none,
}

pub Answer<Percent: Json> is Json

spec fn Answer.is_well_formed(self) -> Bool {
  (@status is :unmixed) == (@ppm is not none)
    and (@status is :unmixed) == (@residual is not none)
    and (@status is :unmixed) == (@unexplained is not none)
    and (@status is :unmixed) == (@reason is none)
    and (if @ppm is some(ppm) { percents.is_whole_mix(ppm.values()) })
    and (if @residual is some(residual) { residual >= 0.0 })
    and (if @unexplained is some(unexplained) { 0 <= unexplained <= 1_000_000 })
}

spec fn Answer.reports(self, outcome: Outcome, names: [Text]) -> Bool {
  match outcome {
    :unmixed(mix) => @ppm is some(ppm)
      and ppm.keys() == names
      and ppm.values() == mix.shares
      and @residual == mix.residual
      and @unexplained == mix.unexplained
    :refused(reason) => @status is :refused and @reason == reason
    :failed(reason) => @status is :failed and @reason == reason
  }
}

pub fn in_ppm<Percent: Decimal>(
  line: Int,
  grab: Text?,
  outcome: Outcome,
  names: Names,
) -> Answer<Percent> {
  require outcome.covers(names)

  claim result.line == line and result.grab == grab and result.percent is none
  claim result.is_well_formed() and result.reports(outcome, names)

  status = outcome.status()
  match outcome {
    :unmixed(mix) => {
      var ppm = Map<Text, Int>()
      for at, name in names {
        invariant ppm.keys() == names[..at] and ppm.values() == mix.shares[..at]

        ppm[name] = mix.shares[at]
      }

      Answer { line, grab, status, ppm, residual: mix.residual, unexplained: mix.unexplained }
    }
    :refused(reason) | :failed(reason) => Answer { line, grab, status, reason }
  }
}

fn in_percent<Percent: Decimal>(
  line: Int,
  grab: Text?,
  outcome: Outcome,
  names: Names,
) -> Answer<Percent> {
  require outcome.covers(names)

  // Only the proportions change.
  claim identical(result, Answer {
    ..in_ppm<Percent>(line, grab, outcome, names),
    ppm: none,
    percent: result.percent,
  })

  claim if outcome is :unmixed(mix) {
    result.percent is some(percent)
      and percent.keys() == names
      and percents.is_rounded(percent.values().map(part => part.units), mix.shares, Percent.places)
  } else {
    result.percent is none
  }

  answer = in_ppm<Percent>(line, grab, outcome, names)
  percent = answer.ppm.map(ppm => percents.from_ppm<Percent>(ppm))
  Answer { ..answer, ppm: none, percent }
}

// With no decimals given, the proportions stay in parts per million.
pub fn encode(line: Int, grab: Text?, outcome: Outcome, names: Names, decimals: Decimals?) -> Text {
  require outcome.covers(names)

  // It's one line of JSON, which reads back the same.
  claim match decimals {
    none => json.spells(result, in_ppm<Whole>(line, grab, outcome, names))
    some(:zero) => json.spells(result, in_percent<Whole>(line, grab, outcome, names))
    some(:one) => json.spells(result, in_percent<Tenths>(line, grab, outcome, names))
    some(:two) => json.spells(result, in_percent<Hundredths>(line, grab, outcome, names))
  }

  match decimals {
    none => json.encode(in_ppm<Whole>(line, grab, outcome, names))
    some(:zero) => json.encode(in_percent<Whole>(line, grab, outcome, names))
    some(:one) => json.encode(in_percent<Tenths>(line, grab, outcome, names))
    some(:two) => json.encode(in_percent<Hundredths>(line, grab, outcome, names))
  }
}
