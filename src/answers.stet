// Turns a line of input into the answer that's written for it.

import json { Json }
import ./grabs { Grab }
import ./percents { Decimals, Hundredths, Tenths, Whole }
import ./unmixer { Names, Outcome, Status, Unmixer }

// A field that's none is left out of the JSON.
pub data Answer {
  line: Int,
  grab: Text?,
  status: Status,
  ppm: Map<Text, Int>? = none,
  residual: F64? = none,
  unexplained: Int? = none,
  reason: Text? = none,
}

pub Answer is Json

// What's written for an Answer under --percent.
pub data PercentAnswer<Percent> {
  line: Int,
  grab: Text?,
  status: Status,
  percent: Map<Text, Percent>?,
  residual: F64?,
  unexplained: Int?,
  reason: Text?,
}

pub PercentAnswer<Percent: Json> is Json

pub fn Answer.in_percent<Percent: Decimal>(self) -> PercentAnswer<Percent> {
  // Only the proportions change.
  claim result.line == @line and result.grab == @grab and result.status == @status
  claim identical(result.residual, @residual)
  claim result.unexplained == @unexplained and result.reason == @reason
  claim (result.percent is none) == (@ppm is none)

  claim if @is_well_formed() and @ppm is some(ppm) and result.percent is some(percent) {
    percent.keys() == ppm.keys()
      and percents.is_rounded(
        percent.values().map(part => part.units),
        ppm.values(),
        Percent.places,
      )
  }

  PercentAnswer {
    line: @line,
    grab: @grab,
    status: @status,
    percent: @ppm.map(ppm => percents.from_ppm<Percent>(ppm)),
    residual: @residual,
    unexplained: @unexplained,
    reason: @reason,
  }
}

// With no decimals given, the proportions stay in parts per million.
pub fn Answer.to_json(self, decimals: Decimals?) -> Text {
  match decimals {
    none => json.encode(self)
    some(:zero) => json.encode(@in_percent<Whole>())
    some(:one) => json.encode(@in_percent<Tenths>())
    some(:two) => json.encode(@in_percent<Hundredths>())
  }
}

pub fn Answer.of(line: Int, grab: Str, outcome: Outcome, names: Names) -> Answer {
  claim result.line == line and result.grab == grab
  claim if outcome is :refused(_) { result.status is :refused and result.ppm is none }
  claim if outcome is :unmixed(mix) and mix.shares.size == names.size {
    result.ppm is some(ppm) and ppm.keys() == names and ppm.values() == mix.shares
  }

  match outcome {
    :unmixed(mix) => {
      var ppm = Map<Text, Int>()
      for at, name in names {
        invariant ppm.keys() == names[..at] and ppm.values() == mix.shares[..at]

        ppm[name] = mix.shares[at]
      }

      Answer {
        line,
        grab,
        status: :unmixed,
        ppm,
        residual: mix.residual,
        unexplained: mix.unexplained,
      }
    }
    :refused(reason) => Answer { line, grab, status: :refused, reason }
    :failed(reason) => Answer { line, grab, status: :failed, reason }
  }
}

pub spec fn Answer.is_well_formed(self) -> Bool {
  (@status is :unmixed) == (@ppm is not none)
    and (@status is :unmixed) == (@residual is not none)
    and (@status is :unmixed) == (@unexplained is not none)
    and (@status is :unmixed) == (@reason is none)
    and (if @ppm is some(ppm) {
      ppm.values().sum() == 1_000_000 and every share in ppm.values() { share >= 0 }
    })
    and (if @residual is some(residual) { residual >= 0.0 })
    and (if @unexplained is some(unexplained) { 0 <= unexplained <= 1_000_000 })
}

// Its numbers are those that `unmix` returned, and so is its status if that was called.
pub spec fn Answer.reports_outcome(self, names: [Text]) -> Bool {
  (if @ppm is some(ppm) {
    any Unmixer.unmix(_, _) returned :unmixed(mix) {
      ppm.keys() == names
        and ppm.values() == mix.shares
        and @residual == mix.residual
        and @unexplained == mix.unexplained
    }
  })
    and every Unmixer.unmix(_, _) returned outcome {
      (@status is :unmixed) == (outcome is :unmixed(_))
        and (@status is :refused) == (outcome is :refused(_))
    }
}

pub fn answer_grab(unmixer: Unmixer, line_number: Int, grab: Grab) -> Answer {
  Answer.of(line_number, grab.name, unmixer.unmix(grab), unmixer.names)
}
