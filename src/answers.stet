// Turns a line of input into the answer that's written for it.

import json { Json }
import ./grabs { Grab }
import ./unmixer { Names, Outcome, Unmixer }

pub type Status = unmixed | refused | failed

// A field that's none is left out of the JSON.
pub data Answer {
  line: Int,
  grab: Text?,
  status: Status,
  ppm: Map<Text, Int>? = none,
  residual: F64? = none,
  reason: Text? = none,
}

pub Answer is Json

fn Answer.of(line: Int, grab: Str, outcome: Outcome, names: Names) -> Answer {
  claim result.grab == grab
  claim if outcome is :refused(_) { result.status is :refused and result.ppm is none }
  claim if outcome is :unmixed(mix) and mix.shares.size == names.size {
    result.ppm is some(ppm) and ppm.keys() == names and ppm.values() == mix.shares
  }

  match outcome {
    :unmixed(mix) => {
      var ppm = Map<Text, Int>()
      for at, name in names {
        invariant ppm.keys() == names[..at] and ppm.values() == mix.shares[..at]

        ppm[name] = mix.shares[at]
      }

      Answer { line, grab, status: :unmixed, ppm, residual: mix.residual }
    }
    :refused(reason) => Answer { line, grab, status: :refused, reason }
    :failed(reason) => Answer { line, grab, status: :failed, reason }
  }
}

pub fn answer(unmixer: Unmixer, line_number: Int, line: [u8]) -> Answer {
  claim (result.status is :unmixed) == (result.ppm is not none and result.residual is not none)
  claim if result.ppm is some(ppm) {
    ppm.values().sum() == 1_000_000 and every share in ppm.values() { share >= 0 }
  }

  claim if result.residual is some(residual) { residual >= 0.0 }
  claim if result.ppm is some(ppm) {
    any Unmixer.unmix(_, _) returned :unmixed(mix) {
      ppm.keys() == unmixer.names and ppm.values() == mix.shares and result.residual == mix.residual
    }
  }

  claim every Grab.read(_) returned grab {
    result.grab == grab.name and if not grab.has_bins(unmixer.edges) { result.status is :refused }
  }

  grab = Grab.read(line) catch e {
    return Answer { line: line_number, grab: e.name, status: :refused, reason: e.reason }
  }

  Answer.of(line_number, grab.name, unmixer.unmix(grab), unmixer.names)
}
