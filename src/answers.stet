// Turns a line of input into the answer that's written for it.

import json { Json }
import ./grabs { Grab }
import ./unmixer { Outcome, Unmixer }

pub type Status = unmixed | refused | failed

// A field that's none is left out of the JSON.
pub data Answer {
  line: Int,
  grab: Text?,
  status: Status,
  ppm: Map<Text, Int>? = none,
  residual: F64? = none,
  reason: Text? = none,
}

pub Answer is Json

fn Answer.of(line: Int, grab: Str, outcome: Outcome, names: [Text]) -> Answer {
  match outcome {
    :unmixed(mix) => {
      var ppm = Map<Text, Int>()
      for at, name in names { ppm[name] = mix.shares[at] }
      Answer { line, grab, status: :unmixed, ppm, residual: mix.residual }
    }
    :refused(reason) => Answer { line, grab, status: :refused, reason }
    :failed(reason) => Answer { line, grab, status: :failed, reason }
  }
}

pub fn answer(unmixer: Unmixer, line_number: Int, line: [u8]) -> Answer {
  grab = Grab.read(line) catch e {
    return Answer { line: line_number, grab: e.name, status: :refused, reason: e.reason }
  }

  Answer.of(line_number, grab.name, unmixer.unmix(grab), unmixer.names)
}
