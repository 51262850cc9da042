import json
import system { FakeDisk }
import ./helpers { Damage, gap }
import ./json_answers { Answer }
import ./percents { Whole }

// The library reads the real testdata/, so this disk can be empty.
with Fs, Disk, FileInfo, FileControl = FakeDisk.new()

test "a damaged line gets one line of JSON, and never troubles the solver" (damage: Damage) {
  line = damage.done_to(`{"grab":"G1","edges":[1,2,3,4],"amounts":[0.5,1e2,20]}`)
  unmixer = gap()
  (name, outcome) = answer_line(unmixer, line)
  given = json_answers.in_ppm<Whole>(7, name, outcome, unmixer.names)
  expect given.line == 7 and given.status is not :failed

  written = json_answers.encode(7, name, outcome, unmixer.names, none)
  expect not written.contains("\n") and json.try_decode<Answer>(written) == given
}
