// Answers grabs that come as JSON, one to a line.

import io
import json
import ./answers { Answer }
import ./grabs { Grab }
import ./percents { Decimals, Hundredths, Tenths, Whole }
import ./solver { EndMembers }
import ./streams { Ending, Input, lines_to_answer, was_just_read }
import ./unmixer { Unmixer }

pub fn answer_line(unmixer: Unmixer, line_number: Int, line: [u8]) -> Answer {
  claim result.is_well_formed() and result.reports_outcome(unmixer.names)
  claim every Grab.read(_) returned grab {
    result.grab == grab.name and if not grab.has_bins(unmixer.edges) { result.status is :refused }
  }

  claim result.line == line_number

  // The solver only sees the amounts that were read from this line, and only if its bins match.
  claim Grab.read(line) called and Grab.read.calls.size == 1
  claim before EndMembers.fit(_, amounts) {
    any Grab.read(_) returned grab {
      grab.has_bins(unmixer.edges) and identical(amounts, grab.amounts)
    }
  }

  // A line that can't be read is refused. Any other has the status that its own grab earned.
  claim every Grab.read(_) failed e { result.status is :refused and result.grab == e.name }
  claim Grab.read failed _ or Unmixer.unmix called
  claim before Unmixer.unmix(_, unmixed) {
    any Grab.read(_) returned grab { identical(unmixed, grab) }
  }

  grab = Grab.read(line) catch e {
    return Answer { line: line_number, grab: e.name, status: :refused, reason: e.reason }
  }

  answers.answer_grab(unmixer, line_number, grab)
}

// Each line so far that isn't blank has had one answer worked out, and one written.
spec fn is_caught_up() -> Bool {
  answer_line.calls.size == lines_to_answer(:json)
    and io.write_stdout.calls.size == lines_to_answer(:json)
    and io.write_stdout never failed
}

// Runs until the input ends.
pub fn serve(unmixer: Unmixer, decimals: Decimals?) -> Ending {
  // A line is answered before the next is read, so the answers are in order.
  claim before io.Reader.read_line(_, _) { is_caught_up() }
  claim if succeeds { is_caught_up() and last io.Reader.read_line returned none }
  claim fails == (io.Reader.read_line failed _ or io.write_stdout failed _)

  // What's answered is the line that was just read, under its own number.
  claim before answer_line(_, number, text) {
    was_just_read(:json, number, text) and answer_line.calls.size + 1 == lines_to_answer(:json)
  }

  // What's written is that answer, as one line of JSON that reads back the same.
  claim before io.write_stdout(written) {
    io.write_stdout.calls.size + 1 == answer_line.calls.size
      and last answer_line returned given
      and written.last() == '\n'
      and match decimals {
        none => json.spells(written[..written.size - 1], given)
        some(:zero) => json.spells(written[..written.size - 1], given.in_percent<Whole>())
        some(:one) => json.spells(written[..written.size - 1], given.in_percent<Tenths>())
        some(:two) => json.spells(written[..written.size - 1], given.in_percent<Hundredths>())
      }
  }

  // The result speaks for every line.
  claim if succeeds {
    result is not :lone_header
      and (result is :all_unmixed)
        == every answer_line(_, _, _) returned given { given.status is :unmixed }
  }

  claim never uses Stdout except [io.write_stdout]
  claim never uses Stdin except [io.stdin, io.Reader.read_line]

  var input = Input.open(:json), all_unmixed = true
  while input.next_line() is some(line) {
    invariant is_caught_up() and io.Reader.read_line never failed
    invariant input.format is :json and input.lines_read == io.Reader.read_line.calls.size
    invariant all_unmixed == every answer_line(_, _, _) returned given { given.status is :unmixed }

    answer = answer_line(unmixer, line.number, line.text)
    if answer.status is not :unmixed { all_unmixed = false }
    streams.write_line(answer.to_json(decimals).into_bytes())
  }

  if all_unmixed { :all_unmixed } else { :some_not_unmixed }
}
