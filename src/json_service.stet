// Answers grabs that come as JSON, one to a line.

import io
import ./grabs { Grab }
import ./json_answers
import ./percents { Decimals }
import ./solver { EndMembers }
import ./streams { Ending, Input, lines_to_answer, was_just_read }
import ./unmixer { Outcome, Unmixer }

// Returns the grab's name, if that much could be read, and what became of it.
pub fn answer_line(unmixer: Unmixer, line: [u8]) -> (Text?, Outcome) {
  claim result.1.covers(unmixer.names) and result.1.is_from_unmix()
  claim every Grab.read(_) returned grab {
    result.0 == grab.name and if not grab.has_bins(unmixer.edges) { result.1 is :refused(_) }
  }

  // The solver only sees the amounts that were read from this line, and only if its bins match.
  claim Grab.read(line) called and Grab.read.calls.size == 1
  claim before EndMembers.fit(_, amounts) {
    any Grab.read(_) returned grab {
      grab.has_bins(unmixer.edges) and identical(amounts, grab.amounts)
    }
  }

  // A line that can't be read is refused. Any other has the status that its own grab earned.
  claim every Grab.read(_) failed e { result.0 == e.name and result.1 == :refused(e.reason) }
  claim Grab.read failed _ or Unmixer.unmix called
  claim before Unmixer.unmix(_, unmixed) {
    any Grab.read(_) returned grab { identical(unmixed, grab) }
  }

  grab = Grab.read(line) catch e { return (e.name, :refused(e.reason)) }
  (grab.name, unmixer.unmix(grab))
}

// Each line so far that isn't blank has had one answer worked out, and one written.
spec fn is_caught_up() -> Bool {
  answer_line.calls.size == lines_to_answer(:json)
    and io.write_stdout.calls.size == lines_to_answer(:json)
    and io.write_stdout never failed
}

// Runs until the input ends.
pub fn serve(unmixer: Unmixer, decimals: Decimals?) -> Ending {
  // A line is answered before the next is read, so the answers are in order.
  claim before io.Reader.read_line(_, _) { is_caught_up() }
  claim if succeeds { is_caught_up() and last io.Reader.read_line returned none }
  claim fails == (io.Reader.read_line failed _ or io.write_stdout failed _)

  // What's answered is the line that was just read.
  claim before answer_line(_, text) {
    was_just_read(:json, io.Reader.read_line.calls.size, text)
      and answer_line.calls.size + 1 == lines_to_answer(:json)
  }

  // What's written is that answer, under the line's own number.
  claim before io.write_stdout(written) {
    number = io.Reader.read_line.calls.size
    io.write_stdout.calls.size + 1 == answer_line.calls.size
      and last answer_line returned (name, outcome)
      and written
        == json_answers.encode(number, name, outcome, unmixer.names, decimals).bytes + ['\n']
  }

  // The result speaks for every line.
  claim if succeeds {
    result is not :lone_header
      and (result is :all_unmixed)
        == every answer_line(_, _) returned given { given.1 is :unmixed(_) }
  }

  claim never uses Stdout except [io.write_stdout]
  claim never uses Stdin except [io.stdin, io.Reader.read_line]

  var input = Input.open(:json), all_unmixed = true
  while input.next_line() is some(line) {
    invariant is_caught_up() and io.Reader.read_line never failed
    invariant input.format is :json and input.lines_read == io.Reader.read_line.calls.size
    invariant all_unmixed == every answer_line(_, _) returned given { given.1 is :unmixed(_) }

    (name, outcome) = answer_line(unmixer, line.text)
    if outcome is not :unmixed(_) { all_unmixed = false }
    answer = json_answers.encode(line.number, name, outcome, unmixer.names, decimals)
    streams.write_line(answer.into_bytes())
  }

  if all_unmixed { :all_unmixed } else { :some_not_unmixed }
}
