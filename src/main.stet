// unmix END_MEMBERS
//
// Reads a grab from each line of standard input, and answers it at once on standard output.
import cli
import io
import json
import system
import ./answers
import ./unmixer { Unmixer }

// Unmixes the grabs on standard input, one JSON object to a line, into the file's end members.
data Options { file: cli.File }

Options is cli.Cli { file as "END_MEMBERS" }

type StreamError = read_failed(io.Error) | write_failed(io.Error)

spec fn is_blank(line: [u8]) -> Bool {
  every byte in line { byte is ' ' | '\t' | '\n' | '\r' | 0x0c }
}

// The number of lines so far that need an answer.
spec fn lines_to_answer() -> Int {
  io.Reader.read_line.calls.count(call => call.result is some(some(line)) and not is_blank(line))
}

// Each line so far that isn't blank has had one answer worked out, and one written.
spec fn is_caught_up() -> Bool {
  answers.answer.calls.size == lines_to_answer()
    and io.write_stdout.calls.size == lines_to_answer()
    and io.write_stdout never failed
}

// Runs until the input ends, and returns whether every grab was unmixed.
fn serve(unmixer: Unmixer) -> Bool {
  // A line is answered before the next is read, so the answers are in order.
  claim before io.Reader.read_line(_, _) { is_caught_up() }
  claim if succeeds { is_caught_up() and last io.Reader.read_line returned none }
  claim fails == (io.Reader.read_line failed _ or io.write_stdout failed _)

  // What's answered is the line that was just read, under its own number.
  claim before answers.answer(_, number, line) {
    (last io.Reader.read_line returned some(read) and line == read)
      and not is_blank(line)
      and number == io.Reader.read_line.calls.size
      and answers.answer.calls.size + 1 == lines_to_answer()
  }

  // What's written is that answer, as one line of JSON that reads back the same.
  claim before io.write_stdout(written) {
    io.write_stdout.calls.size + 1 == answers.answer.calls.size
      and last answers.answer returned given
      and written.last() == '\n'
      and json.spells(written[..written.size - 1], given)
  }

  // The result speaks for every line.
  claim if succeeds {
    result == every answers.answer(_, _, _) returned given { given.status is :unmixed }
  }

  claim never uses Stdout except [io.write_stdout]
  claim never uses Stdin except [io.stdin, io.Reader.read_line]

  var input = io.stdin(), line_number = 0, all_unmixed = true
  loop {
    invariant is_caught_up() and io.Reader.read_line never failed
    invariant line_number == io.Reader.read_line.calls.size
    invariant all_unmixed
      == every answers.answer(_, _, _) returned given { given.status is :unmixed }

    next = input.read_line() catch e { fail StreamError.read_failed(e) }
    line = next else return all_unmixed
    line_number += 1
    if line.trim().is_empty() { continue }

    answer = answers.answer(unmixer, line_number, line)
    if answer.status is not :unmixed { all_unmixed = false }
    io.write_stdout("{json.encode(answer)}\n") catch e { fail StreamError.write_failed(e) }
  }
}

fn main() -> u8 {
  claim cli.read<Options> failed _ or Unmixer.open failed _ or serve called
  claim every serve(_) returned all_unmixed {
    result == if all_unmixed { 0 } else { 1 }
  }

  claim if serve failed _ { result == 3 }
  claim if Unmixer.open failed _ { result == 2 and serve never called }

  // Nothing else takes a line of input, or prints among the answers. cli prints --help and the
  // like.
  claim serve.calls.size <= 1
  claim never uses Stdin except [serve]
  claim never uses Stdout except [serve, cli.read, cli.report]

  options = cli.read<Options>("unmix") catch e { return cli.report(e) }
  unmixer = Unmixer.open(options.file.path()) catch e {
    return io.report(2, "unmix: {options.file}: {system.unquoted_line(e.reason)}")
  }

  all_unmixed = serve(unmixer) catch failure {
    return match failure {
      :read_failed(e) => io.report(3, "unmix: can't read the grabs: {e}")
      :write_failed(e) => io.report(3, "unmix: an answer was lost: {e}")
    }
  }

  if all_unmixed { 0 } else { 1 }
}
