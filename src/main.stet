// unmix END_MEMBERS
//
// Reads a grab from each line of standard input, and answers it at once on standard output.
import cli
import io
import json
import system
import ./answers
import ./unmixer { Unmixer }

// Unmixes the grabs on standard input, one JSON object to a line, into the file's end members.
data Options { file: cli.File }

Options is cli.Cli { file as "END_MEMBERS" }

type StreamError = read_failed(io.Error) | write_failed(io.Error)

// Runs until the input ends, and returns whether every grab was unmixed.
fn serve(unmixer: Unmixer) -> Bool {
  var input = io.stdin(), line_number = 0, all_unmixed = true
  loop {
    next = input.read_line() catch e { fail StreamError.read_failed(e) }
    line = next else return all_unmixed
    line_number += 1
    if line.trim().is_empty() { continue }

    answer = answers.answer(unmixer, line_number, line)
    if answer.status is not :unmixed { all_unmixed = false }
    io.write_stdout("{json.encode(answer)}\n") catch e { fail StreamError.write_failed(e) }
  }
}

fn main() -> u8 {
  options = cli.read<Options>("unmix") catch e { return cli.report(e) }
  unmixer = Unmixer.open(options.file.path()) catch e {
    return io.report(2, "unmix: {options.file}: {system.unquoted_line(e.reason)}")
  }

  all_unmixed = serve(unmixer) catch failure {
    return match failure {
      :read_failed(e) => io.report(3, "unmix: can't read the grabs: {e}")
      :write_failed(e) => io.report(3, "unmix: an answer was lost: {e}")
    }
  }

  if all_unmixed { 0 } else { 1 }
}
