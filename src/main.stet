// unmix [--table] [--percent D] END_MEMBERS
//
// Reads a grab from each line of standard input, and answers it at once on standard output.
import cli
import io
import system
import ./cell_text { BadLine }
import ./json_service
import ./percents { Decimals }
import ./streams { StreamError }
import ./table_service
import ./unmixer { Unmixer }

// Unmixes the grabs on standard input, one JSON object to a line, into the file's end members.
data Options {
  file: cli.File,
  is_table: Bool,       // read a CSV table in place of JSON, and answer with one
  decimals: Decimals?,  // give the proportions as percentages, with this many decimals
}

Options is cli.Cli {
  file as "END_MEMBERS", is_table as "--table", decimals as "--percent D"
}

// In `unmix --percent FILE`, cli takes the file as D, and would only say that the file is missing.
fn explained(take mistake: cli.Error) -> cli.Error {
  if mistake.reason is :too_few and Env.args().any(arg => arg.starts_with("--percent")) {
    return cli.invalid("unmix", "expected both a D of 0, 1 or 2 after --percent, and END_MEMBERS")
  }

  mistake
}

fn main() -> u8 {
  claim cli.read<Options> failed _
    or Unmixer.open failed _
    or json_service.serve called
    or table_service.serve called
  claim before json_service.serve(_, decimals) {
    any cli.read<Options>(_) returned options {
      not options.is_table and decimals == options.decimals
    }
  }

  claim before table_service.serve(_, decimals) {
    any cli.read<Options>(_) returned options { options.is_table and decimals == options.decimals }
  }

  claim every json_service.serve(_, _) returned ending {
    result == if ending is :all_unmixed { 0 } else { 1 }
  }

  claim every table_service.serve(_, _) returned ending {
    result == if ending is :all_unmixed { 0 } else { 1 }
  }

  claim if json_service.serve failed _ { result == 3 }
  claim every table_service.serve(_, _) failed e {
    result == match e {
      BadLine(_) => 2
      StreamError(_) => 3
    }
  }

  claim if Unmixer.open failed _ {
    result == 2 and json_service.serve never called and table_service.serve never called
  }

  // Nothing else takes a line of input, or prints among the answers. cli prints --help and the
  // like.
  claim json_service.serve.calls.size + table_service.serve.calls.size <= 1
  claim never uses Stdin except [json_service.serve, table_service.serve]
  claim never uses Stdout except [json_service.serve, table_service.serve, cli.read, cli.report]

  options = cli.read<Options>("unmix") catch e { return cli.report(explained(e)) }
  unmixer = Unmixer.open(options.file.path()) catch e {
    return io.report(2, "unmix: {options.file}: {system.unquoted_line(e.reason)}")
  }

  ending = (if options.is_table {
    table_service.serve(unmixer, options.decimals)
  } else {
    json_service.serve(unmixer, options.decimals)
  }) catch failure {
    return match failure {
      BadLine(e) =>
        io.report(2, "unmix: can't use the table's header: {system.unquoted_line(e.reason)}")
      StreamError(:read_failed(e)) => io.report(3, "unmix: can't read the grabs: {e}")
      StreamError(:write_failed(e)) => io.report(3, "unmix: an answer was lost: {e}")
    }
  }

  match ending {
    :all_unmixed => 0
    :some_not_unmixed => 1
    :lone_header =>
      io.report(1, "unmix: the table has no rows, and its header's edges aren't the file's")
  }
}
