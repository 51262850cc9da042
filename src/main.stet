// unmix [--table] [--percent D] END_MEMBERS
//
// Reads a grab from each line of standard input, and answers it at once on standard output.
import cli
import io
import json
import system
import ./answers
import ./headers { BadLine, Header, byte_order_mark }
import ./percents { Decimals, Hundredths, Tenths, Whole }
import ./rows
import ./streams { Input, StreamError, lines_to_answer, was_just_read }
import ./tables { Table }
import ./unmixer { Unmixer }

// Unmixes the grabs on standard input, one JSON object to a line, into the file's end members.
data Options {
  file: cli.File,
  is_table: Bool,       // read a CSV table in place of JSON, and answer with one
  decimals: Decimals?,  // give the proportions as percentages, with this many decimals
}

Options is cli.Cli {
  file as "END_MEMBERS", is_table as "--table", decimals as "--percent D"
}

// How things stand once all of the input has been answered. A lone header is a table that has no
// rows, and whose edges aren't the file's.
type Ending = all_unmixed | some_not_unmixed | lone_header

// Each line so far that isn't blank has had one answer worked out, and one written.
spec fn is_caught_up() -> Bool {
  answers.answer.calls.size == lines_to_answer(:json)
    and io.write_stdout.calls.size == lines_to_answer(:json)
    and io.write_stdout never failed
}

// Runs until the input ends.
fn serve(unmixer: Unmixer, decimals: Decimals?) -> Ending {
  // A line is answered before the next is read, so the answers are in order.
  claim before io.Reader.read_line(_, _) { is_caught_up() }
  claim if succeeds { is_caught_up() and last io.Reader.read_line returned none }
  claim fails == (io.Reader.read_line failed _ or io.write_stdout failed _)

  // What's answered is the line that was just read, under its own number.
  claim before answers.answer(_, number, text) {
    was_just_read(:json, number, text) and answers.answer.calls.size + 1 == lines_to_answer(:json)
  }

  // What's written is that answer, as one line of JSON that reads back the same.
  claim before io.write_stdout(written) {
    io.write_stdout.calls.size + 1 == answers.answer.calls.size
      and last answers.answer returned given
      and written.last() == '\n'
      and match decimals {
        none => json.spells(written[..written.size - 1], given)
        some(:zero) => json.spells(written[..written.size - 1], given.in_percent<Whole>())
        some(:one) => json.spells(written[..written.size - 1], given.in_percent<Tenths>())
        some(:two) => json.spells(written[..written.size - 1], given.in_percent<Hundredths>())
      }
  }

  // The result speaks for every line.
  claim if succeeds {
    result is not :lone_header
      and (result is :all_unmixed)
        == every answers.answer(_, _, _) returned given { given.status is :unmixed }
  }

  claim never uses Stdout except [io.write_stdout]
  claim never uses Stdin except [io.stdin, io.Reader.read_line]

  var input = Input.open(:json), all_unmixed = true
  while input.next_line() is some(line) {
    invariant is_caught_up() and io.Reader.read_line never failed
    invariant input.format is :json and input.lines_read == io.Reader.read_line.calls.size
    invariant all_unmixed
      == every answers.answer(_, _, _) returned given { given.status is :unmixed }

    answer = answers.answer(unmixer, line.number, line.text)
    if answer.status is not :unmixed { all_unmixed = false }
    streams.write_line(answer.to_json(decimals).into_bytes())
  }

  if all_unmixed { :all_unmixed } else { :some_not_unmixed }
}

// The first line that isn't blank was read as the header, the rest were answered, and each had one
// line written.
spec fn is_table_caught_up() -> Bool {
  Header.read.calls.size == min(lines_to_answer(:csv), 1)
    and Header.read.calls.size + Table.answer.calls.size == lines_to_answer(:csv)
    and io.write_stdout.calls.size == lines_to_answer(:csv)
    and Header.read never failed
    and io.write_stdout never failed
}

// The last header that has been recognized so far differs from the first.
spec fn is_under_different_header() -> Bool {
  Header.kind_of.calls.last_where(call => call.result is not some(:row))?.result
    is some(:different_header)
}

// Like `serve`, for a table. Its first line that isn't blank is answered with the answers' header.
fn serve_table(unmixer: Unmixer, decimals: Decimals?) -> Ending {
  // A row is answered before the next is read, so the answers are in order.
  claim before io.Reader.read_line(_, _) { is_table_caught_up() }
  claim if succeeds {
    is_table_caught_up() and last io.Reader.read_line returned none
  }

  claim fails
    == (Input.starts_with failed _
      or io.Reader.read_line failed _
      or Header.read failed _
      or io.write_stdout failed _)

  claim if succeeds {
    (result is :lone_header)
      == (not Header.kind_of returned :row
        and last Header.read returned header
        and header.edges != unmixer.edges)
  }

  // Nothing is printed for a bad header.
  claim (fails BadLine { .. }) == (Header.read failed _)
  claim before io.write_stdout(_) { last Header.read returned _ }

  // What's answered is the row that was just read, under its own number and by the table's header.
  claim before Header.read(line) {
    (last io.Reader.read_line returned some(read) and line == read) and lines_to_answer(:csv) == 1
  }

  claim before Table.answer(answering, _, number, text) {
    was_just_read(:csv, number, text)
      and (last Header.read returned first and identical(answering.header, first))
  }

  // A row is only kept from the solver by a header that differs from the first, and is never
  // unmixed under one.
  claim before Table.answer(answering, _, _, _) {
    (answering.different_line is not none) == is_under_different_header()
  }

  claim before io.write_stdout(_) {
    if last Table.answer returned given and given.status is :unmixed {
      last Header.kind_of returned :row and not is_under_different_header()
    }
  }

  // What's written for the header is the answers' header, after any byte order mark.
  claim before io.write_stdout(written) {
    if lines_to_answer(:csv) == 1 {
      last io.Reader.read_line returned some(line)
        and last Header.read returned header
        and written
          == (if Input.starts_with(_, byte_order_mark.bytes) returned true {
            byte_order_mark.bytes
          } else {
            []
          })
            + rows.join(tables.headings(header.copied_cells(line), unmixer.names, decimals))
            + ['\n']
    }
  }

  // What's written for a row is its answer, with its own copied cells.
  claim before io.write_stdout(written) {
    if lines_to_answer(:csv) > 1 {
      last io.Reader.read_line returned some(line)
        and last Header.read returned header
        and last Table.answer returned given
        and given.line == io.Reader.read_line.calls.size
        and written
          == rows.join(
            tables.answer_cells(given, header.copied_cells(line), unmixer.names, decimals)
          ) + ['\n']
    }
  }

  // Every row is as wide as the answers' header.
  claim before rows.join(cells) {
    last Header.read returned header
      and cells.size == header.copied_columns.size + unmixer.names.size + 5
  }

  // The result speaks for every row.
  claim if succeeds and result is not :lone_header {
    (result is :all_unmixed)
      == every Table.answer(_, _, _, _) returned given { given.status is :unmixed }
  }

  // A line that was taken as the header, and may be a grab, never goes unnoticed.
  claim if succeeds and result is :all_unmixed and last Header.read returned header {
    header.edges == unmixer.edges
  }

  claim never uses Stdout except [io.write_stdout]
  claim never uses Stdin except [io.stdin, io.Reader.fill, io.Reader.read_line]

  var input = Input.open(:csv)
  has_mark = input.starts_with(byte_order_mark)
  first = input.next_line() else return :all_unmixed
  header = Header.read(first.text)
  headings = rows.join(tables.headings(header.copied_cells(first.text), unmixer.names, decimals))
  streams.write_line(if has_mark { concat([byte_order_mark, headings]) } else { headings })

  var so_far = Table(header), all_unmixed = true
  while input.next_line() is some(line) {
    invariant is_table_caught_up()
      and lines_to_answer(:csv) > 0
      and io.Reader.read_line never failed
    invariant input.format is :csv and input.lines_read == io.Reader.read_line.calls.size
    invariant identical(so_far.header, header)
    invariant (so_far.different_line is not none) == is_under_different_header()
    invariant so_far.has_rows == Header.kind_of returned :row
    invariant if so_far.has_rows and all_unmixed { header.edges == unmixer.edges }
    invariant all_unmixed
      == every Table.answer(_, _, _, _) returned given { given.status is :unmixed }

    answer = so_far.answer(unmixer, line.number, line.text)
    if answer.status is not :unmixed { all_unmixed = false }
    cells = tables.answer_cells(answer, header.copied_cells(line.text), unmixer.names, decimals)
    streams.write_line(rows.join(cells))
  }

  if so_far.has_unreported_edges(unmixer.edges) { return :lone_header }
  if all_unmixed { :all_unmixed } else { :some_not_unmixed }
}

// In `unmix --percent FILE`, cli takes the file as D, and would only say that the file is missing.
fn explained(take mistake: cli.Error) -> cli.Error {
  if mistake.reason is :too_few and Env.args().any(arg => arg.starts_with("--percent")) {
    return cli.invalid("unmix", "expected both a D of 0, 1 or 2 after --percent, and END_MEMBERS")
  }

  mistake
}

fn main() -> u8 {
  claim cli.read<Options> failed _ or Unmixer.open failed _ or serve called or serve_table called
  claim before serve(_, decimals) {
    any cli.read<Options>(_) returned options {
      not options.is_table and decimals == options.decimals
    }
  }

  claim before serve_table(_, decimals) {
    any cli.read<Options>(_) returned options { options.is_table and decimals == options.decimals }
  }

  claim every serve(_, _) returned ending {
    result == if ending is :all_unmixed { 0 } else { 1 }
  }

  claim every serve_table(_, _) returned ending {
    result == if ending is :all_unmixed { 0 } else { 1 }
  }

  claim if serve failed _ { result == 3 }
  claim every serve_table(_, _) failed e {
    result == match e {
      BadLine(_) => 2
      StreamError(_) => 3
    }
  }

  claim if Unmixer.open failed _ {
    result == 2 and serve never called and serve_table never called
  }

  // Nothing else takes a line of input, or prints among the answers. cli prints --help and the
  // like.
  claim serve.calls.size + serve_table.calls.size <= 1
  claim never uses Stdin except [serve, serve_table]
  claim never uses Stdout except [serve, serve_table, cli.read, cli.report]

  options = cli.read<Options>("unmix") catch e { return cli.report(explained(e)) }
  unmixer = Unmixer.open(options.file.path()) catch e {
    return io.report(2, "unmix: {options.file}: {system.unquoted_line(e.reason)}")
  }

  ending = (if options.is_table {
    serve_table(unmixer, options.decimals)
  } else {
    serve(unmixer, options.decimals)
  }) catch failure {
    return match failure {
      BadLine(e) =>
        io.report(2, "unmix: can't use the table's header: {system.unquoted_line(e.reason)}")
      StreamError(:read_failed(e)) => io.report(3, "unmix: can't read the grabs: {e}")
      StreamError(:write_failed(e)) => io.report(3, "unmix: an answer was lost: {e}")
    }
  }

  match ending {
    :all_unmixed => 0
    :some_not_unmixed => 1
    :lone_header =>
      io.report(1, "unmix: the table has no rows, and its header's edges aren't the file's")
  }
}
