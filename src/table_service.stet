// Answers grabs that come as the rows of a table, with a table.

import io
import ./cell_text { BadLine }
import ./headers { Header, byte_order_mark }
import ./percents { Decimals }
import ./rows
import ./streams { Ending, Input, lines_to_answer, was_just_read }
import ./table_answers { copied_cells }
import ./tables { Table, is_under_different_header }
import ./unmixer { Unmixer }

// The first line that isn't blank was read as the header, the rest were answered, and each had one
// line written.
spec fn is_caught_up() -> Bool {
  Header.read.calls.size == min(lines_to_answer(:csv), 1)
    and Header.read.calls.size + Table.answer.calls.size == lines_to_answer(:csv)
    and io.write_stdout.calls.size == lines_to_answer(:csv)
    and Header.read never failed
    and io.write_stdout never failed
}

// Runs until the input ends. The first line that isn't blank is answered with the answers' header.
pub fn serve(unmixer: Unmixer, decimals: Decimals?) -> Ending {
  // A row is answered before the next is read, so the answers are in order.
  claim before io.Reader.read_line(_, _) { is_caught_up() }
  claim if succeeds { is_caught_up() and last io.Reader.read_line returned none }

  claim fails
    == (Input.starts_with failed _
      or io.Reader.read_line failed _
      or Header.read failed _
      or io.write_stdout failed _)

  // A lone header is a table that ends with no rows, and whose edges aren't the file's.
  claim if succeeds {
    (result is :lone_header)
      == (not Header.kind_of returned :row
        and last Header.read returned header
        and header.edges != unmixer.edges)
  }

  // Nothing is printed for a bad header.
  claim (fails BadLine { .. }) == (Header.read failed _)
  claim before io.write_stdout(_) { last Header.read returned _ }

  // What's answered is the row that was just read, under its own number and by the table's header.
  claim before Header.read(line) {
    (last io.Reader.read_line returned some(read) and line == read) and lines_to_answer(:csv) == 1
  }

  claim before Table.answer(answering, _, number, text) {
    was_just_read(:csv, number, text)
      and (last Header.read returned first and identical(answering.header, first))
  }

  // A row is only kept from the solver by a header that differs from the first, and is never
  // unmixed under one.
  claim before Table.answer(answering, _, _, _) { answering.is_up_to_date() }
  claim before io.write_stdout(_) {
    if last Table.answer returned given and given is :unmixed(_) {
      last Header.kind_of returned :row and not is_under_different_header()
    }
  }

  // What's written for the header is the answers' header, after any byte order mark.
  claim before io.write_stdout(written) {
    if lines_to_answer(:csv) == 1 {
      last io.Reader.read_line returned some(line)
        and last Header.read returned header
        and written
          == (if Input.starts_with(_, byte_order_mark.bytes) returned true {
            byte_order_mark.bytes
          } else {
            []
          })
            + rows.join(table_answers.headings(copied_cells(header, line), unmixer.names, decimals))
            + ['\n']
    }
  }

  // What's written for a row is its answer, with its own copied cells.
  claim before io.write_stdout(written) {
    if lines_to_answer(:csv) > 1 {
      last io.Reader.read_line returned some(line)
        and last Header.read returned header
        and last Table.answer returned given
        and written
          == rows.join(
            table_answers.row(
              io.Reader.read_line.calls.size,
              copied_cells(header, line),
              given,
              unmixer.names,
              decimals,
            )
          ) + ['\n']
    }
  }

  // Every row is as wide as the answers' header.
  claim before rows.join(cells) {
    last Header.read returned header
      and cells.size == table_answers.width(header.copied_columns.size, unmixer.names.size)
  }

  // The result speaks for every row.
  claim if succeeds and result is not :lone_header {
    (result is :all_unmixed)
      == every Table.answer(_, _, _, _) returned given { given is :unmixed(_) }
  }

  // A line that was taken as the header, and may be a grab, never goes unnoticed.
  claim if succeeds and result is :all_unmixed and last Header.read returned header {
    header.edges == unmixer.edges
  }

  claim never uses Stdout except [io.write_stdout]
  claim never uses Stdin except [io.stdin, io.Reader.fill, io.Reader.read_line]

  var input = Input.open(:csv)
  has_mark = input.starts_with(byte_order_mark)
  first = input.next_line() else return :all_unmixed
  header = Header.read(first.text)
  headings =
    rows.join(table_answers.headings(copied_cells(header, first.text), unmixer.names, decimals))
  streams.write_line(if has_mark { concat([byte_order_mark, headings]) } else { headings })

  var so_far = Table(header), all_unmixed = true
  while input.next_line() is some(line) {
    invariant is_caught_up() and lines_to_answer(:csv) > 0 and io.Reader.read_line never failed
    invariant input.format is :csv and input.lines_read == io.Reader.read_line.calls.size
    invariant identical(so_far.header, header) and so_far.is_up_to_date()
    invariant if so_far.has_rows and all_unmixed { header.edges == unmixer.edges }
    invariant all_unmixed == every Table.answer(_, _, _, _) returned given { given is :unmixed(_) }

    outcome = so_far.answer(unmixer, line.number, line.text)
    if outcome is not :unmixed(_) { all_unmixed = false }
    copied = copied_cells(header, line.text)
    streams.write_line(
      rows.join(table_answers.row(line.number, copied, outcome, unmixer.names, decimals))
    )
  }

  if so_far.has_unreported_edges(unmixer.edges) { return :lone_header }
  if all_unmixed { :all_unmixed } else { :some_not_unmixed }
}
