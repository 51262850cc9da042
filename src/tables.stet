// Decides what becomes of each line after a table's header.

import ./headers { Header }
import ./row_grabs { grab_in, leaves_no_grains_out }
import ./solver { EndMembers }
import ./unmixer { Outcome, Unmixer }

// A table whose header has been read. Others may be joined to it, each with a header of its own.
pub type Table {
  pub readonly header: Header,
  pub readonly different_line: Int? = none,  // the last header's, if that differs from the first
  pub readonly has_rows: Bool = false,
}

pub fn Table.new(take header: Header) -> Table { Table { header } }

// The last header that has been recognized so far differs from the first.
pub spec fn is_under_different_header() -> Bool {
  Header.kind_of.calls.last_where(call => call.result is not some(:row))?.result
    is some(:different_header)
}

// Its fields speak for all of the lines that have been checked so far.
pub spec fn Table.is_up_to_date(self) -> Bool {
  (@different_line is not none) == is_under_different_header()
    and @has_rows == Header.kind_of returned :row
}

// Whether the header has other edges than these, and there's no row whose answer would say so.
pub fn Table.has_unreported_edges(self, edges: [F64]) -> Bool {
  not @has_rows and @header.edges != edges
}

pub fn Table.answer(edit self, unmixer: Unmixer, line_number: Int, line: [u8]) -> Outcome {
  claim result.covers(unmixer.names) and result.is_from_unmix()

  // The proportions speak for all of a row's grains, in the file's bins.
  claim if result is :unmixed(_) { leaves_no_grains_out(@header, line) }
  claim if result is :unmixed(_) { @header.edges == unmixer.edges }

  // Every line is checked for being another header, and the header stays the first one.
  claim identical(@header, old @header) and Header.kind_of.calls.size == 1
  claim before Header.kind_of(by, read) { identical(by, old @header) and read == line }

  // Only the header's own rows are read by it, and any other line is refused.
  claim (grab_in called) == (Header.kind_of returned :row and (old @different_line) is none)
  claim grab_in.calls.size <= 1 and (grab_in called or result is :refused(_))
  claim grab_in never called or grab_in failed _ or Unmixer.unmix called

  // A row that can't be read is refused. Any other has the status that its own grab earned.
  claim before grab_in(by, read) { identical(by, old @header) and read == line }
  claim every grab_in(_, _) failed e { result == :refused(e.reason) }
  claim before Unmixer.unmix(_, unmixed) {
    any grab_in(_, _) returned grab { identical(unmixed, grab) }
  }

  // The solver only sees the amounts that were read from this row, and only if its bins match.
  claim every grab_in(_, _) returned grab {
    if not grab.has_bins(unmixer.edges) { result is :refused(_) }
  }

  claim before EndMembers.fit(_, amounts) {
    any grab_in(_, _) returned grab {
      grab.has_bins(unmixer.edges) and identical(amounts, grab.amounts)
    }
  }

  kind = @header.kind_of(line)
  if kind is not :row {
    @different_line = if kind is :different_header { line_number } else { none }
    return :refused("it's another header")
  }

  @has_rows = true
  if @different_line is some(number) {
    return :refused("it's under a different header (line {number})")
  }

  grab = grab_in(@header, line) catch e { return :refused(e.reason) }
  unmixer.unmix(grab)
}
