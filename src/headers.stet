// Reads a table's header, and tells any later header from a row.

import ./cell_text { BadLine, cells_of, holds, is_only_spaces, number_in, without_spaces }
import ./rows

// Columns count from 0. Each one either has an edge or is copied into the answers. The open-ended
// ones are among those that are copied.
pub type Header {
  pub readonly headings: List<List<u8>>,
  pub readonly edges: List<F64>,
  pub readonly edge_columns: List<Size>,
  pub readonly copied_columns: List<Size>,
  pub readonly open_ended_columns: List<Size>,
}
  claim has_every_open_ended(@open_ended_columns, @headings)

// What a line after the header is. Labs join their exports, so it may be another header.
pub type LineKind = row | same_header | different_header

pub const byte_order_mark = "\u{feff}"

// Labs head a bin that has only one edge as in `>500`.
pub fn is_open_ended(heading: [u8]) -> Bool {
  text = without_spaces(heading)
  ["<", ">", "≤", "≥"].any(sign => text.starts_with(sign)) and text.any(byte => byte.is_digit())
}

spec fn has_every_open_ended(columns: [Size], headings: [List<u8>]) -> Bool {
  every column in 1..headings.size {
    if is_open_ended(headings[column]) { columns.has(column) }
  }
}

// The first column has the grab's name, whatever its heading is.
fn find_open_ended(headings: [List<u8>]) -> List<Size> {
  claim has_every_open_ended(result, headings)

  var columns = List<Size>()
  for column, heading in headings {
    if column > 0 and is_open_ended(heading) { columns.push(column) }
  }

  columns
}

spec fn is_edge(headings: [List<u8>], column: Int) -> Bool {
  0 < column < headings.size and number_in(headings[column]) is not none
}

// A table whose lines end in a lone CR arrives as one line, which would pass for a header.
// Extra CRs at its very end hide no line, so they're allowed.
fn has_lone_cr(line: [u8]) -> Bool {
  last_other = line.find_last_where(byte => byte != '\r') else return false
  rows.has_unquoted_cr(line[..last_other + 1])
}

pub fn Header.read(line: [u8]) -> Header {
  claim if succeeds {
    headings = rows.split(line).cells
    columns = range_list(0, headings.size)
    result.headings == headings
      and result.edge_columns == columns.filter(column => is_edge(headings, column))
      and result.copied_columns == columns.filter(column => not is_edge(headings, column))
      and result.edges.size == result.edge_columns.size
      and every at, column in result.edge_columns { holds(headings, column, result.edges[at]) }
  }

  if has_lone_cr(line) {
    fail BadLine { reason: "it has a lone carriage return, and lines have to end in LF or CRLF" }
  }

  headings = cells_of(line)
  var edges = List<F64>(), edge_columns = List<Size>(), copied_columns = List<Size>()
  for column, heading in headings {
    if column > 0 and number_in(heading) is some(edge) {
      edges.push(edge)
      edge_columns.push(column)
    } else {
      copied_columns.push(column)
    }
  }

  if edges.size < 2 {
    fail BadLine { reason: "it has {edges.size.with_noun("edge", "edges")}, and needs at least 2" }
  }

  open_ended_columns = find_open_ended(headings)
  Header { headings, edges, edge_columns, copied_columns, open_ended_columns }
}

// Returns the line's cells if the first is the first heading, as it stands or after a byte order
// mark. The heading has a mark of its own if that wasn't at the very start of the input.
fn Header.split_if_named_alike(self, line: [u8]) -> rows.Row? {
  if rows.first_cell(line) == @headings[0] { return rows.split(line) }
  unmarked = try line.strip_prefix(byte_order_mark)
  if rows.first_cell(unmarked) == @headings[0] { rows.split(unmarked) } else { none }
}

// No bin starts at the last edge, so a row has nothing under it. `cells` is as wide as the header.
pub fn Header.is_empty_under_last_edge(self, cells: [List<u8>]) -> Bool {
  is_only_spaces(cells[@edge_columns[@edge_columns.size - 1]])
}

pub fn Header.kind_of(self, line: [u8]) -> LineKind {
  row = @split_if_named_alike(line) else return :row
  if row.is_broken or row.cells.size != @headings.size { return :different_header }
  if row.cells == @headings { return :same_header }

  // A grab may have the first heading as its name.
  if @is_empty_under_last_edge(row.cells) { :row } else { :different_header }
}
