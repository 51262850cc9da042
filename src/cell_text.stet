// Reads the text of a table's cells, in the same way for a header and for a row.

import ./rows

// Why a line can't be read as a header, or as a grab.
pub data BadLine { reason: Text }

pub fn cells_of(line: [u8]) -> List<List<u8>> {
  if line.utf8() is none { fail BadLine { reason: "it isn't UTF-8" } }
  row = rows.split(line)
  if row.is_broken {
    fail BadLine { reason: "cell {row.cells.size + 1} has a broken quote" }
  }

  row.cells
}

const spaces = ascii_set(" ")

pub fn without_spaces(cell: [u8]) -> [u8] { cell.trim_chars(spaces) }

pub fn is_only_spaces(cell: [u8]) -> Bool { cell.all(byte => byte == ' ') }

pub fn number_in(cell: [u8]) -> F64? { without_spaces(cell).to_float() }

pub spec fn holds(cells: [List<u8>], column: Int, number: F64) -> Bool {
  0 <= column < cells.size and number_in(cells[column]) is some(found) and identical(found, number)
}
