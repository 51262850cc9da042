// Splits a line of CSV into cells, and joins cells into a line.
//
// lib/csv doesn't fit. It lets a cell span lines, gives none of a broken row's cells, and quotes a
// cell that starts with a byte order mark.

// If a cell is broken, `cells` has only those before it.
pub data Row { cells: List<List<u8>>, is_broken: Bool }

// A spreadsheet saves an empty row as its commas.
pub fn is_blank(line: [u8]) -> Bool { line.all(byte => byte == ',' or byte.is_space()) }

// A quote inside a quoted cell either ends it or is the first of two, which the next byte decides.
type Place = cell_start | unquoted | quoted | after_quote

pub fn split(line: [u8]) -> Row {
  var cells = List<List<u8>>(), cell = List<u8>(), place = Place.cell_start
  for byte in line {
    match (place, byte) {
      (:cell_start, '"') => place = :quoted
      (:quoted, '"') => place = :after_quote
      (:quoted, _) | (:after_quote, '"') => {
        cell.push(byte)
        place = :quoted
      }
      (_, ',') => {
        cells.push(replace(edit cell, []))
        place = :cell_start
      }
      (:after_quote, _) => return Row { cells, is_broken: true }
      (:cell_start | :unquoted, _) => {
        cell.push(byte)
        place = :unquoted
      }
    }
  }

  if place is :quoted { return Row { cells, is_broken: true } }
  cells.push(cell)
  Row { cells, is_broken: false }
}

fn escape(cell: [u8]) -> List<u8> {
  if not cell.any(byte => byte is ',' | '"' | '\r') { return copy cell }

  var quoted: List<u8> = ['"']
  for byte in cell {
    if byte == '"' { quoted.push('"') }
    quoted.push(byte)
  }

  quoted.push('"')
  quoted
}

// The line has no ending.
pub fn join(cells: [Text]) -> List<u8> {
  var line = List<u8>()
  for at, cell in cells {
    if at > 0 { line.push(',') }
    line.extend(escape(cell))
  }

  line
}
