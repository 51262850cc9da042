// Splits a line of CSV into cells, and joins cells into a line.
//
// lib/csv doesn't fit. It lets a cell span lines, gives none of a broken row's cells, and quotes a
// cell that starts with a byte order mark.

part proofs/rows

// If a cell is broken, `cells` has only those before it, and the rest of the line isn't read.
pub data Row { cells: List<List<u8>>, is_broken: Bool }

// A spreadsheet saves an empty row as its commas.
pub fn is_blank(line: [u8]) -> Bool { line.all(byte => byte == ',' or byte.is_space()) }

// A quote inside a quoted cell either ends it or is the first of two, which the next byte decides.
type Place = cell_start | unquoted | quoted | after_quote

// Returns none if this byte breaks the cell.
fn Place.after(self, byte: u8) -> Place? {
  match (self, byte) {
    (:quoted, '"') => :after_quote
    (:quoted, _) | (:cell_start | :after_quote, '"') => :quoted
    (_, ',') => :cell_start
    (:after_quote, _) => none
    (:cell_start | :unquoted, _) => :unquoted
  }
}

pub fn split(line: [u8]) -> Row {
  claim if scanned(line).is_whole() {
    not result.is_broken and result.cells == scanned(line).all_cells()
  }

  var cells = List<List<u8>>(), cell = List<u8>(), place = Place.cell_start
  for at, byte in line {
    invariant scanned(line[..at]) == Scan { cells, cell, place }

    next = place.after(byte) else return Row { cells, is_broken: true }
    match next {
      :cell_start => cells.push(replace(edit cell, []))
      :unquoted => cell.push(byte)
      :quoted => if place is not :cell_start { cell.push(byte) }
      :after_quote => {}
    }

    place = next
  }

  if place is :quoted { return Row { cells, is_broken: true } }
  cells.push(cell)
  Row { cells, is_broken: false }
}

// Like `split`, this doesn't read past a broken cell.
pub fn has_unquoted_cr(line: [u8]) -> Bool {
  var place = Place.cell_start
  for byte in line {
    if byte == '\r' and place is not :quoted { return true }
    place = place.after(byte) else return false
  }

  false
}

// The first of `split`'s cells. This is quicker, since it seldom has to look past the first comma.
pub fn first_cell(line: [u8]) -> List<u8>? {
  split(line[..line.find_or_end(',')]).cells.first() else split(line).cells.first()
}

pub spec fn in_quotes(cell: [u8]) -> [u8] { ['"'] + with_doubled_quotes(cell) + ['"'] }

pub spec fn with_doubled_quotes(cell: [u8]) -> [u8] {
  last = cell.last() else return []
  with_doubled_quotes(cell[..cell.size - 1]) + if last == '"' { ['"', '"'] } else { [last] }
}

pub spec fn as_written(cell: [u8]) -> [u8] {
  if cell.has(',') or cell.has('"') or cell.has('\r') { in_quotes(cell) } else { cell }
}

pub spec fn line_of(cells: [Text]) -> [u8] {
  last = cells.last() else return []
  if cells.size == 1 { return as_written(last) }
  line_of(cells[..cells.size - 1]) + [','] + as_written(last)
}

fn escape(cell: [u8]) -> List<u8> {
  claim result == as_written(cell)

  if not cell.any(byte => byte is ',' | '"' | '\r') { return copy cell }

  var quoted: List<u8> = ['"']
  for at, byte in cell {
    invariant quoted == ['"'] + with_doubled_quotes(cell[..at])

    if byte == '"' { quoted.push('"') }
    quoted.push(byte)
  }

  quoted.push('"')
  quoted
}

// The line has no ending.
pub fn join(cells: [Text]) -> List<u8> {
  claim result == line_of(cells)

  var line = List<u8>()
  for at, cell in cells {
    if at > 0 { line.push(',') }
    line.extend(escape(cell))
  }

  line
}

pub proof fn joined_cells_read_back(cells: [Text]) {
  require cells.size > 0

  claim not split(join(cells)).is_broken and split(join(cells)).cells.size == cells.size
  claim every at, cell in cells { split(join(cells)).cells[at] == cell.bytes }

  scan_line(cells)
}
