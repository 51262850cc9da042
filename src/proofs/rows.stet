// Why a line that was joined from cells splits into the same ones.

part of rows

// What `split` has found in the bytes so far.
spec data Scan { cells: List<List<u8>>, cell: List<u8>, place: Place, is_broken: Bool = false }

spec fn Scan.is_whole(self) -> Bool { not @is_broken and @place is not :quoted }

spec fn Scan.all_cells(self) -> List<List<u8>> { @cells + [@cell] }

spec fn Scan.next(self, byte: u8) -> Scan {
  if @is_broken { return self }
  match (@place, byte) {
    (:cell_start, '"') => Scan { ..self, place: :quoted }
    (:quoted, '"') => Scan { ..self, place: :after_quote }
    (:quoted, _) | (:after_quote, '"') => Scan { ..self, cell: @cell + [byte], place: :quoted }
    (_, ',') => Scan { cells: @all_cells(), cell: [], place: :cell_start }
    (:after_quote, _) => Scan { ..self, is_broken: true }
    (:cell_start | :unquoted, _) => Scan { ..self, cell: @cell + [byte], place: :unquoted }
  }
}

spec fn scanned(line: [u8]) -> Scan {
  last = line.last() else return Scan { cells: [], cell: [], place: :cell_start }
  scanned(line[..line.size - 1]).next(last)
}

proof fn scan_byte(before: [u8], byte: u8) {
  claim scanned(before + [byte]) == scanned(before).next(byte)
}

spec fn is_at(scan: Scan, place: Place) -> Bool {
  not scan.is_broken and scan.cell.size == 0 and scan.place == place
}

proof fn scan_unquoted(before: [u8], cell: [u8]) {
  require is_at(scanned(before), :cell_start), not cell.has(','), not cell.has('"')

  claim scanned(before + cell)
    == Scan { ..scanned(before), cell, place: if cell.size == 0 { :cell_start } else { :unquoted } }

  if cell.last() is some(last) { scan_unquoted(before, cell[..cell.size - 1]) }
}

proof fn scan_quoted(before: [u8], cell: [u8]) {
  require is_at(scanned(before), :quoted)

  claim scanned(before + with_doubled_quotes(cell)) == Scan { ..scanned(before), cell }

  if cell.last() is some(last) {
    done = before + with_doubled_quotes(cell[..cell.size - 1])
    scan_quoted(before, cell[..cell.size - 1])
    scan_byte(done, last)
    scan_byte(done + [last], last)
  }
}

proof fn scan_cell(before: [u8], cell: [u8]) {
  require is_at(scanned(before), :cell_start)

  claim scanned(before + as_written(cell)).is_whole()
  claim scanned(before + as_written(cell)).all_cells() == scanned(before).cells + [cell]

  if cell.has(',') or cell.has('"') or cell.has('\r') {
    scan_quoted(before + ['"'], cell)
  } else {
    scan_unquoted(before, cell)
  }
}

proof fn scan_line(cells: [Text]) {
  require cells.size > 0

  claim scanned(line_of(cells)).is_whole()
  claim scanned(line_of(cells)).all_cells() == cells.map(cell => cell.bytes)

  earlier = cells[..cells.size - 1]
  if earlier.size == 0 {
    scan_cell([], cells[0])
  } else {
    scan_line(earlier)
    scan_cell(line_of(earlier) + [','], cells[cells.size - 1])
  }
}
