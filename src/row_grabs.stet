// Reads a grab from a row of a table.

import ./cell_text { BadLine, cells_of, holds, is_only_spaces, number_in, without_spaces }
import ./grabs { Grab }
import ./headers { Header, is_open_ended }
import ./rows

fn is_nothing(cell: [u8]) -> Bool { is_only_spaces(cell) or number_in(cell) == 0.0 }

// The row has nothing but spaces or a zero under each open-ended heading.
pub spec fn leaves_no_grains_out(header: Header, line: [u8]) -> Bool {
  cells = rows.split(line).cells
  cells.size == header.headings.size and every column, cell in cells {
    if column > 0 and is_open_ended(header.headings[column]) {
      (every byte in cell { byte == ' ' }) or number_in(cell) == 0.0
    }
  }
}

pub fn grab_in(header: Header, line: [u8]) -> Grab {
  // Nothing is made up or moved: each amount is the number under its own edge.
  claim if succeeds {
    cells = rows.split(line).cells
    cells.size == header.headings.size
      and identical(result.edges, header.edges)
      and header.edge_columns.size - 1 <= result.amounts.size <= header.edge_columns.size
      and every at, amount in result.amounts { holds(cells, header.edge_columns[at], amount) }
  }

  claim if succeeds { leaves_no_grains_out(header, line) }

  cells = cells_of(line)
  if cells.size != header.headings.size {
    found = cells.size.with_noun("cell", "cells")
    fail BadLine { reason: "it has {found}, and the header has {header.headings.size}" }
  }

  name = cells[0].utf8() else panic("a cell of a UTF-8 line is UTF-8")
  if name.is_blank() { fail BadLine { reason: "its name is blank" } }

  // If there's an amount under the last edge, the grab has one too many, and is refused later.
  count = header.edge_columns.size - if header.is_empty_under_last_edge(cells) { 1 } else { 0 }
  var amounts = List<F64>()
  for at, column in header.edge_columns[..count] {
    amount = number_in(cells[column]) else fail BadLine { reason: "amount {at + 1} isn't a number" }
    amounts.push(amount)
  }

  for column in header.open_ended_columns {
    if not is_nothing(cells[column]) {
      bin = without_spaces(header.headings[column]).utf8_lossy()
      fail BadLine { reason: "its bins don't match: it has an amount under {bin}" }
    }
  }

  Grab { name, edges: header.edges, amounts }
}
