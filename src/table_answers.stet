// Lays out a table's answers in columns.

import json
import ./headers { Header }
import ./mixes { Mix }
import ./percents { Decimals }
import ./rows
import ./unmixer { Outcome }

// These are line, status, residual, unexplained and reason.
const own_column_count = 5

// There's also a column for each copied one, and for each end member.
pub spec fn width(copied_count: Int, member_count: Int) -> Int {
  own_column_count + copied_count + member_count
}

// This takes any line, even one that has no grab. The cells that it lacks are empty.
pub fn copied_cells(header: Header, line: [u8]) -> List<Text> {
  claim result.size == header.copied_columns.size
  claim every at, column in header.copied_columns {
    match rows.split(line).cells.get(column) {
      some(cell) => if is_utf8(cell) { result[at].bytes == cell }
      none => result[at] == ""
    }
  }

  cells = rows.split(line).cells
  header.copied_columns.map(column => if column < cells.size {
    cells[column].utf8_lossy()
  } else {
    ""
  })
}

// The answers' header, for end members with these names.
pub fn headings(copied: [Text], names: [Text], decimals: Decimals?) -> List<Text> {
  claim result.size == width(copied.size, names.size)
  claim result[1..1 + copied.size] == copied

  unit = if decimals is none { "ppm" } else { "percent" }
  var cells: List<Text> = ["line"]
  cells.extend(copied)
  cells.push("status")
  cells.extend(names.map(name => "{name}_{unit}"))
  cells.extend(["residual", "unexplained", "reason"])
  cells
}

fn proportion_cells(mix: Mix, decimals: Decimals?) -> List<Text> {
  places = decimals?.places else return mix.shares.map(share => "{share}")
  percents.steps_of(mix.shares, places).map(steps => percents.written(steps, places))
}

// The row that goes under `headings`.
pub fn row(
  line_number: Int,
  copied: [Text],
  outcome: Outcome,
  names: [Text],
  decimals: Decimals?,
) -> List<Text> {
  require outcome.covers(names)

  claim result.size == width(copied.size, names.size)
  claim result[1..1 + copied.size] == copied

  var cells: List<Text> = ["{line_number}"]
  cells.extend(copied)
  cells.push(outcome.status().name)
  match outcome {
    :unmixed(mix) => {
      cells.extend(proportion_cells(mix, decimals))
      cells.extend([json.encode(mix.residual), "{mix.unexplained}", ""])
    }
    :refused(reason) | :failed(reason) => {
      cells.extend(names.map(_ => ""))
      cells.extend(["", "", reason])
    }
  }

  cells
}
