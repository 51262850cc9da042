// Answers a row of a table, and lays the answers out in columns.

import json { Json }
import ./answers { Answer }
import ./headers { Header }
import ./unmixer { Unmixer }

pub fn answer(unmixer: Unmixer, header: Header, line_number: Int, line: [u8]) -> Answer {
  // The row's name is among its copied cells, so a refusal doesn't need it.
  grab = header.grab_in(line) catch e {
    return Answer { line: line_number, grab: none, status: :refused, reason: e.reason }
  }

  answers.answer_grab(unmixer, line_number, grab)
}

// The answers' header, for end members with these names.
pub fn headings(copied: [Text], names: [Text]) -> List<Text> {
  var cells: List<Text> = ["line"]
  cells.extend(copied)
  cells.push("status")
  cells.extend(names.map(name => "{name}_ppm"))
  cells.extend(["residual", "unexplained", "reason"])
  cells
}

fn cell_of<T: Json>(value: T?) -> Text {
  if value is some(number) { json.encode(number) } else { "" }
}

// The row that goes under `headings`.
pub fn answer_cells(given: Answer, copied: [Text], names: [Text]) -> List<Text> {
  var cells: List<Text> = ["{given.line}"]
  cells.extend(copied)
  cells.push(given.status.name)
  cells.extend(names.map(name => cell_of(given.ppm?.get(name))))
  cells.extend([cell_of(given.residual), cell_of(given.unexplained), given.reason else ""])
  cells
}
