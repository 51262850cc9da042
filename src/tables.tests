import system { FakeDisk }
import ./helpers { Damage, gap }
import ./json_service
import ./percents { Decimals }
import ./rows
import ./solver { Solver }
import ./table_answers

// The library reads the real testdata/, so this disk can be empty.
with Fs, Disk, FileInfo, FileControl = FakeDisk.new()

fn cells_for(unmixer: Unmixer, line: [u8], decimals: Decimals? = none) -> List<Text> {
  var boats = Table(Header.read("grab,1,2,3,4,boat"))
  given = boats.answer(unmixer, 7, line)
  copied = table_answers.copied_cells(boats.header, line)
  table_answers.row(7, copied, given, unmixer.names, decimals)
}

test "the values that an answer lacks are empty" {
  unmixer = gap()
  expect cells_for(unmixer, "G1,1,1,2,,Tern").join("|")
    == "7|G1|Tern|unmixed|333333|666667|0.25|250000|"
  expect cells_for(unmixer, "G1,1,x,2,,Tern").join("|")
    == "7|G1|Tern|refused|||||amount 2 isn't a number"

  Solver.fit.answer_next(:timed_out)
  expect cells_for(unmixer, "G1,1,1,2,,Tern").join("|")
    == "7|G1|Tern|failed|||||the solver took too long"
}

test "a failed row has no percentages" {
  Solver.fit.answer_next(:timed_out)
  expect cells_for(gap(), "G1,1,1,2,,Tern", each(Decimals.all)).join("|")
    == "7|G1|Tern|failed|||||the solver took too long"
}

table Amount | text: Str {
  zero       | "0"
  minus_zero | "-0"
  one        | "1"
  tenth      | "0.1"
  faint      | "1E-300"
  huge       | "1.7e308"
  negative   | "-2"
}

test "a row gets the answer that its grab gets as JSON" (
  amounts: [Amount; 3],
  extra: Amount?,
  has_other_edges: Bool,
) {
  unmixer = gap()
  edges = if has_other_edges { "1,2,3.5,4" } else { "1,2,3,4" }
  listed = amounts.map(amount => amount.text).join(",")
  row = "G1,{listed},{extra?.text else ""}"
  object = `{"grab":"G1","edges":[` + edges + `],"amounts":[` + row[3..].trim_suffix(",") + "]}"
  var grabs = Table(Header.read("grab,{edges}"))
  (name, outcome) = json_service.answer_line(unmixer, object)
  expect name == "G1" and grabs.answer(unmixer, 7, row) == outcome
}

test "a damaged row gets a whole row that reads back, and never troubles the solver" (
  damage: Damage,
  decimals: Decimals?,
) {
  line = damage.done_to(`"G""1",.5,"1e2",20,,"Ærø, II"`)
  cells = cells_for(gap(), line, decimals)
  expect cells.size == 9 and cells[3] != "failed"
  expect rows.split(rows.join(cells)).cells == cells.map(cell => copy cell.bytes)
}
