// These tests run the real main and the real C library on a simulated machine.
import json
import server/scenarios { CommandResult, becomes_true, run_command, start_command }

fn with_tool(scene: fn()) { scenarios.run(main, autostart: false, scene) }

// Sends all of the input, and waits for the program to end.
fn run(args: Str, input: Str = "") -> CommandResult {
  var ended: CommandResult? = none
  with_tool(() => ended = run_command(args, input: input))
  ended else panic("the scene didn't run")
}

fn lines(texts: [Str]) -> Text { texts.map(text => "{text}\n").join("") }

const good_grab = `{"grab":"G1","edges":[1,2,3,4],"amounts":[1,1,2]}`

const good_answer =
  `{"line":1,"grab":"G1","status":"unmixed","ppm":{"fine":333333,"coarse":666667},`
    + `"residual":0.25,"unexplained":250000}`

test "a grab is answered while the input is still open" with scenarios {
  with_tool(() => {
    service = start_command("testdata/gap.txt")
    service.type_text(lines([good_grab]))
    expect becomes_true(5s, () => service.stdout() == lines([good_answer]))

    service.close_input()
    expect service.wait_for_exit(5s) == 0
  })
}

fn grab_line(name: Str, amounts: [Int]) -> Text {
  edges = List.filled_by(amounts.size + 1, at => at + 1)
  json.object().put("grab", name).ints("edges", edges).ints("amounts", amounts).finish() + "\n"
}

test "a broad grab that nothing explains has a small residual, but shows as unexplained"
    with scenarios {
  input = grab_line("broad", List.filled_by(51, bin => if bin == 0 { 1 } else { 2 }))
  stdout = lines([
    `{"line":1,"grab":"broad","status":"unmixed","ppm":{"silt":1000000},`
      + `"residual":0.1400211447894154,"unexplained":990099}`,
  ])
  expect run("testdata/one_of_51_bins.txt", input) == CommandResult { exit_code: 0, stdout }
}

test "what's unexplained is in whole parts per million, and only in an unmixed answer"
    with scenarios {
  input = grab_line("G1", [1, 1, 2])
    + grab_line("G2", [1, 0, 3])
    + grab_line("G3", [1, 4, 1])
    + grab_line("G4", [1, 9999, 0])
    + grab_line("G5", [0, 1, 0])
  stdout = lines([
    `{"line":1,"grab":"G1","status":"unmixed","ppm":{"fine":333333,"coarse":666667},`
      + `"residual":0.25,"unexplained":250000}`,
    `{"line":2,"grab":"G2","status":"unmixed","ppm":{"fine":250000,"coarse":750000},`
      + `"residual":0,"unexplained":0}`,
    `{"line":3,"grab":"G3","status":"unmixed","ppm":{"fine":500000,"coarse":500000},`
      + `"residual":0.6666666666666666,"unexplained":666667}`,
    `{"line":4,"grab":"G4","status":"unmixed","ppm":{"fine":1000000,"coarse":0},`
      + `"residual":0.9999000000000001,"unexplained":999900}`,
    `{"line":5,"grab":"G5","status":"refused","reason":"no end member has grains of its sizes"}`,
  ])
  expect run("testdata/gap.txt", input) == CommandResult { exit_code: 1, stdout }
}

// G1's fit is 0.9 and 0.3 in the first two bins, and G2's is 0.3 and 0.1.
test "a bin that has less in the grab than in the fit adds nothing to what's unexplained"
    with scenarios {
  input = grab_line("G1", [1, 0, 0]) + grab_line("G2", [0, 1, 0])
  stdout = lines([
    `{"line":1,"grab":"G1","status":"unmixed","ppm":{"mud":1000000},`
      + `"residual":0.31622776601683794,"unexplained":100000}`,
    `{"line":2,"grab":"G2","status":"unmixed","ppm":{"mud":1000000},`
      + `"residual":0.9486832980505139,"unexplained":900000}`,
  ])
  expect run("testdata/lone_mud.txt", input) == CommandResult { exit_code: 0, stdout }
}

test "a grab that's only in the faint tail of a curve is unmixed" with scenarios {
  input = lines([`{"grab":"gravel","edges":[0.5,4,63,250,2000,4000],"amounts":[0,0,0,0,100]}`])
  stdout = lines([
    `{"line":1,"grab":"gravel","status":"unmixed","ppm":{"mud":0,"sand":1000000},`
      + `"residual":1,"unexplained":1000000}`,
  ])
  expect run("testdata/faint_tail.txt", input) == CommandResult { exit_code: 0, stdout }
}

test "a refused grab is named, and the service goes on" with scenarios {
  input = lines([
    `{"grab":"G1","edges":[1,2,3.5,4],"amounts":[1,1,2]}`,
    " ",
    `{"grab":"G2","edges":[1,2,3,4]}`,
    "G3,1,1,2",
    `{"grab":"G\n4","edges":[1,2,3,4],"amounts":[0,0,9]}`,
  ])
  stdout = lines([
    `{"line":1,"grab":"G1","status":"refused",`
      + `"reason":"its bins don't match: edge 3 is 3.5, and the file's is 3"}`,
    `{"line":3,"grab":"G2","status":"refused","reason":"\"amounts\": is needed"}`,
    `{"line":4,"status":"refused","reason":"must be JSON, but has a syntax error at byte 0"}`,
    `{"line":5,"grab":"G\n4","status":"unmixed","ppm":{"fine":0,"coarse":1000000},`
      + `"residual":0,"unexplained":0}`,
  ])
  expect run("testdata/gap.txt", input) == CommandResult { exit_code: 1, stdout }
}

test "a null is refused with no advice for programmers" with scenarios {
  input = lines([
    `{"grab":"G1","edges":null,"amounts":[1,0,1]}`,
    `{"grab":"G2","edges":[1,2,3,4],"amounts":null}`,
    `{"grab":"G3","edges":[1,2,3,4],"amounts":[1,null,1]}`,
  ])
  stdout = lines([
    `{"line":1,"grab":"G1","status":"refused","reason":"\"edges\": is null"}`,
    `{"line":2,"grab":"G2","status":"refused","reason":"\"amounts\": is null"}`,
    `{"line":3,"grab":"G3","status":"refused","reason":"\"amounts[1]\": is null"}`,
  ])
  expect run("testdata/gap.txt", input) == CommandResult { exit_code: 1, stdout }
}

test "a NaN or an Infinity is refused with no advice to send something else" with scenarios {
  input = lines([
    `{"grab":"A","edges":[0.5,4,16,63,125,250,500],"amounts":[12,NaN,19,17,24,13]}`,
    `{"grab":"B","edges":[0.5,4,16,63,125,250,Infinity],"amounts":[12,15,19,17,24,13]}`,
    `{"grab":"C","depth":NaN,"edges":[0.5,4,16,63,125,250,500],"amounts":[12,15,19,17,24,13]}`,
  ])
  fault = "must be JSON, which doesn't allow NaN or Infinity, but has one at byte"
  stdout = lines([
    `{"line":1,"grab":"A","status":"refused","reason":"` + fault + ` 60"}`,
    `{"line":2,"grab":"B","status":"refused","reason":"` + fault + ` 41"}`,
    `{"line":3,"grab":"C","status":"refused","reason":"` + fault + ` 20"}`,
  ])
  expect run("testdata/shelf.txt", input) == CommandResult { exit_code: 1, stdout }
}

table Line | text: Str {
  empty    | ""
  blank    | " \t\r"
  fine     | `{"grab":"F","edges":[1,2,3,4],"amounts":[2,0,0]}`
  coarse   | `{"grab":"C","edges":[1,2,3,4],"amounts":[0,0,2]}`
  zeros    | `{"grab":"Z","edges":[1,2,3,4],"amounts":[0,0,0]}`
  comment  | "# G1"
}

const perfect_fit = `"residual":0,"unexplained":0`

// The answer's fields after its line number, or none if the line gets no answer.
table answer_fields(line: Line) -> Text? {
  :empty or :blank => none
  :fine            => `"grab":"F","status":"unmixed","ppm":{"fine":1000000,"coarse":0},` + perfect_fit
  :coarse          => `"grab":"C","status":"unmixed","ppm":{"fine":0,"coarse":1000000},` + perfect_fit
  :zeros           => `"grab":"Z","status":"refused","reason":"all of its amounts are zero"`
  :comment         => `"status":"refused","reason":"must be JSON, but has a syntax error at byte 0"`
}

// The claims on `serve` begin once the input has been split into lines. This covers the splitting.
test "each line that isn't blank is answered once, in order" (
  sent: List<Line>,
  is_windows: Bool,
  is_last_line_ended: Bool,
) with scenarios {
  ending = if is_windows { "\r\n" } else { "\n" }
  input = sent.map(line => line.text).join(ending) + if is_last_line_ended { ending } else { "" }
  var stdout = ""
  for at, line in sent {
    if answer_fields(line) is some(fields) { stdout.add("\{\"line\":{at + 1},{fields}}\n") }
  }

  exit_code: u8 = if sent.any(line => line is :zeros | :comment) { 1 } else { 0 }
  expect run("testdata/gap.txt", input) == CommandResult { exit_code, stdout }
}

test "the service doesn't start with a bad end-member file" with scenarios {
  stderr = "unmix: testdata/bad/zeros.txt: line 2: amounts can't be negative, or all zero\n"
  expect run("testdata/bad/zeros.txt") == CommandResult { exit_code: 2, stderr }
}

test "no grab is answered if the end members can't be told apart" with scenarios {
  (file, member, input) = each(
    ("till", "till", lines([ns_041])),
    ("crossed", "d", grab_line("G1", [1, 1, 1, 1])),
    ("just_too_alike", "clay", grab_line("G1", [1, 0, 0])),
  )
  stderr = "unmix: testdata/bad/{file}.txt: {member} can't be told apart from the others\n"
  expect run("testdata/bad/{file}.txt", input) == CommandResult { exit_code: 2, stderr }
}

test "end members that can just be told apart are used" with scenarios {
  input = grab_line("G1", [1, 0, 0])
  stdout = lines([
    `{"line":1,"grab":"G1","status":"unmixed","ppm":{"clay":1000000,"mud":0,"silt":0},`
      + perfect_fit
      + "}",
  ])
  expect run("testdata/just_apart.txt", input) == CommandResult { exit_code: 0, stdout }
}

test "the service stops if nobody is reading its answers" with scenarios {
  with_tool(() => {
    service = start_command("testdata/gap.txt")
    service.close_output()
    service.type_text(lines([good_grab]))
    expect service.wait_for_exit(5s) == 3
  })
}

test "a table is answered with a table, which keeps its other columns" with scenarios {
  input = lines([
    "Sample,lat,lon,0.5,4,16,63,125,250,500,depth m",
    "NS-041,54.1200,3.0750,12,15,19,17,24,13,,41.0",
    "NS-042,54.1310,3.0810,40,31,22,6,1,0,,58.5",
    "NS-043,54.1420,3.0870,0,0,2,10,28,60,,22.0",
  ])
  stdout = lines([
    "line,Sample,lat,lon,depth m,status,mud_ppm,silt_ppm,sand_ppm,residual,unexplained,reason",
    "2,NS-041,54.1200,3.0750,41.0,unmixed,215297,284682,500021,0.019800774687699793,25056,",
    "3,NS-042,54.1310,3.0810,58.5,unmixed,765288,210439,24273,0.019210328911711618,20443,",
    "4,NS-043,54.1420,3.0870,22.0,unmixed,0,0,1000000,0.4199362795392171,380986,",
  ])
  expect run("--table testdata/shelf.txt", input) == CommandResult { exit_code: 0, stdout }
}

test "a spreadsheet's table keeps its byte order mark, and the text of its cells" with scenarios {
  sent: List<Str> = [
    "\u{feff},,",
    `2026,4.0,status, 2 ,"0",-1E0,"notes, ""field""",status`,
    `"Sørlandet, 3",.5, kept , 25E-2 ,"+0.25", ,"said ""shelly""",`,
    "",
    ", ,,,,,,",
    `007,0,"new",1,3.,,5" core,63`,
  ]
  stdout = "\u{feff}" + lines([
    `line,2026,status,"notes, ""field""",status,status,"fine,grey_ppm",coarse_ppm,`
      + "residual,unexplained,reason",
    `3,"Sørlandet, 3", kept ,"said ""shelly""",,unmixed,500000,500000,0,0,`,
    `6,007,new,"5"" core",63,unmixed,0,1000000,0.3535533905932738,250000,`,
  ])
  expect run("--table testdata/comma_phi.txt", sent.join("\r\n"))
    == CommandResult { exit_code: 0, stdout }
}

test "a row that can't be read is refused, and doesn't affect the next" with scenarios {
  input = lines([
    "grab,note,2,16,63,500,2000,boat",
    `G1,"no end,1,1,2,0,,Tern`,
    "G2,ok,1,1,2,0,,Tern",
    `G3,ok,1,1,2,0,,"Tern" II`,
    "G4,soft, grey,1,1,2,0,,Tern",
    "G5,ok,1,1,2,0",
    "G6",
    " ,ok,x,1,2,0,,Tern",
    `"G8,ok,1,1,2,0,,Tern`,
  ])
  stdout = lines([
    "line,grab,note,boat,status,mud_ppm,sand_ppm,residual,unexplained,reason",
    "2,G1,,,refused,,,,,cell 2 has a broken quote",
    "3,G2,ok,Tern,unmixed,500000,500000,0,0,",
    "4,G3,ok,,refused,,,,,cell 8 has a broken quote",
    `5,G4,soft,,refused,,,,,"it has 9 cells, and the header has 8"`,
    `6,G5,ok,,refused,,,,,"it has 6 cells, and the header has 8"`,
    `7,G6,,,refused,,,,,"it has 1 cell, and the header has 8"`,
    "8, ,ok,Tern,refused,,,,,its name is blank",
    "9,,,,refused,,,,,cell 1 has a broken quote",
  ])
  expect run("--table testdata/two.txt", input) == CommandResult { exit_code: 1, stdout }
}

const two_header = "line,grab,boat,status,mud_ppm,sand_ppm,residual,unexplained,reason"

test "a row's amounts have to be numbers, and then a distribution" with scenarios {
  input = lines([
    "grab,2,16,63,500,2000,boat",
    "G1,1,,2,0,,Tern",
    "G2,-1,1,n/a,NaN,,Tern",
    `G3,"1,5",1,2,0,,Tern`,
    "G4,1,1,1e999,0,,Tern",
    "G5,1,-1,2,0,,Tern",
    "G6,0,0,0,0,,Tern",
    "G7,0,0,0,5,,Tern",
    "G8,1,1,2,0,0,Tern",
    "G9,1,1,2,0,-,Tern",
    "G10,1,1,2,4,,Tern",
  ])
  stdout = lines([
    two_header,
    "2,G1,Tern,refused,,,,,amount 2 isn't a number",
    "3,G2,Tern,refused,,,,,amount 3 isn't a number",
    "4,G3,Tern,refused,,,,,amount 1 isn't a number",
    "5,G4,Tern,refused,,,,,amount 3 isn't a number",
    "6,G5,Tern,refused,,,,,amount 2 is negative",
    "7,G6,Tern,refused,,,,,all of its amounts are zero",
    "8,G7,Tern,refused,,,,,no end member has grains of its sizes",
    `9,G8,Tern,refused,,,,,"its bins don't match: it has 5 amounts, and needs 4"`,
    "10,G9,Tern,refused,,,,,amount 5 isn't a number",
    "11,G10,Tern,unmixed,500000,500000,0.5,500000,",
  ])
  expect run("--table testdata/two.txt", input) == CommandResult { exit_code: 1, stdout }
}

test "a header with the wrong edges gets each row refused by name" with scenarios {
  input = lines([
    "grab,2,16,62.5,500,2000,boat",
    "G1,1,1,2,0,,Tern",
    "G2,1,1,?,0,,Tern",
    "G3,1,-1,2,0,,Skua",
  ])
  stdout = lines([
    two_header,
    `2,G1,Tern,refused,,,,,"its bins don't match: edge 3 is 62.5, and the file's is 63"`,
    "3,G2,Tern,refused,,,,,amount 3 isn't a number",
    `4,G3,Skua,refused,,,,,"its bins don't match: edge 3 is 62.5, and the file's is 63"`,
  ])
  expect run("--table testdata/two.txt", input) == CommandResult { exit_code: 1, stdout }
}

const shelf_results = "status,mud_ppm,silt_ppm,sand_ppm,residual,unexplained,reason"
const ns_041_results = "unmixed,215297,284682,500021,0.019800774687699793,25056,"

test "a row with grains under an open-ended heading is refused" with scenarios {
  input = lines([
    "Sample,<0.5,0.5,4,16,63,125,250,500,>500",
    "A,0,1.2,1.5,1.9,1.7,2.4,1.3,,90",
    "B,0.00,12,15,19,17,24,13,,",
    "C,0.4,12,15,19,17,24,13,,2",
    "D, ,12,15,19,17,24,13,,n/a",
    "E,1,12,?,19,17,24,13,,0",
    "F,0,12,-1,19,17,24,13,,-3",
    "G,0,12,-1,19,17,24,13,,-0",
  ])
  stdout = lines([
    "line,Sample,<0.5,>500,{shelf_results}",
    "2,A,0,90,refused,,,,,,its bins don't match: it has an amount under >500",
    "3,B,0.00,,{ns_041_results}",
    "4,C,0.4,2,refused,,,,,,its bins don't match: it has an amount under <0.5",
    "5,D, ,n/a,refused,,,,,,its bins don't match: it has an amount under >500",
    "6,E,1,0,refused,,,,,,amount 2 isn't a number",
    "7,F,0,-3,refused,,,,,,its bins don't match: it has an amount under >500",
    "8,G,0,-0,refused,,,,,,amount 2 is negative",
  ])
  expect run("--table testdata/shelf.txt", input) == CommandResult { exit_code: 1, stdout }
}

test "an open-ended heading isn't the first, has a digit and begins with its sign" with scenarios {
  input = lines([
    `>1 grab,<note>,mud <63,0.5,4,16,63,125,250,500, ≥ 500 µm ,"≤0,5"`,
    "A,shelly,46,12,15,19,17,24,13,,0,0",
    "B,soft,46,12,15,19,17,24,13,,1e-3,0",
    "C,,46,12,15,19,17,24,13,,,7",
  ])
  stdout = lines([
    `line,>1 grab,<note>,mud <63, ≥ 500 µm ,"≤0,5",` + shelf_results,
    "2,A,shelly,46,0,0,{ns_041_results}",
    "3,B,soft,46,1e-3,0,refused,,,,,,its bins don't match: it has an amount under ≥ 500 µm",
    `4,C,,46,,7,refused,,,,,,"its bins don't match: it has an amount under ≤0,5"`,
  ])
  expect run("--table testdata/shelf.txt", input) == CommandResult { exit_code: 1, stdout }
}

const ns_042_results = "unmixed,765288,210439,24273,0.019210328911711618,20443,"

test "the rows under a different header are refused, up to the next header" with scenarios {
  input = lines([
    "Sample,0.5,4,16,63,125,250,500",
    "A,12,15,19,17,24,13,",
    "Sample,500,250,125,63,16,4,0.5",
    "B,13,24,17,19,15,12,",
    "C,13,24",
    "",
    "Sample,0.5,4,16,63,125,250,500,boat",
    "D,12,15,19,17,24,13,,Tern",
    "Sample,0.5,4,16,63,125,250,500",
    "E,40,31,22,6,1,0,",
  ])
  stdout = lines([
    "line,Sample,{shelf_results}",
    "2,A,{ns_041_results}",
    "3,Sample,refused,,,,,,it's another header",
    "4,B,refused,,,,,,it's under a different header (line 3)",
    "5,C,refused,,,,,,it's under a different header (line 3)",
    "7,Sample,refused,,,,,,it's another header",
    "8,D,refused,,,,,,it's under a different header (line 7)",
    "9,Sample,refused,,,,,,it's another header",
    "10,E,{ns_042_results}",
  ])
  expect run("--table testdata/shelf.txt", input) == CommandResult { exit_code: 1, stdout }
}

test "headers are compared by their cells' text, and a grab may have the first heading as its name"
    with scenarios {
  input = lines([
    "\u{feff}Sample,lat,lon,0.5,4,16,63,125,250,500\r",
    "Sample,54.1,3.0,12,15,19,17,24,13,\r",
    "\u{feff}Sample,\"lat\",lon,\"0.5\",4,16,63,125,250,500",
    "B,54.2,3.1,40,31,22,6,1,0,",
    "\u{feff}Sample,lon,lat,0.5,4,16,63,125,250,500\r",
    "C,3.2,54.3,12,15,19,17,24,13,\r",
  ])
  stdout = lines([
    "\u{feff}line,Sample,lat,lon,{shelf_results}",
    "2,Sample,54.1,3.0,{ns_041_results}",
    "3,\u{feff}Sample,lat,lon,refused,,,,,,it's another header",
    "4,B,54.2,3.1,{ns_042_results}",
    "5,\u{feff}Sample,lon,lat,refused,,,,,,it's another header",
    "6,C,3.2,54.3,refused,,,,,,it's under a different header (line 5)",
  ])
  expect run("--table testdata/shelf.txt", input) == CommandResult { exit_code: 1, stdout }
}

test "another header is recognized even if the first heading is empty" with scenarios {
  input = lines([
    `"",0.5,4,16,63,125,250,500`,
    ",12,15,19,17,24,13,",
    "B,12,15,19,17,24,13,",
    ",0.5,4,16,62.5,125,250,500",
    "C,12,15,19,17,24,13,",
  ])
  stdout = lines([
    "line,,{shelf_results}",
    "2,,refused,,,,,,its name is blank",
    "3,B,{ns_041_results}",
    "4,,refused,,,,,,it's another header",
    "5,C,refused,,,,,,it's under a different header (line 4)",
  ])
  expect run("--table testdata/shelf.txt", input) == CommandResult { exit_code: 1, stdout }
}

test "nothing is printed for a bad header, and the end-member file's faults come first"
    with scenarios {
  input = each("", "\u{feff}") + lines(["grab;2;16;63;500;2000", "G1;1;1;2;0;"])
  (members, reason) = each(
    ("two", "can't use the table's header: it has 0 edges, and needs at least 2"),
    ("bad/till", "testdata/bad/till.txt: till can't be told apart from the others"),
  )
  expect run("--table testdata/{members}.txt", input)
    == CommandResult { exit_code: 2, stderr: "unmix: {reason}\n" }
}

test "a table whose lines end in a lone carriage return is refused" with scenarios {
  input = "grab,2,16,63,500,2000,boat\rG1,1,1,2,0,,Tern\rG2,1,1,4,0,,Skua\r"
  stderr = "unmix: can't use the table's header: "
    + "it has a lone carriage return, and lines have to end in LF or CRLF\n"
  expect run("--table testdata/two.txt", input) == CommandResult { exit_code: 2, stderr }
}

test "a carriage return at the header's end, or anywhere in a row, is copied" with scenarios {
  input = "grab,2,16,63,500,2000,boat\r\r\nG1,1,1,2,0,,Te\rrn\r\n"
  stdout = lines([
    "line,grab,\"boat\r\",status,mud_ppm,sand_ppm,residual,unexplained,reason",
    "2,G1,\"Te\rrn\",unmixed,500000,500000,0,0,",
  ])
  expect run("--table testdata/two.txt", input) == CommandResult { exit_code: 0, stdout }
}

test "a table with no rows gets just a header" with scenarios {
  stdout = "line,grab,status,mud_ppm,sand_ppm,residual,unexplained,reason\n"
  expect run("--table testdata/two.txt", "\ngrab,2,16,63,500,2000\n,,,,,\n")
    == CommandResult { exit_code: 0, stdout }
}

test "with no rows, a header's edges still only have to be the same numbers as the file's"
    with scenarios {
  stdout = "line,grab,status,löss_ppm,gravel_ppm,residual,unexplained,reason\n"
  expect run("--table testdata/windows_phi.txt", "grab,4.0,-0,-15e-1\n")
    == CommandResult { exit_code: 0, stdout }
}

const no_rows_message = "unmix: the table has no rows, and its header's edges aren't the file's\n"

test "a lone row is taken as a header, but doesn't pass for a success" with scenarios {
  stdout = lines(["line,NS-041,,{shelf_results}"])
  expect run("--table testdata/shelf.txt", "NS-041,12,15,19,17,24,13,\n\n")
    == CommandResult { exit_code: 1, stdout, stderr: no_rows_message }
}

test "another header doesn't count as a row" with scenarios {
  input = "NS-041,12,15,19,17,24,13,\n".repeat(2)
  stdout = lines(["line,NS-041,,{shelf_results}", "2,NS-041,,refused,,,,,,it's another header"])
  expect run("--table testdata/shelf.txt", input)
    == CommandResult { exit_code: 1, stdout, stderr: no_rows_message }
}

test "a blank table gets nothing" with scenarios {
  input = each("", "\u{feff}") + each("", "\n , ,\r\n")
  expect run("--table testdata/two.txt", input) == CommandResult { exit_code: 0 }
}

test "a header and a row are each answered while the input is still open" with scenarios {
  with_tool(() => {
    service = start_command("--table testdata/two.txt")
    service.type_text("grab,2,16,63,500,2000,boat\n")
    expect becomes_true(5s, () => service.stdout() == lines([two_header]))

    service.type_text("G1,1,1,2,0,,Tern\n")
    answered = lines([two_header, "2,G1,Tern,unmixed,500000,500000,0,0,"])
    expect becomes_true(5s, () => service.stdout() == answered)

    service.close_output()
    service.type_text("G2,1,1,2,0,,Tern\n")
    expect service.wait_for_exit(5s) == 3
  })
}

test "a header that's shorter than a byte order mark is refused at once" with scenarios {
  with_tool(() => {
    service = start_command("--table testdata/two.txt")
    service.type_text("a\n")
    expect service.wait_for_exit(5s) == 2
  })
}

const ns_041 = `{"grab":"NS-041","edges":[0.5,4,16,63,125,250,500],"amounts":[12,15,19,17,24,13]}`

test "percentages take the place of parts per million, and a refusal has neither" with scenarios {
  input = lines([
    ns_041,
    `{"grab":"NS-042","edges":[0.5,4,16,62.5,125,250,500],"amounts":[12,15,19,17,24,13]}`,
    `{"grab":"NS-043","edges":[0.5,4,16,63,125,250,500],"amounts":[0,0,5,20,50,25]}`,
  ])
  stdout = lines([
    `{"line":1,"grab":"NS-041","status":"unmixed","percent":{"mud":21.5,"silt":28.5,"sand":50.0},`
      + `"residual":0.019800774687699793,"unexplained":25056}`,
    `{"line":2,"grab":"NS-042","status":"refused",`
      + `"reason":"its bins don't match: edge 4 is 62.5, and the file's is 63"}`,
    `{"line":3,"grab":"NS-043","status":"unmixed","percent":{"mud":0.0,"silt":0.0,"sand":100.0},`
      + `"residual":0,"unexplained":0}`,
  ])
  expect run("--percent 1 testdata/shelf.txt", input) == CommandResult { exit_code: 1, stdout }
}

test "a percentage has all of its decimals" with scenarios {
  input = lines([
    `{"grab":"G1","edges":[2,16,63,500,2000],"amounts":[1,1,1,0]}`,
    `{"grab":"G2","edges":[2,16,63,500,2000],"amounts":[1,1,0,2]}`,
    `{"grab":"G3","edges":[2,16,63,500,2000],"amounts":[7,7,19986,0]}`,
    `{"grab":"G4","edges":[2,16,63,500,2000],"amounts":[1,1,2,0]}`,
  ])
  stdout = lines([
    `{"line":1,"grab":"G1","status":"unmixed","percent":{"mud":66.67,"sand":33.33},`
      + `"residual":0,"unexplained":0}`,
    `{"line":2,"grab":"G2","status":"unmixed","percent":{"mud":100.00,"sand":0.00},`
      + `"residual":0.5,"unexplained":500000}`,
    `{"line":3,"grab":"G3","status":"unmixed","percent":{"mud":0.07,"sand":99.93},`
      + `"residual":7.666467083416871e-20,"unexplained":0}`,
    `{"line":4,"grab":"G4","status":"unmixed","percent":{"mud":50.00,"sand":50.00},`
      + `"residual":0,"unexplained":0}`,
  ])
  expect run("testdata/two.txt --percent 2", input) == CommandResult { exit_code: 0, stdout }
}

test "a percentage with no decimals has no point" with scenarios {
  input = lines([
    ns_041,
    `{"grab":"NS-044","edges":[0.5,4,16,63,125,250,500],"amounts":[50,35,15,0,0,0]}`,
  ])
  stdout = lines([
    `{"line":1,"grab":"NS-041","status":"unmixed","percent":{"mud":22,"silt":28,"sand":50},`
      + `"residual":0.019800774687699793,"unexplained":25056}`,
    `{"line":2,"grab":"NS-044","status":"unmixed","percent":{"mud":100,"silt":0,"sand":0},`
      + `"residual":0,"unexplained":0}`,
  ])
  expect run("--percent 0 testdata/shelf.txt", input) == CommandResult { exit_code: 0, stdout }
}

test "a table has a column of percentages for each end member" with scenarios {
  input = lines([
    "Sample,lat,lon,0.5,4,16,63,125,250,500,depth m",
    "NS-041,54.1200,3.0750,12,15,19,17,24,13,,41.0",
    "NS-042,54.1310,3.0810,40,31,22,6,1,,,58.5",
    "NS-043,54.1420,3.0870,0,0,5,20,50,25,,22.0",
  ])
  stdout = lines([
    "line,Sample,lat,lon,depth m,status,mud_percent,silt_percent,sand_percent,"
      + "residual,unexplained,reason",
    "2,NS-041,54.1200,3.0750,41.0,unmixed,21.53,28.47,50.00,0.019800774687699793,25056,",
    "3,NS-042,54.1310,3.0810,58.5,refused,,,,,,amount 6 isn't a number",
    "4,NS-043,54.1420,3.0870,22.0,unmixed,0.00,0.00,100.00,0,0,",
  ])
  expect run("--table --percent 2 testdata/shelf.txt", input)
    == CommandResult { exit_code: 1, stdout }
}

test "a table of percentages keeps its quoted cells" with scenarios {
  input = lines([
    "grab,2,16,63,500,2000,\"boat\rname\"\r",
    "G1,1,1,4,0,,Tern\r",
    "G2,1,1,9998,0,,Skua\r",
    "G3,3,3,2,2,,\"Tern, II\"\r",
  ])
  stdout = lines([
    "line,grab,\"boat\rname\",status,mud_percent,sand_percent,residual,unexplained,reason",
    "2,G1,Tern,unmixed,33.3,66.7,0,0,",
    "3,G2,Skua,unmixed,0.0,100.0,0,0,",
    `4,G3,"Tern, II",unmixed,75.0,25.0,0.2,200000,`,
  ])
  expect run("--percent 1 --table testdata/two.txt", input)
    == CommandResult { exit_code: 0, stdout }
}

test "nothing is printed unless --percent is given 0, 1 or 2" with scenarios {
  option = "--percent" + each("", "=", " 3", " -1", " 1.0", " 01", " +1", " one", " --table")
  args = each("{option} testdata/two.txt", "testdata/two.txt {option}", "missing.txt {option}")
  input = lines([`{"grab":"G1","edges":[2,16,63,500,2000],"amounts":[1,1,2,0]}`])
  ended = run(args, input)
  expect ended.exit_code == 2 and ended.stdout == "" and ended.stderr.contains("--percent")
}

test "percentages sum to 100 where the nearest wouldn't, and a tie goes to the earlier"
    with scenarios {
  input = lines([
    `{"grab":"thirds","edges":[1,2,3,4,5],"amounts":[1,1,1,0]}`,
    `{"grab":"half","edges":[1,2,3,4,5],"amounts":[1,7,0,0]}`,
    `{"grab":"later half","edges":[1,2,3,4,5],"amounts":[0,7,1,0]}`,
    `{"grab":"over","edges":[1,2,3,4,5],"amounts":[207,306,487,0]}`,
  ])
  stdout = lines([
    `{"line":1,"grab":"thirds","status":"unmixed","percent":{"clay":34,"silt":33,"sand":33},`
      + `"residual":0,"unexplained":0}`,
    `{"line":2,"grab":"half","status":"unmixed","percent":{"clay":13,"silt":87,"sand":0},`
      + `"residual":0,"unexplained":0}`,
    `{"line":3,"grab":"later half","status":"unmixed","percent":{"clay":0,"silt":88,"sand":12},`
      + `"residual":0,"unexplained":0}`,
    `{"line":4,"grab":"over","status":"unmixed","percent":{"clay":21,"silt":30,"sand":49},`
      + `"residual":0,"unexplained":0}`,
  ])
  expect run("--percent 0 testdata/three.txt", input) == CommandResult { exit_code: 0, stdout }
}

test "the last --percent is read, and applies to joined tables with open-ended bins"
    with scenarios {
  input = lines([
    "grab,1,2,3,4,5,>5,pan",
    "A,1,1,1,0,,1e-999,7",
    "B,1,1,1,0,,2,0",
    "grab,1,2,3,4,5,>5,pan",
    "C,1,0,1,2,,,",
    "grab,1.0,2,3,4,5,>5,pan",
    "D,1,0,1,2,,2,",
  ])
  stdout = lines([
    "line,grab,>5,pan,status,clay_percent,silt_percent,sand_percent,residual,unexplained,reason",
    "2,A,1e-999,7,unmixed,33.4,33.3,33.3,0,0,",
    "3,B,2,0,refused,,,,,,its bins don't match: it has an amount under >5",
    "4,grab,>5,pan,refused,,,,,,it's another header",
    "5,C,,,unmixed,50.0,0.0,50.0,0.5,500000,",
    "6,grab,>5,pan,refused,,,,,,it's another header",
    "7,D,2,,refused,,,,,,it's under a different header (line 6)",
  ])
  expect run("--percent 2 --table --percent 1 testdata/three.txt", input)
    == CommandResult { exit_code: 1, stdout }
}

test "a line of commas isn't blank in JSON, and no line affects another" with scenarios {
  sent: List<Str> = [
    "\r",
    `{"depth":40,"amounts":[2,1,1,0],"note":"a","note":"b","edges":[1.0,2,3e0,4,5],"grab":"A"}`
      + "\r",
    " \t",
    ",,,",
    `{"grab":"B","edges":[1,2,3,4,5],"amo`,
    `{"grab":"C","edges":[1,2,3,4],"amounts":[1,1,1]}`,
    `{"grab":"D","edges":[1,2,3,4,5],"amounts":[1,-1,1,0]}`,
    `{"grab":"E","edges":[1,2,3,4,5],"amounts":[0,0,0,0]}`,
    `{"grab":"A","edges":[1,2,3,4,5],"amounts":[0,0,3,0]}`,
  ]
  stdout = lines([
    `{"line":2,"grab":"A","status":"unmixed","ppm":{"clay":500000,"silt":250000,"sand":250000},`
      + `"residual":0,"unexplained":0}`,
    `{"line":4,"status":"refused","reason":"must be JSON, but has a syntax error at byte 0"}`,
    `{"line":5,"status":"refused","reason":"must be JSON, but ends too soon"}`,
    `{"line":6,"grab":"C","status":"refused",`
      + `"reason":"its bins don't match: it has 4 edges, and the file has 5"}`,
    `{"line":7,"grab":"D","status":"refused","reason":"amount 2 is negative"}`,
    `{"line":8,"grab":"E","status":"refused","reason":"all of its amounts are zero"}`,
    `{"line":9,"grab":"A","status":"unmixed","ppm":{"clay":0,"silt":0,"sand":1000000},`
      + `"residual":0,"unexplained":0}`,
  ])
  expect run("testdata/three.txt", sent.join("\n")) == CommandResult { exit_code: 1, stdout }
}

test "falling edges have to be sent in the file's order" with scenarios {
  input = lines([
    `{"grab":"A","edges":[4,0,-1.5],"amounts":[3,1]}`,
    `{"grab":"B","edges":[-1.5,0,4],"amounts":[1,3]}`,
  ])
  stdout = lines([
    `{"line":1,"grab":"A","status":"unmixed","ppm":{"löss":750000,"gravel":250000},`
      + `"residual":0,"unexplained":0}`,
    `{"line":2,"grab":"B","status":"refused",`
      + `"reason":"its bins don't match: edge 1 is -1.5, and the file's is 4"}`,
  ])
  expect run("testdata/commented_phi.txt", input) == CommandResult { exit_code: 1, stdout }
}

test "a repeated name is reported before a copied curve or a bad header" with scenarios {
  stderr = "unmix: testdata/bad/copy_then_repeated.txt: line 4: the name is already in use\n"
  expect run("--table testdata/bad/copy_then_repeated.txt", "grab;1;2;3\n")
    == CommandResult { exit_code: 2, stderr }
}

test "with no rows, it's the first header's edges that have to be the file's" with scenarios {
  stdout = lines([
    "line,grab,status,clay_ppm,silt_ppm,sand_ppm,residual,unexplained,reason",
    "2,grab,refused,,,,,,it's another header",
  ])
  expect run("--table testdata/three.txt", "grab,1,2,3,4,6\ngrab,1,2,3,4,5\n")
    == CommandResult { exit_code: 1, stdout, stderr: no_rows_message }
}

test "a byte order mark after a blank export is part of the first heading" with scenarios {
  input = lines([
    "\u{feff}\r",
    "\u{feff}grab,1,2,3,4,5,boat",
    "A,1,0,1,0,,Tern",
    "\u{feff}grab,1,2,3,4,5,\"boat",
    "B,1,0,1,0,,Tern",
    "\u{feff}grab,1,2,3,4,5,boat",
    "C,0,1,0,0,,Skua",
  ])
  stdout = lines([
    "\u{feff}line,\u{feff}grab,boat,status,clay_ppm,silt_ppm,sand_ppm,residual,unexplained,reason",
    "3,A,Tern,unmixed,500000,0,500000,0,0,",
    "4,\u{feff}grab,,refused,,,,,,it's another header",
    "5,B,Tern,refused,,,,,,it's under a different header (line 4)",
    "6,\u{feff}grab,boat,refused,,,,,,it's another header",
    "7,C,Skua,unmixed,0,1000000,0,0,0,",
  ])
  expect run("--table testdata/three.txt", input) == CommandResult { exit_code: 1, stdout }
}
