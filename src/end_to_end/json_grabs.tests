// Grabs that are sent as JSON.
import server/scenarios { CommandResult, becomes_true, start_command }
import ../main { run, with_tool }
import ./samples { grab_line, lines, perfect_fit }

const good_grab = `{"grab":"G1","edges":[1,2,3,4],"amounts":[1,1,2]}`

const good_answer =
  `{"line":1,"grab":"G1","status":"unmixed","ppm":{"fine":333333,"coarse":666667},`
    + `"residual":0.25,"unexplained":250000}`

// Reading and writing lines

test "a grab is answered while the input is still open" with scenarios {
  with_tool(() => {
    service = start_command("testdata/gap.txt")
    service.type_text(lines([good_grab]))
    expect becomes_true(5s, () => service.stdout() == lines([good_answer]))

    service.close_input()
    expect service.wait_for_exit(5s) == 0
  })
}

test "the service stops if nobody is reading its answers" with scenarios {
  with_tool(() => {
    service = start_command("testdata/gap.txt")
    service.close_output()
    service.type_text(lines([good_grab]))
    expect service.wait_for_exit(5s) == 3
  })
}

table Line | text: Str {
  empty    | ""
  blank    | " \t\r"
  fine     | `{"grab":"F","edges":[1,2,3,4],"amounts":[2,0,0]}`
  coarse   | `{"grab":"C","edges":[1,2,3,4],"amounts":[0,0,2]}`
  zeros    | `{"grab":"Z","edges":[1,2,3,4],"amounts":[0,0,0]}`
  comment  | "# G1"
}

// The answer's fields after its line number, or none if the line gets no answer.
table answer_fields(line: Line) -> Text? {
  :empty or :blank => none
  :fine            => `"grab":"F","status":"unmixed","ppm":{"fine":1000000,"coarse":0},` + perfect_fit
  :coarse          => `"grab":"C","status":"unmixed","ppm":{"fine":0,"coarse":1000000},` + perfect_fit
  :zeros           => `"grab":"Z","status":"refused","reason":"all of its amounts are zero"`
  :comment         => `"status":"refused","reason":"must be JSON, but has a syntax error at byte 0"`
}

// The claims on `serve` begin once the input has been split into lines. This covers the splitting.
test "each line that isn't blank is answered once, in order" (
  sent: List<Line>,
  is_windows: Bool,
  is_last_line_ended: Bool,
) with scenarios {
  ending = if is_windows { "\r\n" } else { "\n" }
  input = sent.map(line => line.text).join(ending) + if is_last_line_ended { ending } else { "" }
  var stdout = ""
  for at, line in sent {
    if answer_fields(line) is some(fields) { stdout.add("\{\"line\":{at + 1},{fields}}\n") }
  }

  exit_code: u8 = if sent.any(line => line is :zeros | :comment) { 1 } else { 0 }
  expect run("testdata/gap.txt", input) == CommandResult { exit_code, stdout }
}

test "a line of commas isn't blank in JSON, and no line affects another" with scenarios {
  sent: List<Str> = [
    "\r",
    `{"depth":40,"amounts":[2,1,1,0],"note":"a","note":"b","edges":[1.0,2,3e0,4,5],"grab":"A"}`
      + "\r",
    " \t",
    ",,,",
    `{"grab":"B","edges":[1,2,3,4,5],"amo`,
    `{"grab":"C","edges":[1,2,3,4],"amounts":[1,1,1]}`,
    `{"grab":"D","edges":[1,2,3,4,5],"amounts":[1,-1,1,0]}`,
    `{"grab":"E","edges":[1,2,3,4,5],"amounts":[0,0,0,0]}`,
    `{"grab":"A","edges":[1,2,3,4,5],"amounts":[0,0,3,0]}`,
  ]
  stdout = lines([
    `{"line":2,"grab":"A","status":"unmixed","ppm":{"clay":500000,"silt":250000,"sand":250000},`
      + `"residual":0,"unexplained":0}`,
    `{"line":4,"status":"refused","reason":"must be JSON, but has a syntax error at byte 0"}`,
    `{"line":5,"status":"refused","reason":"must be JSON, but ends too soon"}`,
    `{"line":6,"grab":"C","status":"refused",`
      + `"reason":"its bins don't match: it has 4 edges, and the file has 5"}`,
    `{"line":7,"grab":"D","status":"refused","reason":"amount 2 is negative"}`,
    `{"line":8,"grab":"E","status":"refused","reason":"all of its amounts are zero"}`,
    `{"line":9,"grab":"A","status":"unmixed","ppm":{"clay":0,"silt":0,"sand":1000000},`
      + `"residual":0,"unexplained":0}`,
  ])
  expect run("testdata/three.txt", sent.join("\n")) == CommandResult { exit_code: 1, stdout }
}

// What's unexplained

test "what's unexplained is in whole parts per million, and only in an unmixed answer"
    with scenarios {
  input = grab_line("G1", [1, 1, 2])
    + grab_line("G2", [1, 0, 3])
    + grab_line("G3", [1, 4, 1])
    + grab_line("G4", [1, 9999, 0])
    + grab_line("G5", [0, 1, 0])
  stdout = lines([
    `{"line":1,"grab":"G1","status":"unmixed","ppm":{"fine":333333,"coarse":666667},`
      + `"residual":0.25,"unexplained":250000}`,
    `{"line":2,"grab":"G2","status":"unmixed","ppm":{"fine":250000,"coarse":750000},`
      + `"residual":0,"unexplained":0}`,
    `{"line":3,"grab":"G3","status":"unmixed","ppm":{"fine":500000,"coarse":500000},`
      + `"residual":0.6666666666666666,"unexplained":666667}`,
    `{"line":4,"grab":"G4","status":"unmixed","ppm":{"fine":1000000,"coarse":0},`
      + `"residual":0.9999000000000001,"unexplained":999900}`,
    `{"line":5,"grab":"G5","status":"refused","reason":"no end member has grains of its sizes"}`,
  ])
  expect run("testdata/gap.txt", input) == CommandResult { exit_code: 1, stdout }
}

test "a broad grab that nothing explains has a small residual, but shows as unexplained"
    with scenarios {
  input = grab_line("broad", List.filled_by(51, bin => if bin == 0 { 1 } else { 2 }))
  stdout = lines([
    `{"line":1,"grab":"broad","status":"unmixed","ppm":{"silt":1000000},`
      + `"residual":0.1400211447894154,"unexplained":990099}`,
  ])
  expect run("testdata/one_of_51_bins.txt", input) == CommandResult { exit_code: 0, stdout }
}

// G1's fit is 0.9 and 0.3 in the first two bins, and G2's is 0.3 and 0.1.
test "a bin that has less in the grab than in the fit adds nothing to what's unexplained"
    with scenarios {
  input = grab_line("G1", [1, 0, 0]) + grab_line("G2", [0, 1, 0])
  stdout = lines([
    `{"line":1,"grab":"G1","status":"unmixed","ppm":{"mud":1000000},`
      + `"residual":0.31622776601683794,"unexplained":100000}`,
    `{"line":2,"grab":"G2","status":"unmixed","ppm":{"mud":1000000},`
      + `"residual":0.9486832980505139,"unexplained":900000}`,
  ])
  expect run("testdata/lone_mud.txt", input) == CommandResult { exit_code: 0, stdout }
}

test "a grab that's only in the faint tail of a curve is unmixed" with scenarios {
  input = lines([`{"grab":"gravel","edges":[0.5,4,63,250,2000,4000],"amounts":[0,0,0,0,100]}`])
  stdout = lines([
    `{"line":1,"grab":"gravel","status":"unmixed","ppm":{"mud":0,"sand":1000000},`
      + `"residual":1,"unexplained":1000000}`,
  ])
  expect run("testdata/faint_tail.txt", input) == CommandResult { exit_code: 0, stdout }
}

// Refusals

test "a refused grab is named, and the service goes on" with scenarios {
  input = lines([
    `{"grab":"G1","edges":[1,2,3.5,4],"amounts":[1,1,2]}`,
    " ",
    `{"grab":"G2","edges":[1,2,3,4]}`,
    "G3,1,1,2",
    `{"grab":"G\n4","edges":[1,2,3,4],"amounts":[0,0,9]}`,
  ])
  stdout = lines([
    `{"line":1,"grab":"G1","status":"refused",`
      + `"reason":"its bins don't match: edge 3 is 3.5, and the file's is 3"}`,
    `{"line":3,"grab":"G2","status":"refused","reason":"\"amounts\": is needed"}`,
    `{"line":4,"status":"refused","reason":"must be JSON, but has a syntax error at byte 0"}`,
    `{"line":5,"grab":"G\n4","status":"unmixed","ppm":{"fine":0,"coarse":1000000},`
      + `"residual":0,"unexplained":0}`,
  ])
  expect run("testdata/gap.txt", input) == CommandResult { exit_code: 1, stdout }
}

test "falling edges have to be sent in the file's order" with scenarios {
  input = lines([
    `{"grab":"A","edges":[4,0,-1.5],"amounts":[3,1]}`,
    `{"grab":"B","edges":[-1.5,0,4],"amounts":[1,3]}`,
  ])
  stdout = lines([
    `{"line":1,"grab":"A","status":"unmixed","ppm":{"löss":750000,"gravel":250000},`
      + `"residual":0,"unexplained":0}`,
    `{"line":2,"grab":"B","status":"refused",`
      + `"reason":"its bins don't match: edge 1 is -1.5, and the file's is 4"}`,
  ])
  expect run("testdata/commented_phi.txt", input) == CommandResult { exit_code: 1, stdout }
}

test "a null is refused with no advice for programmers" with scenarios {
  input = lines([
    `{"grab":"G1","edges":null,"amounts":[1,0,1]}`,
    `{"grab":"G2","edges":[1,2,3,4],"amounts":null}`,
    `{"grab":"G3","edges":[1,2,3,4],"amounts":[1,null,1]}`,
  ])
  stdout = lines([
    `{"line":1,"grab":"G1","status":"refused","reason":"\"edges\": is null"}`,
    `{"line":2,"grab":"G2","status":"refused","reason":"\"amounts\": is null"}`,
    `{"line":3,"grab":"G3","status":"refused","reason":"\"amounts[1]\": is null"}`,
  ])
  expect run("testdata/gap.txt", input) == CommandResult { exit_code: 1, stdout }
}

test "a NaN or an Infinity is refused with no advice to send something else" with scenarios {
  input = lines([
    `{"grab":"A","edges":[0.5,4,16,63,125,250,500],"amounts":[12,NaN,19,17,24,13]}`,
    `{"grab":"B","edges":[0.5,4,16,63,125,250,Infinity],"amounts":[12,15,19,17,24,13]}`,
    `{"grab":"C","depth":NaN,"edges":[0.5,4,16,63,125,250,500],"amounts":[12,15,19,17,24,13]}`,
  ])
  fault = "must be JSON, which doesn't allow NaN or Infinity, but has one at byte"
  stdout = lines([
    `{"line":1,"grab":"A","status":"refused","reason":"` + fault + ` 60"}`,
    `{"line":2,"grab":"B","status":"refused","reason":"` + fault + ` 41"}`,
    `{"line":3,"grab":"C","status":"refused","reason":"` + fault + ` 20"}`,
  ])
  expect run("testdata/shelf.txt", input) == CommandResult { exit_code: 1, stdout }
}
