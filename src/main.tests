// These tests run the real main and the real C library on a simulated machine.
import server/scenarios { CommandResult, becomes_true, run_command, start_command }

fn with_tool(scene: fn()) { scenarios.run(main, autostart: false, scene) }

fn lines(texts: [Str]) -> Text { texts.map(text => "{text}\n").join("") }

const good_grab = `{"grab":"G1","edges":[1,2,3,4],"amounts":[1,1,2]}`

const good_answer =
  `{"line":1,"grab":"G1","status":"unmixed","ppm":{"fine":333333,"coarse":666667},`
    + `"residual":0.25,"unexplained":250000}`

test "a grab is answered while the input is still open" with scenarios {
  with_tool(() => {
    service = start_command("testdata/gap.txt")
    service.type_text(lines([good_grab]))
    expect becomes_true(5s, () => service.stdout() == lines([good_answer]))

    service.close_input()
    expect service.wait_for_exit(5s) == 0
  })
}

fn grab_line(name: Str, amounts: [Int]) -> Text {
  edges = List.filled_by(amounts.size + 1, at => at + 1)
  json.object().put("grab", name).ints("edges", edges).ints("amounts", amounts).finish() + "\n"
}

test "a broad grab that nothing explains has a small residual, but shows as unexplained"
    with scenarios {
  input = grab_line("broad", List.filled_by(51, bin => if bin == 0 { 1 } else { 2 }))
  stdout = lines([
    `{"line":1,"grab":"broad","status":"unmixed","ppm":{"silt":1000000},`
      + `"residual":0.1400211447894154,"unexplained":990099}`,
  ])
  with_tool(() => {
    expect run_command("testdata/one_of_51_bins.txt", input: input)
      == CommandResult { exit_code: 0, stdout }
  })
}

test "what's unexplained is in whole parts per million, and only in an unmixed answer"
    with scenarios {
  input = grab_line("G1", [1, 1, 2])
    + grab_line("G2", [1, 0, 3])
    + grab_line("G3", [1, 4, 1])
    + grab_line("G4", [1, 9999, 0])
    + grab_line("G5", [0, 1, 0])
  stdout = lines([
    `{"line":1,"grab":"G1","status":"unmixed","ppm":{"fine":333333,"coarse":666667},`
      + `"residual":0.25,"unexplained":250000}`,
    `{"line":2,"grab":"G2","status":"unmixed","ppm":{"fine":250000,"coarse":750000},`
      + `"residual":0,"unexplained":0}`,
    `{"line":3,"grab":"G3","status":"unmixed","ppm":{"fine":500000,"coarse":500000},`
      + `"residual":0.6666666666666666,"unexplained":666667}`,
    `{"line":4,"grab":"G4","status":"unmixed","ppm":{"fine":1000000,"coarse":0},`
      + `"residual":0.9999000000000001,"unexplained":999900}`,
    `{"line":5,"grab":"G5","status":"refused","reason":"no end member has grains of its sizes"}`,
  ])
  with_tool(() => {
    expect run_command("testdata/gap.txt", input: input) == CommandResult { exit_code: 1, stdout }
  })
}

// G1's fit is 0.9 and 0.3 in the first two bins, and G2's is 0.3 and 0.1.
test "a bin that has less in the grab than in the fit adds nothing to what's unexplained"
    with scenarios {
  input = grab_line("G1", [1, 0, 0]) + grab_line("G2", [0, 1, 0])
  stdout = lines([
    `{"line":1,"grab":"G1","status":"unmixed","ppm":{"mud":1000000},`
      + `"residual":0.31622776601683794,"unexplained":100000}`,
    `{"line":2,"grab":"G2","status":"unmixed","ppm":{"mud":1000000},`
      + `"residual":0.9486832980505139,"unexplained":900000}`,
  ])
  with_tool(() => {
    expect run_command("testdata/lone_mud.txt", input: input)
      == CommandResult { exit_code: 0, stdout }
  })
}

test "a refused grab is named, and the service goes on" with scenarios {
  input = lines([
    `{"grab":"G1","edges":[1,2,3.5,4],"amounts":[1,1,2]}`,
    " ",
    `{"grab":"G2","edges":[1,2,3,4]}`,
    "G3,1,1,2",
    `{"grab":"G\n4","edges":[1,2,3,4],"amounts":[0,0,9]}`,
  ])
  stdout = lines([
    `{"line":1,"grab":"G1","status":"refused",`
      + `"reason":"its bins don't match: edge 3 is 3.5, and the file's is 3"}`,
    `{"line":3,"grab":"G2","status":"refused","reason":"\"amounts\": is needed"}`,
    `{"line":4,"status":"refused","reason":"must be JSON, but has a syntax error at byte 0"}`,
    `{"line":5,"grab":"G\n4","status":"unmixed","ppm":{"fine":0,"coarse":1000000},`
      + `"residual":0,"unexplained":0}`,
  ])
  with_tool(() => {
    expect run_command("testdata/gap.txt", input: input) == CommandResult { exit_code: 1, stdout }
  })
}

test "a null is refused with no advice for programmers" with scenarios {
  input = lines([
    `{"grab":"G1","edges":null,"amounts":[1,0,1]}`,
    `{"grab":"G2","edges":[1,2,3,4],"amounts":null}`,
    `{"grab":"G3","edges":[1,2,3,4],"amounts":[1,null,1]}`,
  ])
  stdout = lines([
    `{"line":1,"grab":"G1","status":"refused","reason":"\"edges\": is null"}`,
    `{"line":2,"grab":"G2","status":"refused","reason":"\"amounts\": is null"}`,
    `{"line":3,"grab":"G3","status":"refused","reason":"\"amounts[1]\": is null"}`,
  ])
  with_tool(() => {
    expect run_command("testdata/gap.txt", input: input) == CommandResult { exit_code: 1, stdout }
  })
}

table Line | text: Str {
  empty    | ""
  blank    | " \t\r"
  fine     | `{"grab":"F","edges":[1,2,3,4],"amounts":[2,0,0]}`
  coarse   | `{"grab":"C","edges":[1,2,3,4],"amounts":[0,0,2]}`
  zeros    | `{"grab":"Z","edges":[1,2,3,4],"amounts":[0,0,0]}`
  comment  | "# G1"
}

const perfect_fit = `"residual":0,"unexplained":0`

// The answer's fields after its line number, or none if the line gets no answer.
table answer_fields(line: Line) -> Text? {
  :empty or :blank => none
  :fine            => `"grab":"F","status":"unmixed","ppm":{"fine":1000000,"coarse":0},` + perfect_fit
  :coarse          => `"grab":"C","status":"unmixed","ppm":{"fine":0,"coarse":1000000},` + perfect_fit
  :zeros           => `"grab":"Z","status":"refused","reason":"all of its amounts are zero"`
  :comment         => `"status":"refused","reason":"must be JSON, but has a syntax error at byte 0"`
}

// The claims on `serve` begin once the input has been split into lines. This covers the splitting.
test "each line that isn't blank is answered once, in order" (
  sent: List<Line>,
  is_windows: Bool,
  is_last_line_ended: Bool,
) with scenarios {
  ending = if is_windows { "\r\n" } else { "\n" }
  input = sent.map(line => line.text).join(ending) + if is_last_line_ended { ending } else { "" }
  var stdout = ""
  for at, line in sent {
    if answer_fields(line) is some(fields) { stdout.add("\{\"line\":{at + 1},{fields}}\n") }
  }

  exit_code: u8 = if sent.any(line => line is :zeros | :comment) { 1 } else { 0 }
  with_tool(() => {
    expect run_command("testdata/gap.txt", input: input) == CommandResult { exit_code, stdout }
  })
}

test "the service doesn't start with a bad end-member file" with scenarios {
  stderr = "unmix: testdata/bad/zeros.txt: line 2: amounts can't be negative, or all zero\n"
  with_tool(() => {
    expect run_command("testdata/bad/zeros.txt") == CommandResult { exit_code: 2, stderr }
  })
}

test "no grab is answered if the end members can't be told apart" with scenarios {
  shelf_grab = `{"grab":"NS-041","edges":[0.5,4,16,63,125,250,500],"amounts":[12,15,19,17,24,13]}`
  (file, member, input) = each(
    ("till", "till", lines([shelf_grab])),
    ("crossed", "d", grab_line("G1", [1, 1, 1, 1])),
    ("just_too_alike", "clay", grab_line("G1", [1, 0, 0])),
  )
  stderr = "unmix: testdata/bad/{file}.txt: {member} can't be told apart from the others\n"
  with_tool(() => {
    expect run_command("testdata/bad/{file}.txt", input: input)
      == CommandResult { exit_code: 2, stderr }
  })
}

test "end members that can just be told apart are used" with scenarios {
  input = grab_line("G1", [1, 0, 0])
  stdout = lines([
    `{"line":1,"grab":"G1","status":"unmixed","ppm":{"clay":1000000,"mud":0,"silt":0},`
      + perfect_fit
      + "}",
  ])
  with_tool(() => {
    expect run_command("testdata/just_apart.txt", input: input)
      == CommandResult { exit_code: 0, stdout }
  })
}

test "the service stops if nobody is reading its answers" with scenarios {
  with_tool(() => {
    service = start_command("testdata/gap.txt")
    service.close_output()
    service.type_text(lines([good_grab]))
    expect service.wait_for_exit(5s) == 3
  })
}
