// The rows of a table, under a single header.
import server/scenarios { CommandResult, becomes_true, start_command }
import ../main { run, with_tool }
import ./samples { lines, ns_041_results, shelf_results }

const two_header = "line,grab,boat,status,mud_ppm,sand_ppm,residual,unexplained,reason"

// Reading and writing cells

test "a table is answered with a table, which keeps its other columns" with scenarios {
  input = lines([
    "Sample,lat,lon,0.5,4,16,63,125,250,500,depth m",
    "NS-041,54.1200,3.0750,12,15,19,17,24,13,,41.0",
    "NS-042,54.1310,3.0810,40,31,22,6,1,0,,58.5",
    "NS-043,54.1420,3.0870,0,0,2,10,28,60,,22.0",
  ])
  stdout = lines([
    "line,Sample,lat,lon,depth m,status,mud_ppm,silt_ppm,sand_ppm,residual,unexplained,reason",
    "2,NS-041,54.1200,3.0750,41.0,unmixed,215297,284682,500021,0.019800774687699793,25056,",
    "3,NS-042,54.1310,3.0810,58.5,unmixed,765288,210439,24273,0.019210328911711618,20443,",
    "4,NS-043,54.1420,3.0870,22.0,unmixed,0,0,1000000,0.4199362795392171,380986,",
  ])
  expect run("--table testdata/shelf.txt", input) == CommandResult { exit_code: 0, stdout }
}

test "a spreadsheet's table keeps its byte order mark, and the text of its cells" with scenarios {
  sent: List<Str> = [
    "\u{feff},,",
    `2026,4.0,status, 2 ,"0",-1E0,"notes, ""field""",status`,
    `"Sørlandet, 3",.5, kept , 25E-2 ,"+0.25", ,"said ""shelly""",`,
    "",
    ", ,,,,,,",
    `007,0,"new",1,3.,,5" core,63`,
  ]
  stdout = "\u{feff}" + lines([
    `line,2026,status,"notes, ""field""",status,status,"fine,grey_ppm",coarse_ppm,`
      + "residual,unexplained,reason",
    `3,"Sørlandet, 3", kept ,"said ""shelly""",,unmixed,500000,500000,0,0,`,
    `6,007,new,"5"" core",63,unmixed,0,1000000,0.3535533905932738,250000,`,
  ])
  expect run("--table testdata/comma_phi.txt", sent.join("\r\n"))
    == CommandResult { exit_code: 0, stdout }
}

test "a carriage return at the header's end, or anywhere in a row, is copied" with scenarios {
  input = "grab,2,16,63,500,2000,boat\r\r\nG1,1,1,2,0,,Te\rrn\r\n"
  stdout = lines([
    "line,grab,\"boat\r\",status,mud_ppm,sand_ppm,residual,unexplained,reason",
    "2,G1,\"Te\rrn\",unmixed,500000,500000,0,0,",
  ])
  expect run("--table testdata/two.txt", input) == CommandResult { exit_code: 0, stdout }
}

test "a header and a row are each answered while the input is still open" with scenarios {
  with_tool(() => {
    service = start_command("--table testdata/two.txt")
    service.type_text("grab,2,16,63,500,2000,boat\n")
    expect becomes_true(5s, () => service.stdout() == lines([two_header]))

    service.type_text("G1,1,1,2,0,,Tern\n")
    answered = lines([two_header, "2,G1,Tern,unmixed,500000,500000,0,0,"])
    expect becomes_true(5s, () => service.stdout() == answered)

    service.close_output()
    service.type_text("G2,1,1,2,0,,Tern\n")
    expect service.wait_for_exit(5s) == 3
  })
}

// Refusals

test "a row that can't be read is refused, and doesn't affect the next" with scenarios {
  input = lines([
    "grab,note,2,16,63,500,2000,boat",
    `G1,"no end,1,1,2,0,,Tern`,
    "G2,ok,1,1,2,0,,Tern",
    `G3,ok,1,1,2,0,,"Tern" II`,
    "G4,soft, grey,1,1,2,0,,Tern",
    "G5,ok,1,1,2,0",
    "G6",
    " ,ok,x,1,2,0,,Tern",
    `"G8,ok,1,1,2,0,,Tern`,
  ])
  stdout = lines([
    "line,grab,note,boat,status,mud_ppm,sand_ppm,residual,unexplained,reason",
    "2,G1,,,refused,,,,,cell 2 has a broken quote",
    "3,G2,ok,Tern,unmixed,500000,500000,0,0,",
    "4,G3,ok,,refused,,,,,cell 8 has a broken quote",
    `5,G4,soft,,refused,,,,,"it has 9 cells, and the header has 8"`,
    `6,G5,ok,,refused,,,,,"it has 6 cells, and the header has 8"`,
    `7,G6,,,refused,,,,,"it has 1 cell, and the header has 8"`,
    "8, ,ok,Tern,refused,,,,,its name is blank",
    "9,,,,refused,,,,,cell 1 has a broken quote",
  ])
  expect run("--table testdata/two.txt", input) == CommandResult { exit_code: 1, stdout }
}

test "a row's amounts have to be numbers, and then a distribution" with scenarios {
  input = lines([
    "grab,2,16,63,500,2000,boat",
    "G1,1,,2,0,,Tern",
    "G2,-1,1,n/a,NaN,,Tern",
    `G3,"1,5",1,2,0,,Tern`,
    "G4,1,1,1e999,0,,Tern",
    "G5,1,-1,2,0,,Tern",
    "G6,0,0,0,0,,Tern",
    "G7,0,0,0,5,,Tern",
    "G8,1,1,2,0,0,Tern",
    "G9,1,1,2,0,-,Tern",
    "G10,1,1,2,4,,Tern",
  ])
  stdout = lines([
    two_header,
    "2,G1,Tern,refused,,,,,amount 2 isn't a number",
    "3,G2,Tern,refused,,,,,amount 3 isn't a number",
    "4,G3,Tern,refused,,,,,amount 1 isn't a number",
    "5,G4,Tern,refused,,,,,amount 3 isn't a number",
    "6,G5,Tern,refused,,,,,amount 2 is negative",
    "7,G6,Tern,refused,,,,,all of its amounts are zero",
    "8,G7,Tern,refused,,,,,no end member has grains of its sizes",
    `9,G8,Tern,refused,,,,,"its bins don't match: it has 5 amounts, and needs 4"`,
    "10,G9,Tern,refused,,,,,amount 5 isn't a number",
    "11,G10,Tern,unmixed,500000,500000,0.5,500000,",
  ])
  expect run("--table testdata/two.txt", input) == CommandResult { exit_code: 1, stdout }
}

test "a header with the wrong edges gets each row refused by name" with scenarios {
  input = lines([
    "grab,2,16,62.5,500,2000,boat",
    "G1,1,1,2,0,,Tern",
    "G2,1,1,?,0,,Tern",
    "G3,1,-1,2,0,,Skua",
  ])
  stdout = lines([
    two_header,
    `2,G1,Tern,refused,,,,,"its bins don't match: edge 3 is 62.5, and the file's is 63"`,
    "3,G2,Tern,refused,,,,,amount 3 isn't a number",
    `4,G3,Skua,refused,,,,,"its bins don't match: edge 3 is 62.5, and the file's is 63"`,
  ])
  expect run("--table testdata/two.txt", input) == CommandResult { exit_code: 1, stdout }
}

test "a row with grains under an open-ended heading is refused" with scenarios {
  input = lines([
    "Sample,<0.5,0.5,4,16,63,125,250,500,>500",
    "A,0,1.2,1.5,1.9,1.7,2.4,1.3,,90",
    "B,0.00,12,15,19,17,24,13,,",
    "C,0.4,12,15,19,17,24,13,,2",
    "D, ,12,15,19,17,24,13,,n/a",
    "E,1,12,?,19,17,24,13,,0",
    "F,0,12,-1,19,17,24,13,,-3",
    "G,0,12,-1,19,17,24,13,,-0",
  ])
  stdout = lines([
    "line,Sample,<0.5,>500,{shelf_results}",
    "2,A,0,90,refused,,,,,,its bins don't match: it has an amount under >500",
    "3,B,0.00,,{ns_041_results}",
    "4,C,0.4,2,refused,,,,,,its bins don't match: it has an amount under <0.5",
    "5,D, ,n/a,refused,,,,,,its bins don't match: it has an amount under >500",
    "6,E,1,0,refused,,,,,,amount 2 isn't a number",
    "7,F,0,-3,refused,,,,,,its bins don't match: it has an amount under >500",
    "8,G,0,-0,refused,,,,,,amount 2 is negative",
  ])
  expect run("--table testdata/shelf.txt", input) == CommandResult { exit_code: 1, stdout }
}

test "an open-ended heading isn't the first, has a digit and begins with its sign" with scenarios {
  input = lines([
    `>1 grab,<note>,mud <63,0.5,4,16,63,125,250,500, ≥ 500 µm ,"≤0,5"`,
    "A,shelly,46,12,15,19,17,24,13,,0,0",
    "B,soft,46,12,15,19,17,24,13,,1e-3,0",
    "C,,46,12,15,19,17,24,13,,,7",
  ])
  stdout = lines([
    `line,>1 grab,<note>,mud <63, ≥ 500 µm ,"≤0,5",` + shelf_results,
    "2,A,shelly,46,0,0,{ns_041_results}",
    "3,B,soft,46,1e-3,0,refused,,,,,,its bins don't match: it has an amount under ≥ 500 µm",
    `4,C,,46,,7,refused,,,,,,"its bins don't match: it has an amount under ≤0,5"`,
  ])
  expect run("--table testdata/shelf.txt", input) == CommandResult { exit_code: 1, stdout }
}
