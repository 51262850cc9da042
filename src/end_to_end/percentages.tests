// The option --percent.
import server/scenarios { CommandResult }
import ../main { run }
import ./samples { lines, ns_041 }

// Reading the option

test "nothing is printed unless --percent is given 0, 1 or 2" with scenarios {
  option = "--percent" + each("", "=", " 3", " -1", " 1.0", " 01", " +1", " one", " --table")
  args = each("{option} testdata/two.txt", "testdata/two.txt {option}", "missing.txt {option}")
  input = lines([`{"grab":"G1","edges":[2,16,63,500,2000],"amounts":[1,1,2,0]}`])
  ended = run(args, input)
  expect ended.exit_code == 2 and ended.stdout == "" and ended.stderr.contains("--percent")
}

test "the last --percent is read, and applies to joined tables with open-ended bins"
    with scenarios {
  input = lines([
    "grab,1,2,3,4,5,>5,pan",
    "A,1,1,1,0,,1e-999,7",
    "B,1,1,1,0,,2,0",
    "grab,1,2,3,4,5,>5,pan",
    "C,1,0,1,2,,,",
    "grab,1.0,2,3,4,5,>5,pan",
    "D,1,0,1,2,,2,",
  ])
  stdout = lines([
    "line,grab,>5,pan,status,clay_percent,silt_percent,sand_percent,residual,unexplained,reason",
    "2,A,1e-999,7,unmixed,33.4,33.3,33.3,0,0,",
    "3,B,2,0,refused,,,,,,its bins don't match: it has an amount under >5",
    "4,grab,>5,pan,refused,,,,,,it's another header",
    "5,C,,,unmixed,50.0,0.0,50.0,0.5,500000,",
    "6,grab,>5,pan,refused,,,,,,it's another header",
    "7,D,2,,refused,,,,,,it's under a different header (line 6)",
  ])
  expect run("--percent 2 --table --percent 1 testdata/three.txt", input)
    == CommandResult { exit_code: 1, stdout }
}

// In JSON

test "percentages take the place of parts per million, and a refusal has neither" with scenarios {
  input = lines([
    ns_041,
    `{"grab":"NS-042","edges":[0.5,4,16,62.5,125,250,500],"amounts":[12,15,19,17,24,13]}`,
    `{"grab":"NS-043","edges":[0.5,4,16,63,125,250,500],"amounts":[0,0,5,20,50,25]}`,
  ])
  stdout = lines([
    `{"line":1,"grab":"NS-041","status":"unmixed","percent":{"mud":21.5,"silt":28.5,"sand":50.0},`
      + `"residual":0.019800774687699793,"unexplained":25056}`,
    `{"line":2,"grab":"NS-042","status":"refused",`
      + `"reason":"its bins don't match: edge 4 is 62.5, and the file's is 63"}`,
    `{"line":3,"grab":"NS-043","status":"unmixed","percent":{"mud":0.0,"silt":0.0,"sand":100.0},`
      + `"residual":0,"unexplained":0}`,
  ])
  expect run("--percent 1 testdata/shelf.txt", input) == CommandResult { exit_code: 1, stdout }
}

test "a percentage has all of its decimals" with scenarios {
  input = lines([
    `{"grab":"G1","edges":[2,16,63,500,2000],"amounts":[1,1,1,0]}`,
    `{"grab":"G2","edges":[2,16,63,500,2000],"amounts":[1,1,0,2]}`,
    `{"grab":"G3","edges":[2,16,63,500,2000],"amounts":[7,7,19986,0]}`,
    `{"grab":"G4","edges":[2,16,63,500,2000],"amounts":[1,1,2,0]}`,
  ])
  stdout = lines([
    `{"line":1,"grab":"G1","status":"unmixed","percent":{"mud":66.67,"sand":33.33},`
      + `"residual":0,"unexplained":0}`,
    `{"line":2,"grab":"G2","status":"unmixed","percent":{"mud":100.00,"sand":0.00},`
      + `"residual":0.5,"unexplained":500000}`,
    `{"line":3,"grab":"G3","status":"unmixed","percent":{"mud":0.07,"sand":99.93},`
      + `"residual":7.666467083416871e-20,"unexplained":0}`,
    `{"line":4,"grab":"G4","status":"unmixed","percent":{"mud":50.00,"sand":50.00},`
      + `"residual":0,"unexplained":0}`,
  ])
  expect run("testdata/two.txt --percent 2", input) == CommandResult { exit_code: 0, stdout }
}

test "a percentage with no decimals has no point" with scenarios {
  input = lines([
    ns_041,
    `{"grab":"NS-044","edges":[0.5,4,16,63,125,250,500],"amounts":[50,35,15,0,0,0]}`,
  ])
  stdout = lines([
    `{"line":1,"grab":"NS-041","status":"unmixed","percent":{"mud":22,"silt":28,"sand":50},`
      + `"residual":0.019800774687699793,"unexplained":25056}`,
    `{"line":2,"grab":"NS-044","status":"unmixed","percent":{"mud":100,"silt":0,"sand":0},`
      + `"residual":0,"unexplained":0}`,
  ])
  expect run("--percent 0 testdata/shelf.txt", input) == CommandResult { exit_code: 0, stdout }
}

test "percentages sum to 100 where the nearest wouldn't, and a tie goes to the earlier"
    with scenarios {
  input = lines([
    `{"grab":"thirds","edges":[1,2,3,4,5],"amounts":[1,1,1,0]}`,
    `{"grab":"half","edges":[1,2,3,4,5],"amounts":[1,7,0,0]}`,
    `{"grab":"later half","edges":[1,2,3,4,5],"amounts":[0,7,1,0]}`,
    `{"grab":"over","edges":[1,2,3,4,5],"amounts":[207,306,487,0]}`,
  ])
  stdout = lines([
    `{"line":1,"grab":"thirds","status":"unmixed","percent":{"clay":34,"silt":33,"sand":33},`
      + `"residual":0,"unexplained":0}`,
    `{"line":2,"grab":"half","status":"unmixed","percent":{"clay":13,"silt":87,"sand":0},`
      + `"residual":0,"unexplained":0}`,
    `{"line":3,"grab":"later half","status":"unmixed","percent":{"clay":0,"silt":88,"sand":12},`
      + `"residual":0,"unexplained":0}`,
    `{"line":4,"grab":"over","status":"unmixed","percent":{"clay":21,"silt":30,"sand":49},`
      + `"residual":0,"unexplained":0}`,
  ])
  expect run("--percent 0 testdata/three.txt", input) == CommandResult { exit_code: 0, stdout }
}

// In a table

test "a table has a column of percentages for each end member" with scenarios {
  input = lines([
    "Sample,lat,lon,0.5,4,16,63,125,250,500,depth m",
    "NS-041,54.1200,3.0750,12,15,19,17,24,13,,41.0",
    "NS-042,54.1310,3.0810,40,31,22,6,1,,,58.5",
    "NS-043,54.1420,3.0870,0,0,5,20,50,25,,22.0",
  ])
  stdout = lines([
    "line,Sample,lat,lon,depth m,status,mud_percent,silt_percent,sand_percent,"
      + "residual,unexplained,reason",
    "2,NS-041,54.1200,3.0750,41.0,unmixed,21.53,28.47,50.00,0.019800774687699793,25056,",
    "3,NS-042,54.1310,3.0810,58.5,refused,,,,,,amount 6 isn't a number",
    "4,NS-043,54.1420,3.0870,22.0,unmixed,0.00,0.00,100.00,0,0,",
  ])
  expect run("--table --percent 2 testdata/shelf.txt", input)
    == CommandResult { exit_code: 1, stdout }
}

test "a table of percentages keeps its quoted cells" with scenarios {
  input = lines([
    "grab,2,16,63,500,2000,\"boat\rname\"\r",
    "G1,1,1,4,0,,Tern\r",
    "G2,1,1,9998,0,,Skua\r",
    "G3,3,3,2,2,,\"Tern, II\"\r",
  ])
  stdout = lines([
    "line,grab,\"boat\rname\",status,mud_percent,sand_percent,residual,unexplained,reason",
    "2,G1,Tern,unmixed,33.3,66.7,0,0,",
    "3,G2,Skua,unmixed,0.0,100.0,0,0,",
    `4,G3,"Tern, II",unmixed,75.0,25.0,0.2,200000,`,
  ])
  expect run("--percent 1 --table testdata/two.txt", input)
    == CommandResult { exit_code: 0, stdout }
}
