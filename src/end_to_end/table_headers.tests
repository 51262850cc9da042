// A table's first header, and those of any tables that are joined to it.
import server/scenarios { CommandResult, start_command }
import ../main { run, with_tool }
import ./samples { lines, ns_041_results, ns_042_results, shelf_results }

const no_rows_message = "unmix: the table has no rows, and its header's edges aren't the file's\n"

// A bad first header

test "nothing is printed for a bad header, and the end-member file's faults come first"
    with scenarios {
  input = each("", "\u{feff}") + lines(["grab;2;16;63;500;2000", "G1;1;1;2;0;"])
  (members, reason) = each(
    ("two", "can't use the table's header: it has 0 edges, and needs at least 2"),
    ("bad/till", "testdata/bad/till.txt: till can't be told apart from the others"),
  )
  expect run("--table testdata/{members}.txt", input)
    == CommandResult { exit_code: 2, stderr: "unmix: {reason}\n" }
}

test "a table whose lines end in a lone carriage return is refused" with scenarios {
  input = "grab,2,16,63,500,2000,boat\rG1,1,1,2,0,,Tern\rG2,1,1,4,0,,Skua\r"
  stderr = "unmix: can't use the table's header: "
    + "it has a lone carriage return, and lines have to end in LF or CRLF\n"
  expect run("--table testdata/two.txt", input) == CommandResult { exit_code: 2, stderr }
}

test "a header that's shorter than a byte order mark is refused at once" with scenarios {
  with_tool(() => {
    service = start_command("--table testdata/two.txt")
    service.type_text("a\n")
    expect service.wait_for_exit(5s) == 2
  })
}

// Joined tables

test "the rows under a different header are refused, up to the next header" with scenarios {
  input = lines([
    "Sample,0.5,4,16,63,125,250,500",
    "A,12,15,19,17,24,13,",
    "Sample,500,250,125,63,16,4,0.5",
    "B,13,24,17,19,15,12,",
    "C,13,24",
    "",
    "Sample,0.5,4,16,63,125,250,500,boat",
    "D,12,15,19,17,24,13,,Tern",
    "Sample,0.5,4,16,63,125,250,500",
    "E,40,31,22,6,1,0,",
  ])
  stdout = lines([
    "line,Sample,{shelf_results}",
    "2,A,{ns_041_results}",
    "3,Sample,refused,,,,,,it's another header",
    "4,B,refused,,,,,,it's under a different header (line 3)",
    "5,C,refused,,,,,,it's under a different header (line 3)",
    "7,Sample,refused,,,,,,it's another header",
    "8,D,refused,,,,,,it's under a different header (line 7)",
    "9,Sample,refused,,,,,,it's another header",
    "10,E,{ns_042_results}",
  ])
  expect run("--table testdata/shelf.txt", input) == CommandResult { exit_code: 1, stdout }
}

test "headers are compared by their cells' text, and a grab may have the first heading as its name"
    with scenarios {
  input = lines([
    "\u{feff}Sample,lat,lon,0.5,4,16,63,125,250,500\r",
    "Sample,54.1,3.0,12,15,19,17,24,13,\r",
    "\u{feff}Sample,\"lat\",lon,\"0.5\",4,16,63,125,250,500",
    "B,54.2,3.1,40,31,22,6,1,0,",
    "\u{feff}Sample,lon,lat,0.5,4,16,63,125,250,500\r",
    "C,3.2,54.3,12,15,19,17,24,13,\r",
  ])
  stdout = lines([
    "\u{feff}line,Sample,lat,lon,{shelf_results}",
    "2,Sample,54.1,3.0,{ns_041_results}",
    "3,\u{feff}Sample,lat,lon,refused,,,,,,it's another header",
    "4,B,54.2,3.1,{ns_042_results}",
    "5,\u{feff}Sample,lon,lat,refused,,,,,,it's another header",
    "6,C,3.2,54.3,refused,,,,,,it's under a different header (line 5)",
  ])
  expect run("--table testdata/shelf.txt", input) == CommandResult { exit_code: 1, stdout }
}

test "another header is recognized even if the first heading is empty" with scenarios {
  input = lines([
    `"",0.5,4,16,63,125,250,500`,
    ",12,15,19,17,24,13,",
    "B,12,15,19,17,24,13,",
    ",0.5,4,16,62.5,125,250,500",
    "C,12,15,19,17,24,13,",
  ])
  stdout = lines([
    "line,,{shelf_results}",
    "2,,refused,,,,,,its name is blank",
    "3,B,{ns_041_results}",
    "4,,refused,,,,,,it's another header",
    "5,C,refused,,,,,,it's under a different header (line 4)",
  ])
  expect run("--table testdata/shelf.txt", input) == CommandResult { exit_code: 1, stdout }
}

test "a byte order mark after a blank export is part of the first heading" with scenarios {
  input = lines([
    "\u{feff}\r",
    "\u{feff}grab,1,2,3,4,5,boat",
    "A,1,0,1,0,,Tern",
    "\u{feff}grab,1,2,3,4,5,\"boat",
    "B,1,0,1,0,,Tern",
    "\u{feff}grab,1,2,3,4,5,boat",
    "C,0,1,0,0,,Skua",
  ])
  stdout = lines([
    "\u{feff}line,\u{feff}grab,boat,status,clay_ppm,silt_ppm,sand_ppm,residual,unexplained,reason",
    "3,A,Tern,unmixed,500000,0,500000,0,0,",
    "4,\u{feff}grab,,refused,,,,,,it's another header",
    "5,B,Tern,refused,,,,,,it's under a different header (line 4)",
    "6,\u{feff}grab,boat,refused,,,,,,it's another header",
    "7,C,Skua,unmixed,0,1000000,0,0,0,",
  ])
  expect run("--table testdata/three.txt", input) == CommandResult { exit_code: 1, stdout }
}

// Tables with no rows

test "a blank table gets nothing" with scenarios {
  input = each("", "\u{feff}") + each("", "\n , ,\r\n")
  expect run("--table testdata/two.txt", input) == CommandResult { exit_code: 0 }
}

test "a table with no rows gets just a header" with scenarios {
  stdout = "line,grab,status,mud_ppm,sand_ppm,residual,unexplained,reason\n"
  expect run("--table testdata/two.txt", "\ngrab,2,16,63,500,2000\n,,,,,\n")
    == CommandResult { exit_code: 0, stdout }
}

test "with no rows, a header's edges still only have to be the same numbers as the file's"
    with scenarios {
  stdout = "line,grab,status,löss_ppm,gravel_ppm,residual,unexplained,reason\n"
  expect run("--table testdata/windows_phi.txt", "grab,4.0,-0,-15e-1\n")
    == CommandResult { exit_code: 0, stdout }
}

test "a lone row is taken as a header, but doesn't pass for a success" with scenarios {
  stdout = lines(["line,NS-041,,{shelf_results}"])
  expect run("--table testdata/shelf.txt", "NS-041,12,15,19,17,24,13,\n\n")
    == CommandResult { exit_code: 1, stdout, stderr: no_rows_message }
}

test "another header doesn't count as a row" with scenarios {
  input = "NS-041,12,15,19,17,24,13,\n".repeat(2)
  stdout = lines(["line,NS-041,,{shelf_results}", "2,NS-041,,refused,,,,,,it's another header"])
  expect run("--table testdata/shelf.txt", input)
    == CommandResult { exit_code: 1, stdout, stderr: no_rows_message }
}

test "with no rows, it's the first header's edges that have to be the file's" with scenarios {
  stdout = lines([
    "line,grab,status,clay_ppm,silt_ppm,sand_ppm,residual,unexplained,reason",
    "2,grab,refused,,,,,,it's another header",
  ])
  expect run("--table testdata/three.txt", "grab,1,2,3,4,6\ngrab,1,2,3,4,5\n")
    == CommandResult { exit_code: 1, stdout, stderr: no_rows_message }
}
