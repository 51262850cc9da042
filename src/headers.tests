// Replaces each ? with a byte that begins a character, and leaves that unfinished.
fn with_bad_bytes(text: Str) -> List<u8> {
  text.bytes.map(byte => if byte == '?' { 0xe2 } else { byte })
}

fn boat_header() -> Header { Header.read("grab,1,note,2,4,boat") }

test "the headings that are numbers are the edges, apart from the first" {
  line = `7,4.0,note, 2 ,".5",note,-1E0,4 um,NaN,1e999,4`
  header = Header.read(line)
  expect header.edges == [4.0, 2.0, 0.5, -1.0, 4.0]
  expect header.copied_cells(line) == ["7", "note", "note", "4 um", "NaN", "1e999"]
}

test "a header has to be UTF-8, with no broken cell and at least two edges" {
  (line, reason) = each(
    (`?,"a`, "it isn't UTF-8"),
    (`grab,1,2,"a`, "cell 4 has a broken quote"),
    ("grab,1,2,\"a\"\r", "cell 4 has a broken quote"),
    ("1,2", "it has 1 edge, and needs at least 2"),
    ("grab;1;2", "it has 0 edges, and needs at least 2"),
  )
  expect Header.read(with_bad_bytes(line)) fails BadLine { reason: reason }
}

test "a header can't have a carriage return outside quotes, with anything else after it" {
  line = each(
    "grab,1,2,boat\rG1,1,,Tern\r",
    "\rgrab,1,2",
    "grab,1,2\rG1,1,",
    "grab,1,2,\r,",
    "grab,1,2,boat\r\r \r",
    "grab,1,2,5\" core\rG1,1,,6\"",
    "grab,1,2,\"a\rb\",c\rd",
    "grab,1,2,\"boat\"\r\"G1\",1,,\"Tern\"",
    "grab,1,2,boat\rG1,1,,?",
  )
  expect Header.read(with_bad_bytes(line)) fails BadLine {
    reason: "it has a lone carriage return, and lines have to end in LF or CRLF",
  }
}

test "a carriage return in quotes, or at the header's end, is part of its cell" {
  (cell, heading) = each(
    ("\"a\rb\"", "a\rb"),
    ("\"a\"\"\r,b\"", "a\"\r,b"),
    ("boat\r", "boat\r"),
    ("\r\r\r", "\r\r\r"),
  )
  line = "grab,1,2,{cell}"
  expect Header.read(line).copied_cells(line) == ["grab", heading]
}

test "a bin's amount is under its first edge" {
  expect boat_header().grab_in(" G1,3,9,5," + each("", "  ", `""`, `" "`) + ",Tern")
    == Grab { name: " G1", edges: [1.0, 2.0, 4.0], amounts: [3.0, 5.0] }
}

test "a number under the last edge is one more amount" {
  expect boat_header().grab_in("G1,3,,5,0,Tern").amounts == [3.0, 5.0, 0.0]
}

test "numbers are written as in the end-member file, with any spaces around them" {
  (cell, number) = each(
    (".5", 0.5),
    ("3.", 3.0),
    ("007", 7.0),
    ("  1E-05 ", 0.00001),
    ("+.5e+1", 5.0),
    ("-2", -2.0),
    ("1e-999", 0.0),
  )
  expect number_in(cell) == number
}

test "what the end-member file wouldn't take isn't a number" {
  cell = each("", " ", ".", "-", "1e", "1 2", "1,5", "1_0", "0x1", "inf", "NaN", "1e999", "\t1")
  expect number_in(cell) is none
}

// Each line also has as many of the later faults as it can.
test "a row is refused for the first of its faults" {
  (line, reason) = each(
    (` ,x,"a"b,?`, "it isn't UTF-8"),
    (` ,x,"a"b,"c`, "cell 3 has a broken quote"),
    (`G1,3,,5,,Tern,"`, "cell 7 has a broken quote"),
    (" ,x,,x,x,Tern,", "it has 7 cells, and the header has 6"),
    ("G1", "it has 1 cell, and the header has 6"),
    (" ,x,,x,x,Tern", "its name is blank"),
    ("\u{a0},3,,5,,Tern", "its name is blank"),
    ("G1,x,,x,x,Tern", "amount 1 isn't a number"),
    ("G1,-1,,,x,Tern", "amount 2 isn't a number"),
    ("G1,-1,,5,\t,Tern", "amount 3 isn't a number"),
  )
  expect boat_header().grab_in(with_bad_bytes(line)) fails BadLine { reason: reason }
}

test "a row's cells are copied by position, whatever is wrong with it" {
  header = boat_header()
  expect header.copied_cells(`"G,1",3, soft ,5,,5" core`) == ["G,1", " soft ", `5" core`]
  expect header.copied_cells("G1,3,soft,grey,5,,Tern") == ["G1", "soft", ""]
  expect header.copied_cells("G1") == ["G1", "", ""]
  expect header.copied_cells(`G1,3,"soft"!,5,,Tern`) == ["G1", "", ""]
  expect header.copied_cells(with_bad_bytes(`G?,?,"a?",5,,"?`)) == ["G\u{fffd}", "a\u{fffd}", ""]
}

test "a line that starts with the first heading is a header, unless it has the shape of a row" {
  (line, kind) = each(
    (`"grab","1",note,2,4,"boat"`, LineKind.same_header),
    ("grab,1.0,note,2,4,boat", :different_header),
    ("grab,1,note,2,4,boat,", :different_header),
    (`grab,1,note,2,4,boat,"`, :different_header),
    ("grab,1,note,2,4,b?t", :different_header),
    ("grab", :different_header),
    ("grab,3,,5,\t,Tern", :different_header),
    (`grab,3,,5,,"Tern`, :different_header),
    (`grab,3,?,5," ",Tern`, :row),
    (" grab,1,note,2,4,boat", :row),
    ("Grab,1,note,2,4,boat", :row),
    (`"grab,1,note,2,4,boat`, :row),
  )
  expect boat_header().kind_of(with_bad_bytes(each("", byte_order_mark) + line)) == kind
}

test "a header is recognized again if it keeps a byte order mark, as after a blank export" {
  line = byte_order_mark + each("grab", `"grab, id"`) + ",1,2"
  expect Header.read(line).kind_of(line) is :same_header
}
