import ./helpers { boat_header, with_bad_bytes }
import ./table_answers { copied_cells }

test "the headings that are numbers are the edges, apart from the first" {
  line = `7,4.0,note, 2 ,".5",note,-1E0,4 um,NaN,1e999,4`
  header = Header.read(line)
  expect header.edges == [4.0, 2.0, 0.5, -1.0, 4.0]
  expect copied_cells(header, line) == ["7", "note", "note", "4 um", "NaN", "1e999"]
}

test "a header has to be UTF-8, with no broken cell and at least two edges" {
  (line, reason) = each(
    (`?,"a`, "it isn't UTF-8"),
    (`grab,1,2,"a`, "cell 4 has a broken quote"),
    ("grab,1,2,\"a\"\r", "cell 4 has a broken quote"),
    ("1,2", "it has 1 edge, and needs at least 2"),
    ("grab;1;2", "it has 0 edges, and needs at least 2"),
  )
  expect Header.read(with_bad_bytes(line)) fails BadLine { reason: reason }
}

test "a header can't have a carriage return outside quotes, with anything else after it" {
  line = each(
    "grab,1,2,boat\rG1,1,,Tern\r",
    "\rgrab,1,2",
    "grab,1,2\rG1,1,",
    "grab,1,2,\r,",
    "grab,1,2,boat\r\r \r",
    "grab,1,2,5\" core\rG1,1,,6\"",
    "grab,1,2,\"a\rb\",c\rd",
    "grab,1,2,\"boat\"\r\"G1\",1,,\"Tern\"",
    "grab,1,2,boat\rG1,1,,?",
  )
  expect Header.read(with_bad_bytes(line)) fails BadLine {
    reason: "it has a lone carriage return, and lines have to end in LF or CRLF",
  }
}

test "a carriage return in quotes, or at the header's end, is part of its cell" {
  (cell, heading) = each(
    ("\"a\rb\"", "a\rb"),
    ("\"a\"\"\r,b\"", "a\"\r,b"),
    ("boat\r", "boat\r"),
    ("\r\r\r", "\r\r\r"),
  )
  line = "grab,1,2,{cell}"
  expect copied_cells(Header.read(line), line) == ["grab", heading]
}

test "a line that starts with the first heading is a header, unless it has the shape of a row" {
  (line, kind) = each(
    (`"grab","1",note,2,4,"boat"`, LineKind.same_header),
    ("grab,1.0,note,2,4,boat", :different_header),
    ("grab,1,note,2,4,boat,", :different_header),
    (`grab,1,note,2,4,boat,"`, :different_header),
    ("grab,1,note,2,4,b?t", :different_header),
    ("grab", :different_header),
    ("grab,3,,5,\t,Tern", :different_header),
    (`grab,3,,5,,"Tern`, :different_header),
    (`grab,3,?,5," ",Tern`, :row),
    (" grab,1,note,2,4,boat", :row),
    ("Grab,1,note,2,4,boat", :row),
    (`"grab,1,note,2,4,boat`, :row),
  )
  expect boat_header().kind_of(with_bad_bytes(each("", byte_order_mark) + line)) == kind
}

test "a header is recognized again if it keeps a byte order mark, as after a blank export" {
  line = byte_order_mark + each("grab", `"grab, id"`) + ",1,2"
  expect Header.read(line).kind_of(line) is :same_header
}
