import ./helpers { boat_header, with_bad_bytes }

test "a bin's amount is under its first edge" {
  expect grab_in(boat_header(), " G1,3,9,5," + each("", "  ", `""`, `" "`) + ",Tern")
    == Grab { name: " G1", edges: [1.0, 2.0, 4.0], amounts: [3.0, 5.0] }
}

test "a number under the last edge is one more amount" {
  expect grab_in(boat_header(), "G1,3,,5,0,Tern").amounts == [3.0, 5.0, 0.0]
}

// Each line also has as many of the later faults as it can.
test "a row is refused for the first of its faults" {
  (line, reason) = each(
    (` ,x,"a"b,?`, "it isn't UTF-8"),
    (` ,x,"a"b,"c`, "cell 3 has a broken quote"),
    (`G1,3,,5,,Tern,"`, "cell 7 has a broken quote"),
    (" ,x,,x,x,Tern,", "it has 7 cells, and the header has 6"),
    ("G1", "it has 1 cell, and the header has 6"),
    (" ,x,,x,x,Tern", "its name is blank"),
    ("\u{a0},3,,5,,Tern", "its name is blank"),
    ("G1,x,,x,x,Tern", "amount 1 isn't a number"),
    ("G1,-1,,,x,Tern", "amount 2 isn't a number"),
    ("G1,-1,,5,\t,Tern", "amount 3 isn't a number"),
  )
  expect grab_in(boat_header(), with_bad_bytes(line)) fails BadLine { reason: reason }
}
