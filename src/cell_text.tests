test "numbers are written as in the end-member file, with any spaces around them" {
  (cell, number) = each(
    (".5", 0.5),
    ("3.", 3.0),
    ("007", 7.0),
    ("  1E-05 ", 0.00001),
    ("+.5e+1", 5.0),
    ("-2", -2.0),
    ("1e-999", 0.0),
  )
  expect number_in(cell) == number
}

test "what the end-member file wouldn't take isn't a number" {
  cell = each("", " ", ".", "-", "1e", "1 2", "1,5", "1_0", "0x1", "inf", "NaN", "1e999", "\t1")
  expect number_in(cell) is none
}
