import ./helpers { boat_header, with_bad_bytes }

test "the answers' header has the copied columns, and one for each end member" {
  expect headings(["grab", "status"], ["fine", "coarse"], none).join("|")
    == "line|grab|status|status|fine_ppm|coarse_ppm|residual|unexplained|reason"
}

test "a row's cells are copied by position, whatever is wrong with it" {
  header = boat_header()
  expect copied_cells(header, `"G,1",3, soft ,5,,5" core`) == ["G,1", " soft ", `5" core`]
  expect copied_cells(header, "G1,3,soft,grey,5,,Tern") == ["G1", "soft", ""]
  expect copied_cells(header, "G1") == ["G1", "", ""]
  expect copied_cells(header, `G1,3,"soft"!,5,,Tern`) == ["G1", "", ""]
  expect copied_cells(header, with_bad_bytes(`G?,?,"a?",5,,"?`)) == ["G\u{fffd}", "a\u{fffd}", ""]
}
