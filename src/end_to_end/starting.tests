// Which end-member files the service starts with.
import server/scenarios { CommandResult }
import ../main { run }
import ./samples { grab_line, lines, ns_041, perfect_fit }

test "the service doesn't start with a bad end-member file" with scenarios {
  stderr = "unmix: testdata/bad/zeros.txt: line 2: amounts can't be negative, or all zero\n"
  expect run("testdata/bad/zeros.txt") == CommandResult { exit_code: 2, stderr }
}

test "a repeated name is reported before a copied curve or a bad header" with scenarios {
  stderr = "unmix: testdata/bad/copy_then_repeated.txt: line 4: the name is already in use\n"
  expect run("--table testdata/bad/copy_then_repeated.txt", "grab;1;2;3\n")
    == CommandResult { exit_code: 2, stderr }
}

test "no grab is answered if the end members can't be told apart" with scenarios {
  (file, member, input) = each(
    ("till", "till", lines([ns_041])),
    ("crossed", "d", grab_line("G1", [1, 1, 1, 1])),
    ("just_too_alike", "clay", grab_line("G1", [1, 0, 0])),
  )
  stderr = "unmix: testdata/bad/{file}.txt: {member} can't be told apart from the others\n"
  expect run("testdata/bad/{file}.txt", input) == CommandResult { exit_code: 2, stderr }
}

test "end members that can just be told apart are used" with scenarios {
  input = grab_line("G1", [1, 0, 0])
  stdout = lines([
    `{"line":1,"grab":"G1","status":"unmixed","ppm":{"clay":1000000,"mud":0,"silt":0},`
      + perfect_fit
      + "}",
  ])
  expect run("testdata/just_apart.txt", input) == CommandResult { exit_code: 0, stdout }
}
