import system { FakeDisk }

// The library reads the real testdata/, so this disk can be empty.
with Fs, Disk, FileInfo, FileControl = FakeDisk.new()

test "a damaged line gets one line of JSON, and never troubles the solver" (
  position: u8,
  byte: u8?,
) {
  var line = copy `{"grab":"G1","edges":[1,2,3,4],"amounts":[0.5,1e2,20]}`.bytes
  at = Int(position) % line.size
  if byte is some(replacement) { line[at] = replacement } else { line.truncate(at) }

  given = answer_line(Unmixer.open("testdata/gap.txt"), 7, line)
  expect given.line == 7 and given.status is not :failed

  written = json.encode(given)
  expect not written.contains("\n") and json.try_decode<Answer>(written) == given
}
