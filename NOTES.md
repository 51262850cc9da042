# Notes
## Open questions
- **Should a header be recognized if it only differs from the first by a stray byte order mark?** A
  mark that isn't at the very start of the input is part of the first heading, as it is after a
  blank export. Later headers are then only recognized if they have a mark too. Nor is a header
  that's after two marks. The rows below one that isn't recognized are read by the first's edges.

## Rules that must always hold
1. A grab's proportions are whole parts per million, are never negative, and sum to exactly one
   million. As percentages, they're never negative, and sum to exactly 100, even where one is then
   not the nearest. So three equal parts are 34, 33 and 33.
2. They're the solver's answer, rounded by largest remainder. Percentages are those parts per
   million, rounded by largest remainder again.
3. The solver's answer is the nonnegative mix of end members that's closest to the grab.
4. A grab whose bins aren't the end-member file's is refused by name, and never resampled.
5. A residual is never below zero.
6. A crash of the library doesn't stop the service, and no grab goes unanswered.
7. After a crash, the same grab gets the same proportions and the same `unexplained`.
8. Every unmixed answer has an `unexplained` from 0 to 1,000,000. Apart from rounding, it's at least
   the part of the grab in bins that no end member reaches.
9. No grab is ever unmixed into end members that can't be told apart.
10. A grab that can be read gets the same status, proportions, residual and `unexplained` from a
    table as from JSON, also after a crash.
11. Each row of a table that isn't blank gets exactly one answer row, in order, as wide as the
    answers' header. So does each later header. A bad row never affects another, unless it's taken
    for a header.
12. Copied cells read back unchanged, apart from bad bytes.
13. A valid `--percent` changes no grab's status, reason, residual or `unexplained`, nor the exit
    code.
14. No row is unmixed if it has grains under an open-ended heading, or if the last recognized header
    before it differs from the first.
15. While the library neither crashes nor hangs, a grab is never failed for how little it overlaps
    the end members.

## Other rules
- The fit isn't held to a sum of one. Its weights are scaled to proportions afterward, and the
  residual and `unexplained` are those of the fit before that.
- Bins match when every edge is the same number, with no tolerance and in the same order. So 4 and
  4.0 match, but 62.5 and 63 don't.
- A grab is also refused if its name is blank, an amount is negative, all its amounts are zero, or
  no end member has grains in any of its bins. An overlap too small for a float, below about
  1e-308, may count as none.
- A grab that overlaps the end members at all is unmixed, however much of it is unexplained, and
  counts as unmixed in the exit code.
- `unexplained` is a JSON answer's last field. An exact half of a part per million may round either
  way.
- The D of `--percent` is just `0`, `1` or `2`, so `01`, `+1` and `1.0` are refused. A bad one is
  reported before the end-member file is read. If `--percent` is repeated, only the last is read.
- Answers have no field for what the fit has and the grab lacks.
- A line of JSON that can't be read is refused by its line number, and by its name if that could be
  read. NaN, Infinity, a comment, a last comma or text that isn't UTF-8 gets a line refused, in any
  field, but doesn't hide its name. A line that's cut short has no name, and a name has to be a
  string.
- A null in place of a grab's name, edges or amounts, or among them, is refused with only its place,
  as in `"edges": is null`. Nor does the reason for a NaN or an Infinity say what to send instead.
- A grab that repeats `grab`, `edges` or `amounts` is refused, by its last name.
- Blank lines get no answer, but count in line numbers. A grab's other JSON fields are ignored, and
  grabs may share a name.
- A table's lines end in LF or CRLF, or at the input's end. In a row, any other CR is part of its
  cell.
- A header is bad if it has a CR outside a quoted cell, unless only CRs follow it on that line.
  Those are part of its last cell, so they break one that's quoted.
- A cell that begins with a quote has to end with one, and double any inside, or it's broken. In
  other cells a quote is plain text, even after a space.
- A table's line is blank if it has only commas and ASCII white space: spaces, tabs, CRs and form
  feeds. It gets no answer, but counts in line numbers. The first other line is the header. Blank
  input prints nothing, and exits with 0.
- Headings may repeat, and edges needn't be next to each other. The first heading is never an edge.
- A table's numbers are written as in the end-member file, and may be quoted. Only spaces are
  ignored around them, and not tabs. One that's too large for a float isn't a number.
- Anything but spaces under the last edge, even 0, counts as one more amount.
- A first header that has such a CR, isn't UTF-8, has a broken cell or has fewer than two edges
  prints nothing, and exits with 2. The first of those is reported, and the end-member file's faults
  come before them. Wrong edges only get each row refused.
- A table that has only headers counts as having no rows. A row under a different header counts.
- A later line that starts with the first heading, and has a broken cell, is a different header.
  Headers are compared byte for byte once they're unquoted, so `4` and `4.0` differ.
- A line is refused for the first of these: it's another header, it's under a different header, it
  isn't UTF-8, a cell has a broken quote, it isn't as wide as the header, its name is blank, an
  amount isn't a number, it has an amount under an open-ended heading, or what JSON would refuse it
  for.
- An open-ended heading's digit is one of 0 to 9. The reason names the first such heading that has
  an amount, without the spaces around it. A number that's too small for a float, such as 1e-999, is
  zero there, as it is under an edge.
- A refused or failed row has its copied cells by position, with U+FFFD for bad bytes. A broken
  cell, those after it and those that the row lacks are empty.
- A copied cell that a spreadsheet would run as a formula, such as one that begins with `=`, isn't
  marked.
- An answer's cell is quoted just when it holds a comma, a quote or a CR, and its line ends in LF. A
  byte order mark that begins a table is in no cell, and is written before the answers' header.
- An end member's name is UTF-8, has no `#`, isn't `edges`, and is unique in its file.
- A file's other faults are reported before end members that can't be told apart. If several are
  that close, only one is named. Within float rounding of 1%, a file may be accepted or refused. A
  lone end member is never too alike.
- After a crash or an invalid answer, the grab is tried once more, and then answered as failed.
- A crash of the library while the service is starting isn't retried. The exit code is 2 during the
  first read of the file, and 101 during the load that follows it. It's also 101 if the end members
  change between the two.
- A fit that takes over a minute, counting any rebuild, is answered as failed.
- A hung library isn't restarted, so each grab waits a minute and fails. To end that, kill its
  process, whose path has `stet-loader`. Killing the process between it and the service, which has
  the service's name, ends the service.
- If standard input is a file, what's added to it after the start isn't read. Pipe in `tail -f` to
  follow one.
- A change to the end-member file takes effect only when the service is restarted. Changing its
  comments or spacing doesn't stop a rebuild.
- After a crash, a changed or missing end-member file fails each grab until it's put back or the
  service is restarted. So does moving the real file or its folder, or replacing either by a link.
- The end-member file needs no last newline, so one that was cut short inside its last number is
  accepted.
- The end-member file can't be a pipe or a socket, since it's read again after a crash.
- The end-member file's path, as it's given, has to be UTF-8.
- Links to the end-member file are followed once, at the start. A rebuild reads the place that they
  led to, whatever has become of them since.
