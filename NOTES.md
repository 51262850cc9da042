# Notes
## Rules that must always hold
1. The solver's answer is the nonnegative mix of end members that's closest to the grab.
2. A grab's proportions are that answer, rounded by largest remainder. They're whole parts per
   million, are never negative, and sum to exactly one million.
3. Percentages are those parts per million, rounded by largest remainder again. They're never
   negative, and sum to exactly 100, even where one is then not the nearest. A valid `--percent`
   changes no grab's status, reason, residual or `unexplained`, nor the exit code.
4. Every unmixed answer has a residual that's at least zero, and an `unexplained` from 0 to
   1,000,000. Apart from rounding, that's at least the part of the grab in bins that no end member
   reaches.
5. A grab whose bins aren't the end-member file's is refused by name, and never resampled. No row is
   unmixed if it has grains under an open-ended heading, or if the last recognized header before it
   differs from the first.
6. No grab is ever unmixed into end members that can't be told apart.
7. While the library neither crashes nor hangs, a grab is never failed for how little it overlaps
   the end members.
8. A crash of the library doesn't stop the service, and no grab goes unanswered.
9. A grab that can be read gets the same status, proportions, residual and `unexplained` from a
   table as from JSON. That holds after a crash too, when its proportions and `unexplained` are the
   same as before the crash.
10. Each row of a table that isn't blank gets exactly one answer row, in order, as wide as the
    answers' header. So does each later header. A bad row never affects another, unless it's taken
    for a header. Copied cells read back unchanged, apart from bad bytes.

## Other rules
### Grabs and fits
- Bins match when every edge is the same number, with no tolerance and in the same order.
- A grab is also refused if its name is blank, or if no end member has grains in any of its bins. An
  overlap too small for a float, below about 1e-308, may count as none. With any more, it's unmixed
  however much of it is unexplained, and counts as unmixed in the exit code.
- Grabs may share a name.
- The fit isn't held to a sum of one. Its weights are scaled to proportions afterward, and the
  residual and `unexplained` are those of the fit before that.
- In `unexplained`, an exact half of a part per million may round either way.
- The D of `--percent` can't be spelled as `01`, `+1` or `1.0`. A bad one is reported before the
  end-member file is read. If `--percent` is repeated, only the last is read.

### Input
- A line is blank if it has only spaces, tabs, CRs and form feeds, or in a table, those and commas.
  It counts in line numbers. Input that's all blank prints nothing, and exits with 0.
- If standard input is a file, what's added to it after the start isn't read. Pipe in `tail -f` to
  follow one.

### JSON
- A grab's other fields are ignored. One that repeats `grab`, `edges` or `amounts` is refused, by
  its last name.
- A line that can't be read is refused by its line number, and by its name if that could be read.
  NaN, Infinity, a comment, a last comma or text that isn't UTF-8 gets a line refused, in any field,
  but doesn't hide its name. A line that's cut short has no name, and a name has to be a string.
- A reason never says what to send instead. A null in place of a grab's name, edges or amounts, or
  among them, is refused with only its place, as in `"edges": is null`.

### Tables
- A cell that begins with a quote has to end with one, and double any inside, or it's broken. In
  other cells a quote is plain text, even after a space.
- A CR that doesn't end a row is part of its cell. Extra CRs at the end of a header are part of its
  last cell, so they break one that's quoted.
- Numbers are written as in the end-member file, and may be quoted. Only spaces are ignored around
  them, and not tabs. One that's too large for a float isn't a number, and one that's too small,
  such as 1e-999, is zero, under an edge or an open-ended heading.
- Headings may repeat, and edges needn't be next to each other.
- Anything but spaces under the last edge, even 0, counts as one more amount.
- An open-ended heading's digit is one of 0 to 9. The reason names the first such heading that has
  an amount, without the spaces around it.
- A first header is refused for the first of these: it has a lone CR, it isn't UTF-8, it has a
  broken cell, or it has fewer than two edges. The end-member file's faults come before them. Wrong
  edges only get each row refused.
- A later line that starts with the first heading, and has a broken cell, is a different header.
  Headers are compared byte for byte once they're unquoted, so `4` and `4.0` differ.
- A table that has only headers counts as having no rows. A row under a different header counts.
- A later line is refused for the first of these: it's another header, it's under a different
  header, it isn't UTF-8, a cell has a broken quote, it isn't as wide as the header, its name is
  blank, an amount isn't a number, it has an amount under an open-ended heading, or what JSON would
  refuse it for.
- A refused or failed row has its copied cells by position, with U+FFFD for bad bytes. A broken
  cell, those after it and those that the row lacks are empty.
- An answer's line ends in LF. A byte order mark that begins a table is in no cell, and is written
  before the answers' header.

### The end-member file
- An end member's name is UTF-8, has no `#`, isn't `edges`, and is unique in its file.
- The file's other faults are reported before end members that can't be told apart. Within float
  rounding of 1%, a file may be accepted or refused. A lone end member is never too alike.
- The file needs no last newline, so one that was cut short inside its last number is accepted.
- It can't be a pipe or a socket, since it's read again after a crash. Its path, as it's given, has
  to be UTF-8.
- Links to it are followed once, at the start. A rebuild reads the place that they led to, whatever
  has become of them since.
- A change to it takes effect only when the service is restarted. After a crash, a changed or
  missing file fails each grab until it's put back or the service is restarted. So does moving the
  real file or its folder, or replacing either by a link. Changing its comments or spacing doesn't.

### Crashes and hangs
- A crash of the library while the service is starting isn't retried. The exit code is 2 during the
  first read of the file, and 101 during the load that follows it. It's also 101 if the end members
  change between the two.
- A fit that takes over a minute, counting any rebuild, is answered as failed.
- A hung library isn't restarted, so each grab waits a minute and fails. To end that, kill its
  process, whose path has `stet-loader`. Killing the process between it and the service, which has
  the service's name, ends the service.
