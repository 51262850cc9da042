# Reviews
## 2027-01-07, of 6f6bf47
**No bug found.** All of this was run on the program from `stet build`.

### What I tried
- **Fits:** about 27,000 grabs on 2,500 random files, against the exact model in test/model.py. They
  had ties, traces, faint overlaps, near twins and edges of 40 digits. Every share was within 1 ppm,
  and a file was refused just when the model found it too alike. `--table --percent` agreed.
- **Text:** odd JSON, tables, end-member files, paths and uses of `--percent`. That included extreme
  numbers, deep nesting, bad bytes, byte order marks, CRs, and the program's own output as input.
- **Crashes:** 329 kills during 100,000 grabs. Each grab was answered in order, and all alike, apart
  from 22 that failed. I also changed, cut, removed and restored the file, replaced its folder and
  the program, and resumed a hung library. Its late answer didn't go to the next grab.
- **Streams:** input cut short while in use, sent a byte at a time, or appended to by the service.
  Closed, full and nonblocking streams, a socket, and signals to the service.
- **Size:** known mixes came back exactly, with 200,000 bins, and with 500 end members of 1,000 bins
  (a second a grab). Memory was flat over 150,000 grabs.

### For the owner to decide
Each follows the rules as they're written, but could hurt a user. The worst is first, and the file
is testdata/shelf.txt.

1. **Should a second header end a table?** After `cat a.csv b.csv`, the second table's rows are read
   by the first one's edges, even if its own don't match the file. B is A with its bins in reverse:

       Sample,0.5,4,16,63,125,250,500
       A,12,15,19,17,24,13,
       Sample,500,250,125,63,16,4,0.5
       B,13,24,17,19,15,12,

   By itself, B's table is refused. Here B is `unmixed`, with 376131 ppm of sand where A has 500021.
   The only warnings are that line 3 is refused for having 7 amounts, and exit code 1.
2. **Should the rest of a cell that spans lines be refused too?** With a name of `"NS-041`, a line
   break and `repeat"`, the first line is refused with no name. The second is `unmixed`, under the
   name `repeat"`.
3. **Should a header with the wrong edges be an error if no row follows?** A grab sent without its
   header, `NS-041,12,15,19,17,24,13,`, is taken as one. It gets no answer, and the exit code is 0.
4. **Should percentages sum to 100, or each be the nearest?** This is still open in NOTES.md. Three
   equal parts are 34, 33 and 33, where the ticket's "rounded to D decimals" would give 33 each.

The owner has already accepted these, and they still happen:
- An end-member file that's cut short is used without warning. Without its last two bytes, NS-041
  has 436862 ppm of sand, not 500021. Without its last line, sand is just left out.
- After a crash, a changed or missing file fails every grab until it's put back.
- A hung library makes each grab wait a minute and fail. Killing the process between it and the
  service, in place of the library, ends the service with 101 at the next grab.
- A copied cell such as `=1+1` is written as it is, so a spreadsheet may run it.
- `unexplained` ignores what the grab lacks. If half of the only end member is in one bin and the
  rest is spread over 100, a grab that's all in that bin gets only 9901.
