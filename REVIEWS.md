# Reviews
## 2027-01-07, second review, of 9393f5a
**One small bug found.** I looked where the first review didn't, mostly with a release build.

### The bug
**A valid grab that overlaps the end members by less than about 2e-308 is `failed`, for a false
reason.** A curve that's worked out from a formula can have such a tail. These are two Weibull
curves, and the grab is all gravel:

    edges 0.5 4 63 250 2000 4000
    mud 21.2 77.6 1.36e-05 5.17e-53 0
    sand 0.000568 2.2 72.9 24.9 7.55e-308

    {"grab":"gravel","edges":[0.5,4,63,250,2000,4000],"amounts":[0,0,0,0,100]}

- **The right answer** is either of two. NOTES.md says that a grab that overlaps at all is unmixed,
  and that an overlap this small "may count as none", which gets it refused. With 1e-300 as sand's
  last amount, it's `unmixed`, as all sand and all unexplained. With 0, it's `refused`, since "no end
  member has grains of its sizes".
- **The program gave** the answer below, though the amounts are neither negative nor all zero.
  README.md says that a `failed` grab can be sent again, but this one fails every time, so a sender
  that retries would never finish. It's the same with `--table`, and from `stet build`.

      {"line":1,"grab":"gravel","status":"failed","reason":"the solver gave up: amounts can't be negative, or all zero"}

The smallest case is `edges 1 2 3` and `mud 1 1e-310`, with amounts of `[0,1]`. It's rare, no wrong
proportions are given, and other grabs aren't affected.

### What I tried
- **Fits:** about 250,000, against a new model with 120 or more digits. They had up to 24 Gaussian
  and Weibull curves, small whole numbers with many ties, and amounts of every size down to the
  smallest float. 22 hit the bug. Every unmixed answer was right, and every refusal was allowed.
- **The C code:** 30,000 files, most of them damaged, under the address and undefined-behavior
  sanitizers. They reported nothing.
- **Crashes:** 1,000 kills during startup, and one during a rebuild. After 3,000 crashes in a row,
  and after 3,000 grabs with the file missing, the answer was the same and nothing had leaked.
  Closing standard error or leaving it unread made no difference.
- **Time:** two minutes idle, two minutes with its answers unread, and 70 seconds suspended during a
  fit. Only that one fit failed, as too slow.
- **Starting it:** moved, through a link or the PATH, with no environment, on one core, at a
  terminal, with input that was partly read already, and twice at once into one file or pipe.
- **Tables as labs save them:** title lines, semicolons, tabs, UTF-16, an index column, open-ended
  bins, and headings that the answers also use.

### For the owner to decide
Each follows the rules as they're written. The first review's questions, below, are still open.

1. **Should a heading such as `>500` or `<0.5` get a table refused?** Labs head their open-ended bins
   that way. It isn't a number, so the column is copied like `lat`, and its grains are left out with
   no warning. With testdata/shelf.txt, this grab is 90% coarser than any end member:

       Sample,0.5,4,16,63,125,250,500,>500
       A,1.2,1.5,1.9,1.7,2.4,1.3,,90

   It's `unmixed`, with an `unexplained` of only 25056, or 2.5%, and the exit code is 0. Under the
   heading `500`, the same 90 would get it refused.
2. **Should a copied heading be allowed to repeat one of the answers' own?** A lab's `line` and
   `status` columns give `line,Sample,line,status,status,…`. A reader that goes by heading then sees
   only one of each, and may see the lab's "checked" in place of `refused`.
3. **Should a hung library be restarted after all?** Here are two more effects of leaving it. If it's
   stopped by a signal when the input ends, the service waits 20 seconds and exits with 101, though
   every grab was unmixed. If a rebuild finds a named pipe in place of the file, each grab waits a
   minute and fails, even after the file is put back.

## 2027-01-07, of 6f6bf47
**No bug found.** All of this was run on the program from `stet build`.

### What I tried
- **Fits:** about 27,000 grabs on 2,500 random files, against the exact model in test/model.py. They
  had ties, traces, faint overlaps, near twins and edges of 40 digits. Every share was within 1 ppm,
  and a file was refused just when the model found it too alike. `--table --percent` agreed.
- **Text:** odd JSON, tables, end-member files, paths and uses of `--percent`. That included extreme
  numbers, deep nesting, bad bytes, byte order marks, CRs, and the program's own output as input.
- **Crashes:** 329 kills during 100,000 grabs. Each grab was answered in order, and all alike, apart
  from 22 that failed. I also changed, cut, removed and restored the file, replaced its folder and
  the program, and resumed a hung library. Its late answer didn't go to the next grab.
- **Streams:** input cut short while in use, sent a byte at a time, or appended to by the service.
  Closed, full and nonblocking streams, a socket, and signals to the service.
- **Size:** known mixes came back exactly, with 200,000 bins, and with 500 end members of 1,000 bins
  (a second a grab). Memory was flat over 150,000 grabs.

### For the owner to decide
Each follows the rules as they're written, but could hurt a user. The worst is first, and the file
is testdata/shelf.txt.

1. **Should a second header end a table?** After `cat a.csv b.csv`, the second table's rows are read
   by the first one's edges, even if its own don't match the file. B is A with its bins in reverse:

       Sample,0.5,4,16,63,125,250,500
       A,12,15,19,17,24,13,
       Sample,500,250,125,63,16,4,0.5
       B,13,24,17,19,15,12,

   By itself, B's table is refused. Here B is `unmixed`, with 376131 ppm of sand where A has 500021.
   The only warnings are that line 3 is refused for having 7 amounts, and exit code 1.
2. **Should the rest of a cell that spans lines be refused too?** With a name of `"NS-041`, a line
   break and `repeat"`, the first line is refused with no name. The second is `unmixed`, under the
   name `repeat"`.
3. **Should a header with the wrong edges be an error if no row follows?** A grab sent without its
   header, `NS-041,12,15,19,17,24,13,`, is taken as one. It gets no answer, and the exit code is 0.
4. **Should percentages sum to 100, or each be the nearest?** This is still open in NOTES.md. Three
   equal parts are 34, 33 and 33, where the ticket's "rounded to D decimals" would give 33 each.

The owner has already accepted these, and they still happen:
- An end-member file that's cut short is used without warning. Without its last two bytes, NS-041
  has 436862 ppm of sand, not 500021. Without its last line, sand is just left out.
- After a crash, a changed or missing file fails every grab until it's put back.
- A hung library makes each grab wait a minute and fail. Killing the process between it and the
  service, in place of the library, ends the service with 101 at the next grab.
- A copied cell such as `=1+1` is written as it is, so a spreadsheet may run it.
- `unexplained` ignores what the grab lacks. If half of the only end member is in one bin and the
  rest is spread over 100, a grab that's all in that bin gets only 9901.
